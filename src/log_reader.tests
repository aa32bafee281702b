import file_details
import system { FakeDisk, FakeStdin }

with Fs, Disk, FileInfo, FileControl = FakeDisk.new(), Stdin = FakeStdin.new("text")

// Standard input is the log, as by `<> log`, so it comes as a stream.
fn redirect_log() {
  io.save("log", "text")
  Fs.folders["/dev"] = true
  file_details.make_symlink("/here/log", "/dev/stdin")
  Fs.files["/proc/self/fdinfo/0"] = copy "pos:\t0\n".bytes
}

fn read_all(take log: LogReader) {
  loop {
    log.fill(1)
    if log.buffered().is_empty() { return }
    log.skip(1)
  }
}

test "standard input is named if its first bytes can't be read again" {
  redirect_log()
  log = LogReader.stdin()
  Disk.read_at.answer_next(:failed(:other))
  expect read_all(log) fails io.Error { path: "standard input", reason: :other, .. }
}
