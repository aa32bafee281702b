import file_details
import system { FakeDisk, FakeStdin }

with Fs, Disk, FileInfo, FileControl = FakeDisk.new(), Stdin = FakeStdin.new("text")

// Standard input is the log, as by `<> log`, so it comes as a stream.
fn redirect_log() {
  io.save("log", "text")
  Fs.folders["/dev"] = true
  file_details.make_symlink("/here/log", "/dev/stdin")
  Fs.files["/proc/self/fdinfo/0"] = copy "pos:\t0\n".bytes
}

fn read_all(take log: LogReader) {
  loop {
    log.fill(1)
    if log.buffered().is_empty() { return }
    log.skip(1)
  }
}

test "standard input is named if its first bytes can't be read again" {
  redirect_log()
  log = LogReader.stdin()
  Disk.read_at.answer_next(:failed(:other))
  expect read_all(log) fails io.Error { path: "standard input", reason: :other, .. }
}

type Source = named | redirected | stream

test "whichever call on the disk fails, the log is reported by its one name" {
  (source, calls_before) = (each(Source.all), each(0..=30))
  redirect_log()
  if source is :redirected {
    Stdin.open_file.answer_next(:ok(io.open("log").into_handle()))
  }

  Fs.failing_calls = [calls_before]
  read_all(
    if source is :named { LogReader.of(io.open("log")) } else { LogReader.stdin() }
  ) catch e {
    expect (e.path, e.reason) == (if source is :named { "log" } else { "standard input" }, :other)
  }

  if calls_before == 30 { expect Fs.failing_calls.size == 1 }  // So no call was left out.
}
