import system { FakeDisk }

with Fs, Disk, FileInfo, FileControl = FakeDisk.new()

test "an input that can't be looked at counts as private" {
  io.save("log", "text")
  expect privacy_of("log") == :usual

  FileInfo.stat.answer_next(:failed(each(:missing, :denied, :other)))
  expect privacy_of("log") == :private
}

test "an unfinished file has its mode before its first byte" {
  system.private_file_modes()
  (privacy, mode) = each((Privacy.private, 0o600), (Privacy.usual, 0o644))
  save("out", privacy, add => {
    expect io.list_names(".").map(name => file_details.metadata("./{name}", false)?.mode) == [mode]
    add("text")
  })
}

test "a new file is saved in a drop folder, which may be written but not listed" {
  system.private_file_modes()
  file_details.make_folder("drop", 0o700)
  file_details.chmod("drop", 0o333)
  save("drop/out", :usual, add => add("text"))
  expect io.read_text("drop/out") == "text"
  expect file_details.metadata("drop/out", follow: false)?.mode == 0o644
}

test "a missing folder's name isn't taken for a new file's" {
  out: Path = each("new/", "new/.", "new/out")
  expect save(out, :usual, add => add("text")) fails io.Error { reason: :missing, .. }
  expect io.list_names(".").is_empty()
}

test "a new file outlasts a power cut, and a disk that can't sync a folder still takes one" {
  system.private_file_modes()
  Fs.can_sync_folders = each(true, false)
  save_new("out", each(Privacy.all), add => add("text"))
  if Fs.can_sync_folders { Disk.restart(each(0..10)) }
  expect io.read_text("out") == "text"
}

test "a new file isn't reported as saved if its own sync fails, or its name's" {
  file_details.make_folder("logs", 0o700)
  file_details.chmod("logs", each(0o755, 0o333))
  Fs.syncs_before_failure = some(each(0, 1))
  expect save_new("logs/out", :usual, add => add("text")) fails io.Error { reason: :other, .. }
}
