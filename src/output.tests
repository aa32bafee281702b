import system { FakeDisk }

with Fs, Disk, FileInfo, FileControl = FakeDisk.new()

test "an input that can't be looked at counts as private" {
  io.save("log", "text")
  expect privacy_of("log") == :usual

  FileInfo.stat.answer_next(:failed(each(:missing, :denied, :other)))
  expect privacy_of("log") == :private
}

test "an unfinished file has its mode before its first byte" {
  system.private_file_modes()
  (privacy, mode) = each((Privacy.private, 0o600), (Privacy.usual, 0o644))
  save("out", privacy, add => {
    expect io.list_names(".").map(name => file_details.metadata("./{name}", false)?.mode) == [mode]
    add("text")
  })
}
