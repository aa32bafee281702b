import system { FakeDisk }

with Fs, Disk, FileInfo, FileControl = FakeDisk.new()

test "a name is vacant until it has a file, and so is a link to it" {
  file_details.make_symlink("far", "link")
  out: Path = each("far", "link")
  expect of(out) is :vacant and is_vacant(out)

  io.save("far", "text")
  expect of(out) is :file(found) and found.size == 4
  expect not is_vacant(out)
}

test "a folder, a device or standard output is neither vacant nor a regular file" {
  io.make_folders("logs")
  out: Path = each("logs", "/dev/null", "/dev/stdout", "/dev/fd/1")
  expect of(out) is :other and not is_vacant(out)
}
