import file_details
import system { FakeDisk, FakeStdout }

with Fs, Disk, FileInfo, FileControl = FakeDisk.new()

test "an input that can't be looked at counts as private" {
  io.save("log", "text")
  expect privacy_of("log") == :usual

  FileInfo.stat.answer_next(:failed(each(:missing, :denied, :other)))
  expect privacy_of("log") == :private
}

test "an unfinished file has its mode before its first byte" {
  system.private_file_modes()
  (privacy, mode) = each((Privacy.private, 0o600), (Privacy.usual, 0o644))
  save_or_replace("out", privacy, add => {
    expect io.list_names(".").map(name => file_details.metadata("./{name}", false)?.mode) == [mode]
    add("text")
  })
}

test "a new file is saved in a drop folder, which may be written but not listed" {
  system.private_file_modes()
  file_details.make_folder("drop", 0o700)
  file_details.chmod("drop", 0o333)
  save_or_replace("drop/out", :usual, add => add("text"))
  expect io.read_text("drop/out") == "text"
  expect file_details.metadata("drop/out", follow: false)?.mode == 0o644
}

test "a missing folder's name isn't taken for a new file's" {
  out: Path = each("new/", "new/.", "new/out")
  expect save_or_replace(out, :usual, add => add("text")) fails io.Error { reason: :missing, .. }
  expect io.list_names(".").is_empty()
}

test "a new file outlasts a power cut, and a disk that can't sync a folder still takes one" {
  system.private_file_modes()
  Fs.can_sync_folders = each(true, false)
  save_without_replacing("out", each(Privacy.all), add => add("text"))
  if Fs.can_sync_folders { Disk.restart(each(0..10)) }
  expect io.read_text("out") == "text"
}

test "a new file isn't reported as saved if its own sync fails, or its name's" {
  file_details.make_folder("logs", 0o700)
  file_details.chmod("logs", each(0o755, 0o333))
  Fs.syncs_before_failure = some(each(0, 1))
  expect save_without_replacing("logs/out", :usual, add => add("text")) fails io.Error {
    reason: :other,
    ..,
  }
}

// Each way that an output is saved.
type Route = printed | new_file | new_private_file | linked_file | old_file | device

fn set_up(route: Route) -> Path? {
  system.private_file_modes()
  match route {
    :printed => return none
    :new_file | :new_private_file => {}
    :linked_file => file_details.make_symlink("far", "out")
    :old_file => io.save("out", "older")
    :device => return some("/dev/null")
  }

  some("out")
}

// Returns what the save fails with. `Exists` is given as the error that it stands for.
fn failure_of(
  route: Route,
  may_replace: Bool,
  out: Path?,
  fill: fn(fn([u8]) fails io.Error) fails io.Error,
) -> io.Error? {
  privacy: Privacy = if route is :new_private_file { :private } else { :usual }
  {
    if not may_replace and out is some(path) {
      save_without_replacing(path, privacy, fill)
    } else {
      save_or_replace(out, privacy, fill)
    }
  } catch e {
    return match e {
      io.Error(error) => error
      Exists(found) => io.Error { path: found.out, reason: :exists }
    }
  }

  none
}

const more_than_any_buffer = (1 << 20) + 1

test "an input's failure comes out as it went in, whatever the output and however much is written"
    with Stdout = FakeStdout.new() {
  (route, may_replace) = (each(Route.all), each(true, false))
  if route is :old_file and not may_replace { return }  // That's refused before any reading.
  written = List.filled(each(0, 1, more_than_any_buffer), u8(0))
  unreadable = io.Error { path: "log", reason: each(system.FsError.all) }
  out = set_up(route)
  names = io.list_names(".")
  failure = failure_of(route, may_replace, out, add => {
    add(written)
    fail unreadable
  })

  expect failure == unreadable
  expect io.list_names(".") == names
}

test "a failure to write names the output, and leaves no file" {
  route = each(Route.new_file, Route.new_private_file, Route.linked_file, Route.old_file)
  may_replace = route is :old_file or each(true, false)
  (room, pieces) = each((0, 1), (0, 5000), (more_than_any_buffer, 5000))
  out = set_up(route)
  names = io.list_names(".")
  Fs.free_bytes = room
  failure = failure_of(route, may_replace, out, add => {
    for _ in 0..pieces { add([0; 1000]) }
  })

  expect failure == io.Error { path: "out", reason: :full }
  expect io.list_names(".") == names
}
