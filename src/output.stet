// Saves a command's output, and decides who may read it.
//
// main makes every new file private, and the usual permissions have to be asked for. So if the
// output changes between a look and the save, the mistake is on the private side.
import file_changes
import file_details
import io
import system { Overwrite }
import ./streams

pub type Privacy = private | usual
pub data Exists { out: Text }

// Makes an output, by passing each piece of it to the function that it's given.
pub type Fill<E> = fn(fn([u8]) fails io.Error) fails E | io.Error

const readable_by_others = 0o004
const private_mode = 0o600
const usual_mode = 0o666  // The umask is taken from this.

// With no path, the input is standard input. One that can't be looked at might be private.
pub fn privacy_of(input: Path?) -> Privacy {
  found = streams.input_file(input) catch _ { none }
  file = found else return :private
  if file.kind is :file and file.mode & readable_by_others == 0 { :private } else { :usual }
}

// Like `io.save_or_print`. `privacy` only applies to a new file, and one that's replaced keeps its
// mode. A failure of `fill` is passed on as it is, since it may be about the input.
pub fn save_or_replace<E>(out: Path?, privacy: Privacy, fill: Fill<E>) {
  if privacy is :usual and out is some(path) and is_new(path) {
    create(path, usual_mode, :writable, fill)
  } else {
    io.save_or_print(out, fill)
  }
}

// Like `save_or_replace`, but never replaces a regular file, even one that appears meanwhile.
pub fn save_without_replacing<E>(out: Path, privacy: Privacy, fill: Fill<E>) {
  exists = Exists { out: out.display() }
  if is_file(out) { fail exists }

  if is_new(out) {
    mode = if privacy is :usual { usual_mode } else { private_mode }
    create(out, mode, :nothing, fill) catch io.Error(error) {
      if error == io.error(out, :exists) { fail exists }
      fail error
    }
  } else {
    // It was a stream or a device, but a file may have taken its place before that was opened.
    io.save_or_print(out, add => {
      fill(add)
      if is_file(out) { fail exists }
    })
  }
}

// Whether a save would replace a regular file. It doesn't follow a link to a redirected stream.
fn is_file(path: Path) -> Bool {
  target = file_details.resolve_link(path) catch io.Error { reason: :denied, .. } { return false }
  file_details.metadata(target, follow: false)?.kind == :file
}

// Standard output can be named even on a system that has no file for it.
fn is_new(path: Path) -> Bool {
  path.display() is not "/dev/stdout" | "/dev/fd/1" and io.stat(path) is none
}

// Like `io.save_with`, with a mode for the new file. A Folder's save takes one too, but a drop
// folder, which may be written but not listed, can't be opened as a Folder.
fn create<E>(path: Path, mode: Int, overwrite: Overwrite, fill: Fill<E>) {
  target = file_details.resolve_link(path)
  name = target.name() else fail io.error(path, :missing)
  if target.display().ends_with("/") { fail io.error(path, :missing) }  // It names a folder.
  folder = match Disk.open_to_change(:path(target)) {
    :ok(handle) => handle
    :failed(reason) => fail io.error(path, reason)
  }

  draft = match Disk.draft(folder, name.bytes, overwrite, mode) {
    :ok(handle) => io.File.of(handle, path.display())
    :failed(reason) => fail io.error(path, reason)
  }

  {
    write_into(draft, fill)
    draft.sync()
    match Disk.publish(draft.handle, even_if_canceled: false, stays_open: false) {
      :done => {}
      :failed(reason) => fail draft.error(reason)
      :timed_out | :canceled | :malformed => fail draft.error(:other)
    }
  } catch e {
    _ = Disk.unlink(draft.handle)
    fail e
  }

  match Disk.sync(folder, whole: true) {
    :done | :failed(:invalid) => {}  // Some disks can't sync a folder.

    // Nor can a drop folder be synced, but most disks save a file's name along with the file.
    :failed(:unsupported) => io.sync(target)
    :failed(reason) => fail io.error(path, reason)
  }
}

// Hides an error from `write_from`, which would report a busy input as a fault in its own file.
type FillFailed { error: io.Error }

fn write_into<E>(file: io.File, fill: Fill<E>) {
  file_changes.write_from(file, 0, (edit writer) => {
    fill(bytes => writer.add(bytes)) catch io.Error(error) { fail FillFailed { error } }
  }) catch FillFailed(failed) {
    fail failed.error
  }
}
