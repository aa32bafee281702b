// Saves a command's output, and decides who may read it.
//
// main makes every new file private, and the usual permissions have to be asked for. So if the
// output changes between a look and the save, the mistake is on the private side.
import file_details
import io
import ./new_file
import ./streams

pub type Privacy = private | usual
pub data Exists { out: Text }

// Makes an output, by passing each piece of it to the function that it's given.
pub type Fill<E> = fn(fn([u8]) fails io.Error) fails E | io.Error

const readable_by_others = 0o004
const private_mode = 0o600
const usual_mode = 0o666  // The umask is taken from this.

// With no path, the input is standard input. One that can't be looked at might be private.
pub fn privacy_of(input: Path?) -> Privacy {
  found = streams.input_file(input) catch _ { none }
  file = found else return :private
  if file.kind is :file and file.mode & readable_by_others == 0 { :private } else { :usual }
}

// Like `io.save_or_print`. `privacy` only applies to a new file, and one that's replaced keeps its
// mode. A failure of `fill` is passed on as it is, since it may be about the input.
pub fn save_or_replace<E>(out: Path?, privacy: Privacy, fill: Fill<E>) {
  if privacy is :usual and out is some(path) and is_new(path) {
    new_file.create(path, usual_mode, :writable, fill)
  } else {
    io.save_or_print(out, fill)
  }
}

// Like `save_or_replace`, but never replaces a regular file, even one that appears meanwhile.
pub fn save_without_replacing<E>(out: Path, privacy: Privacy, fill: Fill<E>) {
  exists = Exists { out: out.display() }
  if is_file(out) { fail exists }

  if is_new(out) {
    mode = if privacy is :usual { usual_mode } else { private_mode }
    new_file.create(out, mode, :nothing, fill) catch io.Error(error) {
      if error == io.error(out, :exists) { fail exists }
      fail error
    }
  } else {
    // It was a stream or a device, but a file may have taken its place before that was opened.
    io.save_or_print(out, add => {
      fill(add)
      if is_file(out) { fail exists }
    })
  }
}

// Whether a save would replace a regular file. It doesn't follow a link to a redirected stream.
fn is_file(path: Path) -> Bool {
  target = file_details.resolve_link(path) catch io.Error { reason: :denied, .. } { return false }
  file_details.metadata(target, follow: false)?.kind == :file
}

// Standard output can be named even on a system that has no file for it.
fn is_new(path: Path) -> Bool {
  path.display() is not "/dev/stdout" | "/dev/fd/1" and io.stat(path) is none
}
