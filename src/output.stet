// Saves a command's output, and decides who may read it.
//
// main makes every new file private, and the usual permissions have to be asked for. So if the
// output changes between a look and the save, the mistake is on the private side.
import io
import ./new_file
import ./streams
import ./target

pub type Privacy = private | usual
pub data Exists { out: Text }

// Makes an output, by passing each piece of it to the function that it's given.
pub type Fill<E> = fn(fn([u8]) fails io.Error) fails E | io.Error

const readable_by_others = 0o004
const private_mode = 0o600
const usual_mode = 0o666  // The umask is taken from this.

// With no path, the input is standard input. One that can't be looked at might be private.
pub fn privacy_of(input: Path?) -> Privacy {
  found = streams.input_file(input) catch _ { none }
  file = found else return :private
  if file.kind is :file and file.mode & readable_by_others == 0 { :private } else { :usual }
}

// Like `io.save_or_print`. `privacy` only applies to a new file, and one that's replaced keeps its
// mode. A failure of `fill` is passed on as it is, since it may be about the input.
pub fn save_or_replace<E>(out: Path?, privacy: Privacy, fill: Fill<E>) {
  if privacy is :usual and out is some(path) and target.is_vacant(path) {
    new_file.create(path, usual_mode, :writable, fill)
  } else {
    io.save_or_print(out, fill)
  }
}

// Like `save_or_replace`, but never replaces a regular file, even one that appears meanwhile.
pub fn save_without_replacing<E>(out: Path, privacy: Privacy, fill: Fill<E>) {
  exists = Exists { out: out.display() }
  match target.of(out) {
    :file(_) => fail exists
    :vacant => {
      mode = if privacy is :usual { usual_mode } else { private_mode }
      new_file.create(out, mode, :nothing, fill) catch io.Error(error) {
        if error == io.error(out, :exists) { fail exists }
        fail error
      }
    }
    :other => io.save_or_print(out, add => {
      fill(add)

      // A file may have taken the place of the stream or the device before that was opened.
      if target.of(out) is :file(_) { fail exists }
    })
  }
}
