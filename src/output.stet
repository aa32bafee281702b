// Saves a command's output, and decides who may read it.
//
// main makes every new file private, and the usual permissions have to be asked for. So if the
// output changes between a look and the save, the mistake is on the private side.
import file_details
import io

pub type Privacy = private | usual

const readable_by_others = 0o004
const usual_mode = 0o666  // The umask is taken from this.

// With no path, the input is standard input. One that can't be looked at might be private.
pub fn privacy_of(input: Path?) -> Privacy {
  found = file_details.metadata(input else "/dev/stdin", follow: true) catch _ { none }
  file = found else return :private
  if file.kind is :file and file.mode & readable_by_others == 0 { :private } else { :usual }
}

// Like `io.save_or_print`. `privacy` only applies to a new file, and one that's replaced keeps its
// mode.
pub fn save<E>(out: Path?, privacy: Privacy, fill: fn(fn([u8]) fails io.Error) fails E | io.Error) {
  if privacy is :usual and out is some(path) and is_new(path) {
    // Only a Folder's save takes a mode, and that follows no link.
    file_details.with_parent(file_details.resolve_link(path), (folder, name) => {
      folder.save_with(name, mode: usual_mode, fill)
    })
  } else {
    io.save_or_print(out, fill)
  }
}

// Standard output can be named even on a system that has no file for it.
fn is_new(path: Path) -> Bool {
  path.display() is not "/dev/stdout" | "/dev/fd/1" and io.stat(path) is none
}
