// Decides what kind of thing an output's name leads to, for both saving and deleting.
import file_details
import io
import unix { Metadata }

pub type Target =
  | vacant          // nothing yet, so a save makes a new file
  | file(Metadata)  // a regular file, which a save would replace
  | other           // a pipe, a device or a redirected stream, which is written in place or refused

pub fn of(out: Path) -> Target {
  if behind_links(out) is some(found) and found.kind is :file { return :file(found) }
  if is_vacant(out) { :vacant } else { :other }
}

// Standard output can be named even on a system that has no file for it.
pub fn is_vacant(out: Path) -> Bool {
  out.display() is not "/dev/stdout" | "/dev/fd/1" and io.stat(out) is none
}

// Follows only the links that a save would, and so not one to a redirected stream, as /dev/fd/3 is.
fn behind_links(out: Path) -> Metadata? {
  name = file_details.resolve_link(out) catch io.Error { reason: :denied, .. } { return none }
  file_details.metadata(name, follow: false)
}
