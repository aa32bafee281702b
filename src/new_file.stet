// Makes a file that appears whole or not at all, and has its mode from its first byte.
//
// `io.save_with` takes no mode. A Folder's save does, but a drop folder, which may be written but
// not listed, can't be opened as a Folder.
import file_changes
import file_details
import io
import system { OpenFile, Overwrite }
import ./output { Fill }

// `overwrite` says what to do about a file that takes the name meanwhile.
pub fn create<E>(path: Path, mode: Int, overwrite: Overwrite, fill: Fill<E>) {
  draft = Draft.start(path, mode, overwrite)
  {
    draft.write(fill)
    draft.publish()
  } catch e {
    draft.discard()
    fail e
  }

  draft.sync_name()
}

// A hidden file in `folder`, which is to become `target`. That's where any link at `path` leads,
// but a failure names `path`, as the user gave it.
type Draft { path: Path, target: Path, file: io.File, folder: OpenFile }

fn Draft.start(path: Path, mode: Int, overwrite: Overwrite) -> Draft {
  target = file_details.resolve_link(path)
  name = target.name() else fail io.error(path, :missing)
  if target.display().ends_with("/") { fail io.error(path, :missing) }  // It names a folder.
  folder = match Disk.open_to_change(:path(target)) {
    :ok(handle) => handle
    :failed(reason) => fail io.error(path, reason)
  }

  file = match Disk.draft(folder, name.bytes, overwrite, mode) {
    :ok(handle) => io.File.of(handle, path.display())
    :failed(reason) => fail io.error(path, reason)
  }

  Draft { path, target, file, folder }
}

// Hides an error from `write_from`, which would report a busy input as a fault in its own file.
type FillFailed { error: io.Error }

fn Draft.write<E>(self, fill: Fill<E>) {
  file_changes.write_from(@file, 0, (edit writer) => {
    fill(bytes => writer.add(bytes)) catch io.Error(error) { fail FillFailed { error } }
  }) catch FillFailed(failed) {
    fail failed.error
  }
}

// Puts the bytes on the disk, and only then gives them the target's name.
fn Draft.publish(self) {
  @file.sync()
  match Disk.publish(@file.handle, even_if_canceled: false, stays_open: false) {
    :done => {}
    :failed(reason) => fail @file.error(reason)
    :timed_out | :canceled | :malformed => fail @file.error(:other)
  }
}

fn Draft.discard(self) { _ = Disk.unlink(@file.handle) }

// Makes the new name outlast a power cut.
fn Draft.sync_name(self) {
  match Disk.sync(@folder, whole: true) {
    :done | :failed(:invalid) => {}  // Some disks can't sync a folder.

    // Nor can a drop folder be synced, but most disks save a file's name along with the file.
    :failed(:unsupported) => io.sync(@target)
    :failed(reason) => fail io.error(@path, reason)
  }
}
