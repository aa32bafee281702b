// Deletes a log once it's packed, unless that would lose some of it.
import file_changes
import file_details
import io
import system
import unix { Metadata }
import ./archive { Stats }
import ./target

pub data NotRegular { log: Text }
pub data Taken { log: Text }

// The log was packed, but not deleted.
pub data Kept { log: Text, why: Why }
pub type Why = not_saved | in_use | maybe_in_use | changed | failed(system.FsError)

pub Kept is Shown {
  fn text(self) -> LogLine {
    why: LogLine = match @why {
      :not_saved => "--delete can't rely on an output that's a stream or a device, or has changed"
      :in_use => "a program still has it open for writing"
      :maybe_in_use => "it was written in the last ten minutes, and there's no telling if it's still open for writing"
      :changed => "it changed while it was being packed"
      :failed(reason) => "{reason}"
    }

    "{@log} was packed, but not deleted: {why}"
  }
}

// A log to delete and its output, as they were before any of it was read.
pub type Plan {
  log: Path,
  marked: io.File,  // This is only held to keep its lock.
  seen: Metadata,
  pub readonly out: Path,
  old_out: Metadata?,
}

pub fn Plan.new(log: Path, out: Path) -> Plan {
  if file_details.metadata(log, follow: false) is some(found) and found.kind is not :file {
    fail NotRegular { log: log.display() }
  }

  // A log that can't be opened is reported as it is without --delete.
  file = io.open(log)
  mark_as_taken(file)
  seen = file_details.metadata_of(file)
  Plan { log, marked: file, seen, out, old_out: file_details.metadata(out, follow: true) }
}

const byte_past_any_log = 1 << 61

// Keeps other runs away until the file is closed. Otherwise one could delete a log that has grown,
// and an earlier one could then replace its output with less.
//
// The lock is a shared one, since only a writer may take the other kind. So each run looks for
// another's, and on a disk with no locks they all go ahead.
fn mark_as_taken(log: io.File) {
  is_marked = Disk.lock(log.handle, byte_past_any_log, 1, :shared) is :done
  if is_marked and Disk.is_locked(log.handle, byte_past_any_log, 1) is :locked {
    fail Taken { log: log.name }
  }
}

// Call this once the packed file is saved, and do nothing after it that could fail.
pub fn Plan.carry_out(self, stats: Stats) {
  why = @try_to_delete(stats) catch e { some(Why.failed(e.reason)) }
  if why is some(reason) { fail Kept { log: @log.display(), why: reason } }

  // The log is gone, so it's too late to fail. At worst, a power cut would bring it back.
  io.sync_parent(@log) catch _ {}
}

// Where nothing shows whether a log has a writer, one that's been quiet this long is taken to have
// none.
const quiet_time = 10m

// Returns why the log has to stay, or none if it's deleted.
fn Plan.try_to_delete(self, stats: Stats) -> Why? {
  claim before file_changes.remove_file(removed, _) {
    removed == @log and stats.text_bytes == @seen.size and last Plan.is_unchanged returned true
  }

  claim before file_changes.remove_file(_, _) {
    last Plan.new_output returned some(saved) and saved.size == stats.packed_bytes
  }

  // Either no program has it open for writing, or there's no telling and it has long been quiet.
  claim before file_changes.remove_file(_, _) {
    last io.is_open_for_writing(asked) returned answer
      and asked == @log
      and (answer == false
        or (answer is none
          and last Clock.now returned now
          and now - @seen.modified.moment() >= 10m))
  }

  if @new_output()?.size != stats.packed_bytes { return :not_saved }

  // What a writer added later would go to a file with no name. Not every system can tell.
  has_writer = io.is_open_for_writing(@log)
  if has_writer == true { return :in_use }
  if stats.text_bytes != @seen.size or not @is_unchanged() { return :changed }
  if has_writer is none and Clock.now() - @seen.modified.moment() < quiet_time {
    return :maybe_in_use
  }

  file_changes.remove_file(@log, durable: false)
  none
}

// A save syncs a new file and gives it the output's name. Any other target is written in place,
// with no sync. Nor does a file count if it was there before.
fn Plan.new_output(self) -> Metadata? {
  :file(now) = target.of(@out) else return none
  if @old_out is some(before) and before.is_same_file(now) { none } else { now }
}

fn Plan.is_unchanged(self) -> Bool {
  now = file_details.metadata(@log, follow: false) else return false

  // `changed` shows an edit even if its maker put `modified` back.
  (now.device, now.inode, now.size, now.modified, now.changed)
    == (@seen.device, @seen.inode, @seen.size, @seen.modified, @seen.changed)
}
