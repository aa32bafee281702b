// Deletes a log once it's packed, unless that would lose some of it.
import file_changes
import file_details
import io
import system
import unix { Metadata }

pub data NotRegular { log: Text }

// The log was packed, but not deleted.
pub data Kept { log: Text, why: Why }
pub type Why = changed | failed(system.FsError)

pub Kept is Shown {
  fn text(self) -> LogLine {
    why: LogLine = match @why {
      :changed => "it changed while it was being packed"
      :failed(reason) => "{reason}"
    }

    "{@log} was packed, but not deleted: {why}"
  }
}

// A log to delete, as it was before any of it was read.
pub type Plan { log: Path, seen: Metadata }

pub fn Plan.new(log: Path) -> Plan {
  if file_details.metadata(log, follow: false) is some(found) and found.kind is not :file {
    fail NotRegular { log: log.display() }
  }

  // A log that can't be opened is reported as it is without --delete.
  Plan { log, seen: file_details.metadata_of(io.open(log)) }
}

// Call this once the packed file is saved, and do nothing after it that could fail.
pub fn Plan.carry_out(self, text_bytes: Int) {
  why = @try_to_delete(text_bytes) catch e { some(Why.failed(e.reason)) }
  if why is some(reason) { fail Kept { log: @log.display(), why: reason } }

  // The log is gone, so it's too late to fail. At worst, a power cut would bring it back.
  io.sync_parent(@log) catch _ {}
}

// Returns why the log has to stay, or none if it's deleted.
fn Plan.try_to_delete(self, text_bytes: Int) -> Why? {
  if text_bytes != @seen.size or not @is_unchanged() { return :changed }
  file_changes.remove_file(@log, durable: false)
  none
}

fn Plan.is_unchanged(self) -> Bool {
  now = file_details.metadata(@log, follow: false) else return false

  // `changed` shows an edit even if its maker put `modified` back.
  (now.device, now.inode, now.size, now.modified, now.changed)
    == (@seen.device, @seen.inode, @seen.size, @seen.modified, @seen.changed)
}
