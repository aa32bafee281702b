// Reads a log in order. A regular file is refused at its end if it no longer has the first bytes
// that were read, since those and the rest may then be from two different logs.
import io
import system
import ./streams

const checked_size = 4096

pub unique type LogReader { reader: io.Reader, watched: WatchedFile?, first_bytes: List<u8> = [] }
  claim @first_bytes.size <= checked_size

// The file that's being read, as it was before the first read, and that read's offset.
type WatchedFile { file: io.File, seen: io.Stat, start: Size }

fn WatchedFile.new(take file: io.File, start: Size) -> WatchedFile {
  seen = file.stat()
  WatchedFile { file, seen, start }
}

pub fn LogReader.of(take file: io.File) -> LogReader {
  reader = file.reader()
  LogReader { reader, watched: WatchedFile.new(file, 0) }
}

// This uses up a redirected file, even if none of it is then read.
pub fn LogReader.stdin() -> LogReader {
  if io.open_stdin() is some(file) { return LogReader.of(file) }
  reader = io.stdin()
  watched = watch_stream() catch e { fail error_of(reader, e.reason) }
  LogReader { reader, watched }
}

// A failure names the log, even if the file that was being read has another name.
fn error_of(reader: io.Reader, reason: system.FsError) -> io.Error {
  io.Error { path: reader.name, reason }
}

// A redirected file comes as a stream if it's partly read, or open for writing too. If it can't be
// opened again, it goes unchecked.
fn watch_stream() -> WatchedFile? {
  {
    (file, start) = try streams.reopen_stdin()
    WatchedFile.new(file, start)
  } catch io.Error { reason: :missing | :denied, .. } {
    none
  }
}

// Reads until `size` bytes are buffered or the log ends. Once none are left, it checks the file.
pub fn LogReader.fill(edit self, size: Size) {
  if @reader.fill(size) == 0 and @watched is some(watched) {
    has_lost = watched.has_lost(@first_bytes) catch e { fail error_of(@reader, e.reason) }
    if has_lost { fail error_of(@reader, :busy) }
  }
}

fn WatchedFile.has_lost(self, first_bytes: [u8]) -> Bool {
  // A file in /proc has no size, and is made anew for each read.
  if @seen.kind is not :file or @seen.size == 0 { return false }
  now = @file.read_exact(@start, first_bytes.size) else return true
  now != first_bytes or @file.size() < @seen.size
}

pub fn LogReader.buffered(self) -> [u8] { @reader.buffered() }

pub fn LogReader.skip(edit self, size: Size) {
  require size <= @buffered().size

  @first_bytes.extend(@reader.buffered()[..min(size, checked_size - @first_bytes.size)])
  @reader.skip(size)
}
