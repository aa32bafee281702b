// Looks at the files that a command reads and writes. With no path, that's the file behind its
// standard input or output.
import file_details
import io
import unix { Metadata }

const stdin_path: Path = "/dev/stdin"
const stdout_path: Path = "/dev/stdout"

pub fn input_file(input: Path?) -> Metadata? { file_behind(input, stdin_path) }

fn output_file(out: Path?) -> Metadata? { file_behind(out, stdout_path) }

fn file_behind(named: Path?, stream: Path) -> Metadata? {
  if named is some(path) { return file_details.metadata(path, follow: true) }

  // A stream can still be used on a system that won't say where it leads.
  file_details.metadata(stream, follow: true) catch _ { none }
}

pub fn writes_over_input(input: Path?, out: Path?) -> Bool {
  // What's written to a terminal or a socket doesn't touch what's read from it.
  input_file(input) is some(file)
    and file.kind is not :char_device | :socket
    and writes_to(file, out)
}

pub fn writes_to_terminal(out: Path?) -> Bool {
  if not Terminal.is_terminal(:output) { return false }
  out is none or (output_file(none) is some(terminal) and writes_to(terminal, out))
}

fn writes_to(file: Metadata, out: Path?) -> Bool {
  output_file(out) is some(output) and output.is_same_file(file)
}

// If standard input is a regular file, opens that again, and says how much of it has been read. It
// fails on a system other than Linux, or if this user may not open the file.
pub fn reopen_stdin() -> (io.File, Size)? {
  if input_file(none)?.kind != :file { return none }
  details = io.read_text("/proc/self/fdinfo/0")
  digits = try details.cut('\n').0.strip_prefix("pos:")
  (io.open(stdin_path), try Size.of(try digits.trim().to_int()))
}
