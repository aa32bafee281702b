import cli
import file_changes
import io
import system
import ./archive
import ./deletion
import ./layout { BadLayout, Layout }
import ./log_reader { LogReader }
import ./output
import ./report
import ./sample { Traffic }
import ./streams

// Packs network connection summaries into a few bytes each. A summary is a line of
// start,end,source,source_port,destination,destination_port,sent,received
// unless --columns names another layout.
type Command =
  | pack(Pack)      // pack a log
  | unpack(Unpack)  // get a log back, exactly as it was
  | sample(Sample)  // make up some records

data Pack {
  file: cli.FileOrDash?,  // the log, or else standard input
  out: cli.File?,         // write here instead of to standard output
  // a line's columns, in order: source, source_port, destination, destination_port, and any of
  // start, end, sent, received and other
  columns: Text?,
  separator: Text?,  // what's between those columns: comma (the default), tab, space or bar
  stats: Bool,       // say on standard error how well it packed
  // then delete FILE, if it's a regular file and -o has saved all of it in a new file
  delete: Bool,
}

data Unpack {
  file: cli.FileOrDash?,  // the packed file, or else standard input
  out: cli.File?,         // write here instead of to standard output
}

data Sample {
  records: Size = 1000,  // how many to make
  seed: Int = 1,         // the same seed makes the same records
  out: cli.File?,        // write here instead of to standard output
}

Command is cli.Cli

Pack is cli.Cli {
  file as "FILE", out as "-o --out", columns as "--columns LIST", separator as "--separator NAME"
}

Unpack is cli.Cli { file as "FILE", out as "-o --out" }
Sample is cli.Cli { records as "-n --records", out as "-o --out" }

table Refusal | message: LogLine {
  same_file   | "the output would replace the input"
  to_terminal | "packed bytes don't belong on a terminal: use --out, or a pipe"
  no_columns  | "--separator needs --columns"
  no_files    | "--delete needs both -o and a named FILE"
}

fn layout_of(options: Pack) -> Layout? {
  if options.columns is some(list) { return Layout.named(list, options.separator else "comma") }
  if options.separator is not none { fail Refusal.no_columns }
  none
}

fn deletion_of(options: Pack) -> deletion.Plan? {
  if not options.delete { return none }
  log = options.file?.path() else fail Refusal.no_files
  out = options.out else fail Refusal.no_files
  deletion.Plan.new(log, out.path())
}

fn pack(options: Pack) {
  // Nothing is deleted until all of the input has been packed, and the save has succeeded.
  claim before file_changes.remove_file(_, _) {
    archive.pack returned _ and output.save_without_replacing returned _
  }

  // With --delete, it never uses the save that replaces a file.
  claim if options.delete { output.save_or_replace never called }

  // It only fails if it has deleted nothing, and with --delete it only succeeds if it has.
  claim if fails { file_changes.remove_file never returned _ }
  claim if succeeds and options.delete { file_changes.remove_file returned _ }

  layout = layout_of(options)
  to_delete = deletion_of(options)
  (file, out) = (options.file?.path(), options.out?.path())
  if streams.writes_to_terminal(out) { fail Refusal.to_terminal }
  if streams.writes_over_input(file, out) { fail Refusal.same_file }

  // A named log is opened before the output, so that a missing one is reported first. Opening
  // standard input uses it up, so that waits until the output is open. If it can't be, a script
  // can then try another output.
  var named = file.map(path => LogReader.of(io.open(path)))
  var stats = archive.Stats {}
  save_packed(out, output.privacy_of(file), to_delete, add => {
    // A closure doesn't own what it captures, so `take` moves the named log in.
    var input = named.take() else LogReader.stdin()
    stats = archive.pack(edit input, layout, add)
  })

  if report.warning(stats) is some(message) { io.print_error(message) }
  if options.stats { io.print_error(report.summary(stats)) }
  if to_delete is some(plan) { plan.carry_out(stats) }
}

// With --delete, a file that's already there may be the only copy of an earlier log.
fn save_packed<E>(
  out: Path?,
  privacy: output.Privacy,
  to_delete: deletion.Plan?,
  fill: output.Fill<E>,
) {
  match to_delete {
    some(plan) => output.save_without_replacing(plan.out, privacy, fill)
    none => output.save_or_replace(out, privacy, fill)
  }
}

fn unpack(options: Unpack) {
  (file, out) = (options.file?.path(), options.out?.path())
  if streams.writes_over_input(file, out) { fail Refusal.same_file }

  // A packed file has checksums that show any change to it, so it needs no LogReader. And a plain
  // reader leaves standard input alone until its first read, so it can be opened before the output.
  var input = io.reader_or_stdin(file)
  output.save_or_replace(out, output.privacy_of(file), add => archive.unpack(edit input, add))
}

fn write_sample(options: Sample) {
  var traffic = Traffic.new(options.seed), line = List<u8>()
  output.save_or_replace(options.out?.path(), :usual, add => {
    for _ in 0..options.records {
      line.clear()
      traffic.next().write(edit line)
      add(line)
    }
  })
}

fn run(command: Command) {
  claim if not (command is :pack(options) and options.delete) {
    file_changes.remove_file never called
  }

  // Nothing else can delete a file, or change one other than by saving the output.
  claim never uses files except [
    files.read,
    output.save_or_replace,
    output.save_without_replacing,
    file_changes.remove_file,
    io.sync_parent,
    Disk.lock,
  ]

  match command {
    :pack(options) => pack(options)
    :unpack(options) => unpack(options)
    :sample(options) => write_sample(options)
  }
}

fn main() -> u8 {
  system.private_file_modes()  // Only src/output.stet lets others read a new file.
  command = cli.read<Command>("flowpack") catch e { return cli.report(e) }
  run(command) catch e {
    return match e {
      archive.Problem(problem) => io.report(1, "flowpack: {problem.message}")
      Refusal(refusal) => io.report(2, "flowpack: {refusal.message}")
      BadLayout(bad) => io.report(2, "flowpack: {system.unquoted_line(bad.mistakes.join("; "))}")
      deletion.NotRegular(odd) =>
        io.report(2, "flowpack: --delete needs a regular file, and {odd.log} isn't one")
      deletion.Taken(taken) =>
        io.report(2, "flowpack: {taken.log} is locked, as by another pack --delete")
      output.Exists(found) =>
        io.report(2, "flowpack: --delete won't replace {found.out}, which already exists")
      deletion.Kept(kept) => io.report(2, "flowpack: {kept}")
      io.Error(error) => io.report(2, "flowpack: {error}")
    }
  }

  0
}
