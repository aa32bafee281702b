import cli
import io
import ./sample { Traffic }

// Packs network connection summaries into a few bytes each. A summary is a line of
// start,end,source,source_port,destination,destination_port,sent,received
type Command =
  | sample(Sample)  // make up some records

data Sample {
  records: Size = 1000,  // how many to make
  seed: Int = 1,         // the same seed makes the same records
  out: cli.File?,        // write here instead of to standard output
}

Command is cli.Cli
Sample is cli.Cli { records as "-n --records", out as "-o --out" }

fn write_sample(options: Sample) {
  var traffic = Traffic.new(options.seed), line = List<u8>()
  io.save_or_print(options.out?.path(), add => {
    for _ in 0..options.records {
      line.clear()
      traffic.next().write(edit line)
      add(line)
    }
  })
}

fn main() -> u8 {
  command = cli.read<Command>("flowpack") catch e { return cli.report(e) }
  match command {
    :sample(options) => write_sample(options) catch e { return io.report(2, "flowpack: {e}") }
  }

  0
}
