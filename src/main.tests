// These tests run the real main on a simulated machine. So do those in src/commands/, by the
// helpers here. Each of those files has one subject.
import file_details
import sim
import system { FakeDisk, FakeEnv, FakeStdout }
import unix { FakeTerminal }
import server/scenarios { CommandResult, read_file, read_file_bytes, run_command, write_file }
import ./record
import ./small_logs { mixed_log, packed_request }

// The machine starts with one file, which is named log.
pub fn with_tool(scene: fn()) {
  scenarios.run(main, autostart: false, files: [("log", mixed_log)], scene)
}

pub fn refusal(exit_code: Int, message: Str) -> CommandResult {
  CommandResult { exit_code, stderr: "flowpack: {message}\n" }
}

// Returns the counts of `--stats`, having checked that the log comes back.
pub fn counts_for(text: [u8], layout: Str) -> Text {
  write_file("named", text)
  packing = run_command("pack named {layout} -o named.fp --stats")
  expect packing.exit_code == 0 and packing.stdout.is_empty()
  expect run_command("unpack named.fp") == CommandResult { stdout: text.utf8_lossy() }
  packing.stderr.lines()[..4].join(", ")
}

// Runs a command once for each of its file operations, and has `meddle` act just before that one.
// `prepare` comes before each run, and `check` gets the results of the command and of `meddle`.
pub fn meddle_at_each_operation<T>(
  command: Str,
  prepare: fn() fails io.Error,
  meddle: concurrent fn() -> T,
  check: fn(CommandResult, T),
) {
  for operation in 1..100 {
    prepare()
    (ending, some(meddled)) = sim.pause_at_file_operation(
      operation,
      1m,
      () => run_command(command),
      _ => meddle(),
    ) else {
      expect operation > 1
      return
    }

    check(ending, meddled)
  }

  panic("some operations were left out")
}

test "sample prints or saves as many records as it's asked for" with scenarios {
  with_tool(() => {
    printed = run_command("sample -n 20").stdout
    expect printed.lines().size == 20
    expect printed.lines().all(line => record.parse("{line}\n") is not none)
    expect run_command("sample -n 20 -o made") == CommandResult {}
    expect read_file("made") == printed
    expect run_command("sample -n -1").exit_code == 2
  })
}

test "a seed always makes the same records" with scenarios {
  with_tool(() => {
    stdout = """
      1800000000000,1800000000108,10.1.0.200,48013,198.18.0.46,443,4118,4484
      1800000000007,1800000000108,198.18.0.46,443,10.1.0.200,48013,4484,4118
      1800000000020,1800000000020,10.1.0.55,53245,198.18.1.23,53,75,226

      """
    expect run_command("sample -n 3 --seed 7") == CommandResult { stdout }
  })
}

test "a log comes back, through files or standard streams" with scenarios {
  with_tool(() => {
    expect run_command("pack log -o packed") == CommandResult {}
    expect run_command("unpack packed -o back") == CommandResult {}
    expect read_file("back") == mixed_log

    expect run_command("pack - -o piped", input: mixed_log) == CommandResult {}
    piped = read_file_bytes("piped") else panic("it was just saved")
    expect read_file_bytes("packed") == piped
    expect run_command("unpack", input: piped) == CommandResult { stdout: mixed_log }
    expect run_command("unpack packed -o /dev/stdout") == CommandResult { stdout: mixed_log }
  })
}

test "a sample with replies passes pack's own check, and comes back" with scenarios {
  with_tool(() => {
    _ = run_command("sample -n 57 --seed 2 -o made")
    made = read_file("made") else panic("it was just saved")
    expect run_command("pack made -o made.fp") == CommandResult {}
    expect run_command("unpack made.fp") == CommandResult { stdout: made }
  })
}

test "a mistake on the command line exits with 2" with scenarios {
  with_tool(() => {
    expect run_command("pack x -o y") == refusal(2, "\"x\": no such file or folder")
    expect run_command("pack log -o ./log") == refusal(2, "the output would replace the input")
    expect run_command("unpack log -o log") == refusal(2, "the output would replace the input")
    expect read_file("log") == mixed_log
    expect run_command("pack log", has_terminal: true).exit_code == 2
    expect run_command("").exit_code == 2
  })
}

test "only pack takes --delete" with scenarios {
  with_tool(() => {
    write_file("day.fp", packed_request)
    expect run_command("unpack day.fp -o made --delete").exit_code == 2
    expect run_command("sample -o made --delete").exit_code == 2
    expect read_file_bytes("day.fp") == packed_request and read_file("made") is none
    expect run_command("pack --help").stdout.contains("--delete")
  })
}

fn expect_every_file_private() {
  for name in io.list_names(".") {
    expect file_details.metadata("./{name}", follow: false)?.mode == 0o600
  }
}

// A crash at each wait leaves the unfinished file as others would have found it then.
test "nobody else can ever read what's made from a private file, finished or not"
    with Fs, Disk, FileInfo, FileControl = FakeDisk.new(),
      Env = FakeEnv.new(),
      Stdout = FakeStdout.new(),
      Terminal = FakeTerminal.new() {
  io.save_private("in", packed_request)
  Env.arguments = [each("pack", "unpack"), "in", "-o", "out"]
  simulate(only: [:crash], () => sim.with_crashes(() => {
    expect_every_file_private()
    expect main() == 0
  }))

  expect Fs.files.has("out")
  expect_every_file_private()
}
