// These tests run the real main on a simulated machine.
import file_details
import server/scenarios {
  CommandResult, check_all_or_nothing, read_file, read_file_bytes, run_command, write_file,
}
import sim
import system { FakeDisk, FakeEnv, FakeLog, FakeStdin, FakeStdout }
import tasks
import unix { FakeTerminal }
import ./record
import ./small_logs {
  heading_and_pair, mixed_log, one_pair, packed_reply, packed_request, pair_and_unanswered,
  reply_line, request_line, stored_file, usual_columns,
}

fn with_tool(scene: fn()) {
  scenarios.run(main, autostart: false, files: [("log", mixed_log)], scene)
}

fn refusal(exit_code: Int, message: Str) -> CommandResult {
  CommandResult { exit_code, stderr: "flowpack: {message}\n" }
}

test "sample prints or saves as many records as it's asked for" with scenarios {
  with_tool(() => {
    printed = run_command("sample -n 20").stdout
    expect printed.lines().size == 20
    expect printed.lines().all(line => record.parse("{line}\n") is not none)
    expect run_command("sample -n 20 -o made") == CommandResult {}
    expect read_file("made") == printed
    expect run_command("sample -n -1").exit_code == 2
  })
}

test "a log comes back, through files or standard streams" with scenarios {
  with_tool(() => {
    expect run_command("pack log -o packed") == CommandResult {}
    expect run_command("unpack packed -o back") == CommandResult {}
    expect read_file("back") == mixed_log

    expect run_command("pack - -o piped", input: mixed_log) == CommandResult {}
    piped = read_file_bytes("piped") else panic("it was just saved")
    expect read_file_bytes("packed") == piped
    expect run_command("unpack", input: piped) == CommandResult { stdout: mixed_log }
    expect run_command("unpack packed -o /dev/stdout") == CommandResult { stdout: mixed_log }
  })
}

test "a sample with replies passes pack's own check, and comes back" with scenarios {
  with_tool(() => {
    _ = run_command("sample -n 57 --seed 2 -o made")
    made = read_file("made") else panic("it was just saved")
    expect run_command("pack made -o made.fp") == CommandResult {}
    expect run_command("unpack made.fp") == CommandResult { stdout: made }
  })
}

test "a bad packed file exits with 1, and leaves the output file as it was" with scenarios {
  with_tool(() => {
    _ = run_command("pack log -o packed")
    packed = read_file_bytes("packed") else panic("it was just saved")
    write_file("short", packed[..packed.size - 1])
    write_file("back", "older")
    expect run_command("unpack short -o back") == refusal(1, "the packed file is cut short")
    expect run_command("unpack log -o back") == refusal(1, "this isn't a packed file")
    expect read_file("back") == "older"
  })
}

test "unpacking to standard output prints the blocks before the damage" with scenarios {
  with_tool(() => {
    _ = run_command("pack log -o packed")
    packed = read_file_bytes("packed") else panic("it was just saved")
    expect run_command("unpack", input: packed[..packed.size - 1])
      == CommandResult { ..refusal(1, "the packed file is cut short"), stdout: mixed_log }
  })
}

test "a day that's added to a packed file comes back after the day before" with scenarios {
  with_tool(() => {
    write_file("month.fp", packed_request + packed_reply)
    expect run_command("unpack month.fp") == CommandResult { stdout: request_line + reply_line }
  })
}

test "nothing is added between parts, even empty ones or one with no line end" with scenarios {
  note = "# day 100, no line end"
  note_file = stored_file(note, [0x28, 0x78, 0x5b, 0x1e])
  empty = concat(["FLOWPK", [1], [0; 12]])
  joined = concat([empty, note_file, empty, packed_request, packed_request, empty])
  with_tool(() => {
    expect run_command("unpack", input: joined)
      == CommandResult { stdout: note + request_line + request_line }
  })
}

test "a bad later part is refused, after the blocks before it" with scenarios {
  damaged = stored_file(reply_line.replace("40001", "40002"), [0x19, 0x04, 0x57, 0x78])
  (rest, printed, message) = each(
    (
      concat([packed_reply, "\n"]),
      reply_line,
      "there's more data after the end of the packed file",
    ),
    (copy packed_reply[..packed_reply.size - 1], reply_line, "the packed file is cut short"),
    (damaged + packed_request, "", "the packed file is damaged"),
    (concat(["FLOWPKc", packed_reply[7..]]), "", "this file was packed by another version"),
  )

  with_tool(() => {
    write_file("month.fp", packed_request + rest)
    expect run_command("unpack month.fp")
      == CommandResult { ..refusal(1, message), stdout: request_line + printed }

    write_file("back", "older")
    expect run_command("unpack month.fp -o back") == refusal(1, message)
    expect read_file("back") == "older"
  })
}

test "a mistake on the command line exits with 2" with scenarios {
  with_tool(() => {
    expect run_command("pack x -o y") == refusal(2, "\"x\": no such file or folder")
    expect run_command("pack log -o ./log") == refusal(2, "the output would replace the input")
    expect run_command("unpack log -o log") == refusal(2, "the output would replace the input")
    expect read_file("log") == mixed_log
    expect run_command("pack log", has_terminal: true).exit_code == 2
    expect run_command("").exit_code == 2
  })
}

test "whatever fails, the packed file is whole or isn't there" with scenarios {
  with_tool(() => check_all_or_nothing("pack log -o packed"))
}

test "whatever fails, unpacking replaces a file whole or not at all" with scenarios {
  with_tool(() => {
    _ = run_command("pack log -o packed")
    write_file("back", "older")
    check_all_or_nothing("unpack packed -o back")
  })
}

test "--stats says what was found" with scenarios {
  with_tool(() => {
    report = run_command("pack log -o packed --stats").stderr
    size = (read_file_bytes("packed") else panic("it was just saved")).size
    expect report == """
      records: 4
      paired replies: 1
      forgotten requests: 0
      other lines: 1
      bytes in: {mixed_log.size}
      bytes out: {size}
      bytes per record: {(F64(size) / 4.0).to_fixed(2)}

      """
    expect run_command("pack -o packed --stats").stderr.ends_with("bytes in: 0\nbytes out: 19\n")
  })
}

fn expect_every_file_private() {
  for name in io.list_names(".") {
    expect file_details.metadata("./{name}", follow: false)?.mode == 0o600
  }
}

// A crash at each wait leaves the unfinished file as others would have found it then.
test "nobody else can ever read what's made from a private file, finished or not"
    with Fs, Disk, FileInfo, FileControl = FakeDisk.new(),
      Env = FakeEnv.new(),
      Stdout = FakeStdout.new(),
      Terminal = FakeTerminal.new() {
  io.save_private("in", packed_request)
  Env.arguments = [each("pack", "unpack"), "in", "-o", "out"]
  simulate(only: [:crash], () => sim.with_crashes(() => {
    expect_every_file_private()
    expect main() == 0
  }))

  expect Fs.files.has("out")
  expect_every_file_private()
}

// Returns the counts of `--stats`, having checked that the log comes back.
fn counts_for(text: [u8], layout: Str) -> Text {
  write_file("named", text)
  packing = run_command("pack named {layout} -o named.fp --stats")
  expect packing.exit_code == 0 and packing.stdout.is_empty()
  expect run_command("unpack named.fp") == CommandResult { stdout: text.utf8_lossy() }
  packing.stderr.lines()[..4].join(", ")
}

const tabbed_log = concat([
  "#fields\tts\tuid\torig_h\torig_p\tresp_h\tresp_p\tproto\torig_bytes\tresp_bytes\n",
  "1800000000.002113\tCxT9a1\t10.1.0.7\t40001\t198.18.0.1\t443\ttcp\t102\t14000\n",
  "1800000000.004870\tCq02Lm\t10.1.0.7\t40001\t198.18.0.1\t443\ttcp\t-\t-\n",
  "1800000000.010400\tCxT9a1\t198.18.0.1\t443\t10.1.0.7\t40001\ttcp\t14000\t102\n",
  "1800000000.011000\t\t2001:db8::5\t5353\t2001:db8::35\t53\tudp\t007\t\n",
  "1800000000.012345\tCq02Lm\t198.18.0.1\t443\t10.1.0.7\t40001\ttcp\t0\t0\n",
  "1800000000.013001\tC77bZe\t198.18.0.1\t443\t10.1.0.7\t40001\ttcp\t40\t0\n",
  "1800000000.019\tCd4,|e\t2001:db8::35\t53\t2001:db8::5\t5353\tudp\t120\t7\n",
  "#close\t2027-01-15-09-00-00\n",
])

test "a log with tabs, IDs and missing counts pairs its records" with scenarios {
  layout = "--columns start,other,source,source_port,destination,destination_port,other,sent,received --separator tab"
  with_tool(() => {
    expect counts_for(tabbed_log, layout)
      == "records: 7, paired replies: 3, forgotten requests: 0, other lines: 2"
  })
}

const spaced_log = concat([
  "interface srcaddr dstaddr srcport dstport protocol packets bytes start end action\n",
  "eni-0a1 172.31.16.139 172.31.16.21 20641 22 6 20 4249 1800000010 1800000070 ACCEPT\n",
  "eni-0a1 172.31.16.21 172.31.16.139 22 20641 6 18 5120 1800000010 1800000070 ACCEPT\r\n",
  "eni-0a1 - - - - - - - 1800000070 1800000130 -\n",
  "eni-0a1 172.31.9.69 172.31.9.12 49761 3389 6 1 40 1800000075 1800000130 \n",
  "eni-0a1 172.31.9.69 172.31.9.12 49761 3389 6 1 40 1800000075 1800000130 \"NO ROUTE\"\n",
  "eni-0a1 172.31.9.69 172.31.9.12 049762 3389 6 1 40 1800000076 1800000130 REJECT\n",
  "eni-0a1 172.31.9.12 172.31.9.69 3389 49761 6 1 40 1800000077 1800000130 REJECT",
])

test "a log with spaces has no quoting, and keeps its other lines" with scenarios {
  layout = "--columns other,source,destination,source_port,destination_port,other,other,sent,start,end,other --separator space"
  with_tool(() => {
    expect counts_for(spaced_log, layout)
      == "records: 3, paired replies: 1, forgotten requests: 0, other lines: 5"
  })
}

const dated_log = concat([
  "2027-01-15 08:00:00.002,2027-01-15 08:00:00.544,10.1.0.7,198.18.0.1,40001,443,TCP,349,3680\n",
  "2027-01-15T08:00:00.010Z,2027-01-15T08:00:01Z,198.18.0.1,10.1.0.7,443,40001,TCP,3680,349\n",
  "2016-12-31 23:59:60,2027-02-30 00:00:00.000000001,10.1.0.8,198.18.1.2,52070,53,UDP,70,140\n",
  "2028-02-29 23:59:59.999999999,9999-12-31T23:59:59.999999999Z,198.18.1.2,10.1.0.8,53,52070,UDP,140,70\n",
  "1.50,1.5,10.1.0.8,198.18.1.2,52071,53,UDP,18446744073709551615,18446744073709551616\n",
  "18446744073709551615.999999999,0.0000000001,10.1.0.8,198.18.1.2,52072,53,UDP,70,140\n",
  "1969-12-31 23:59:59,2027-01-15T09:00:00+01:00,10.1.0.8,198.18.1.2,52073,53,UDP,70,140\n",
  ",01.,10.1.0.8,198.18.1.2,52074,53,,1.2 M,-1\r\n",
])

test "times come back as they were written, whatever their form" with scenarios {
  layout = "--columns start,end,source,destination,source_port,destination_port,other,sent,received"
  with_tool(() => {
    expect counts_for(dated_log, layout)
      == "records: 8, paired replies: 2, forgotten requests: 0, other lines: 0"
  })
}

test "a bad layout exits with 2, says why and writes nothing" with scenarios {
  flow = "source,source_port,destination,destination_port"
  (options, message) = each(
    (
      "--columns start,source,source_port,destination,sent",
      "--columns is missing destination_port",
    ),
    (
      "--columns {flow},end,end,proto",
      "--columns has the unknown name \"proto\"; --columns repeats end",
    ),
    (
      "--columns {flow} --separator colon",
      "--separator is comma, tab, space or bar, and not \"colon\"",
    ),
    ("--separator comma", "--separator needs --columns"),
  )

  with_tool(() => {
    expect run_command("pack {options}", input: mixed_log) == refusal(2, message)
    expect run_command("pack log {options} -o packed") == refusal(2, message)
    expect read_file_bytes("packed") is none
    expect run_command("unpack {options}", input: packed_request).exit_code == 2
  })
}

fn warning_of(others: Int, lines: Int) -> Text {
  "flowpack: {others} of {lines} lines aren't records, so they pack poorly: "
    + "give the log's layout with --columns and --separator\n"
}

test "pack warns if at least 20 lines aren't records, and they're over half" with scenarios {
  (others, records, warns) =
    each((19, 0, false), (20, 0, true), (20, 19, true), (20, 20, false), (21, 20, true))
  layout =
    each("", " --columns other,end,source,source_port,destination,destination_port,other,other")
  text = request_line.repeat(records) + "# a note\n".repeat(others - 1) + "no line end"
  with_tool(() => {
    stderr = if warns { warning_of(others, others + records) } else { "" }
    expect run_command("pack -o packed{layout}", input: text) == CommandResult { stderr }
    expect run_command("unpack packed") == CommandResult { stdout: text }
  })
}

test "fractional times get a warning, before any stats, until their layout is named"
    with scenarios {
  text = List
    .filled_by(20, at => {
      ms = at.zero_pad(3)
      "1800000000.{ms},1800000001.{ms},10.1.0.7,{40001 + at},198.18.0.1,443,102,14000\n"
    })
    .join("")

  with_tool(() => {
    packing = run_command("pack -o packed --stats", input: text)
    expect packing.exit_code == 0
      and packing.stderr.starts_with(warning_of(20, 20) + "records: 0\n")
    expect run_command("pack -o packed --columns {usual_columns}", input: text) == CommandResult {}
    expect not run_command("pack -o nowhere/packed", input: text).stderr.contains("--columns")
  })
}

const needs_files = "--delete needs both -o and a named FILE"

test "--delete packs a log and deletes it, and a second run does no harm" with scenarios {
  text = each(heading_and_pair, "")
  with_tool(() => {
    write_file("day.log", text)
    expect run_command("pack day.log -o plain.fp") == CommandResult {}
    expect run_command("pack day.log -o day.fp --delete") == CommandResult {}
    expect read_file("day.log") is none
    expect run_command("pack day.log -o day.fp --delete")
      == refusal(2, "\"day.log\": no such file or folder")
    expect read_file_bytes("day.fp") == read_file_bytes("plain.fp")
    expect run_command("unpack day.fp") == CommandResult { stdout: text }
  })
}

test "--delete works with a layout and --stats, once it has an output" with scenarios {
  text = "1800000000.120\t10.1.0.7\t50001\t10.0.0.53\t53\tUDP\r\n"
    + "1800000000.124\t10.0.0.53\t53\t10.1.0.7\t50001\tUDP\r\n# closed"
  options =
    "--delete --columns start,source,source_port,destination,destination_port,other --separator tab"
  with_tool(() => {
    write_file("logs/dns.tsv", text)
    expect run_command("pack logs/dns.tsv {options}") == refusal(2, needs_files)
    lost = run_command("pack logs/dns.tsv -o nowhere/dns.fp {options}")
    expect lost.exit_code == 2 and lost.stderr.contains("nowhere")
    expect read_file("logs/dns.tsv") == text

    packing = run_command("pack logs/dns.tsv -o dns.fp --stats {options}")
    expect packing.exit_code == 0 and packing.stdout.is_empty()
    expect packing.stderr.contains("paired replies: 1")
    expect read_file("logs/dns.tsv") is none
    expect run_command("pack - -o dns.fp --delete", input: heading_and_pair)
      == refusal(2, needs_files)
    expect run_command("unpack dns.fp") == CommandResult { stdout: text }
  })
}

test "the warning about other lines doesn't stop the deletion" with scenarios {
  with_tool(() => {
    write_file("notes", "# a note\n".repeat(20))
    expect run_command("pack notes -o packed --delete")
      == CommandResult { stderr: warning_of(20, 20) }
    expect read_file("notes") is none
  })
}

test "a --delete that's refused writes and deletes nothing" with scenarios {
  (arguments, message) = each(
    ("log", needs_files),
    ("-o packed", needs_files),
    ("- -o packed", needs_files),
    ("logs -o packed", "--delete needs a regular file, and logs isn't one"),
    ("log -o ./log", "the output would replace the input"),
    ("log -o packed --separator tab", "--separator needs --columns"),
  )

  with_tool(() => {
    write_file("logs/old", mixed_log)
    expect run_command("pack {arguments} --delete", input: mixed_log) == refusal(2, message)
    expect read_file("log") == mixed_log and read_file("packed") is none
  })
}

test "only pack takes --delete" with scenarios {
  with_tool(() => {
    write_file("day.fp", packed_request)
    expect run_command("unpack day.fp -o made --delete").exit_code == 2
    expect run_command("sample -o made --delete").exit_code == 2
    expect read_file_bytes("day.fp") == packed_request and read_file("made") is none
    expect run_command("pack --help").stdout.contains("--delete")
  })
}

test "whatever fails, the log is there or it's packed, and the exit code says which"
    with scenarios {
  out = each("packed", "old/packed")
  with_tool(() => {
    write_file("old/packed", packed_request)
    exit_code = simulate(() => {
      packing = run_command("pack log -o {out} --delete")

      // This is asked at once, since `simulate` follows a failed sync with a power cut. If that
      // sync was the deletion's, the log is then back, as it would be after `rm`.
      if packing.exit_code == 0 { expect read_file("log") is none }
      packing.exit_code
    })

    if exit_code is 1 | 2 { expect read_file("log") == mixed_log }
    scenarios.power_loss()
    expect read_file("log") == mixed_log
      or run_command("unpack {out}") == CommandResult { stdout: mixed_log }
    expect read_file_bytes("old/packed") == packed_request
  })
}

test "a log that's packed to a device or a stream is kept" with scenarios {
  out = each("/dev/null", "/dev/stdout")
  why = "--delete can't rely on an output that's a stream or a device, or has changed"
  with_tool(() => {
    stdout = run_command("pack log -o {out}").stdout
    expect run_command("pack log -o {out} --delete")
      == CommandResult { ..refusal(2, "\"log\" was packed, but not deleted: {why}"), stdout }
    expect read_file("log") == mixed_log
  })
}

test "two runs at once leave the log packed and gone" with scenarios {
  with_tool(() => {
    runs =
      simulate(only: [], () => tasks.map_index(2, _ => run_command("pack log -o packed --delete")))
    expect runs.map(run => run.exit_code).sorted() == [0, 2]
    expect read_file("log") is none
    expect run_command("unpack packed") == CommandResult { stdout: mixed_log }
  })
}

// Runs a command once for each of its file operations, and has `meddle` act just before that one.
// `prepare` comes before each run, and `check` gets the results of the command and of `meddle`.
fn meddle_at_each_operation<T>(
  command: Str,
  prepare: fn() fails io.Error,
  meddle: concurrent fn() -> T,
  check: fn(CommandResult, T),
) {
  for operation in 1..100 {
    prepare()
    (ending, some(meddled)) = sim.pause_at_file_operation(
      operation,
      1m,
      () => run_command(command),
      _ => meddle(),
    ) else {
      expect operation > 1
      return
    }

    check(ending, meddled)
  }

  panic("some operations were left out")
}

fn start_afresh() {
  io.remove("packed")
  write_file("log", mixed_log)
}

fn add_to_log(line: Str) { write_file("log", ((read_file("log") else "").bytes) + line) }

type Fate = packed | kept | lost | in_next_log

test "a line that's added meanwhile is only lost if it comes during the removal itself"
    with scenarios {
  grown = mixed_log + request_line
  with_tool(() => {
    var fates = List<Fate>()
    meddle_at_each_operation(
      "pack log -o packed --delete",
      prepare: start_afresh,
      meddle: () => add_to_log(request_line),
      check: (packing, _) => {
        left = read_file("log")
        unpacked = run_command("unpack packed").stdout
        expect packing.exit_code == if left == grown { 2 } else { 0 }
        expect unpacked == mixed_log or unpacked == grown
        fates.push(match left {
          none => if unpacked == mixed_log { :lost } else { :packed }
          some(text) => if text == request_line { :in_next_log } else { :kept }
        })
      },
    )

    // No system can look at a file and remove it in one step.
    expect fates.count(fate => fate is :lost) <= 2
    fates.dedup()
    expect fates == [:packed, :kept, :lost, :in_next_log]
  })
}

test "a run that starts later can't delete a log that the first would save less of" with scenarios {
  with_tool(
    () => meddle_at_each_operation(
      "pack log -o packed --delete",
      prepare: start_afresh,
      meddle: () => {
        if read_file("log") is not none { add_to_log(request_line) }
        run_command("pack log -o packed --delete")
      },
      check: (_, later) => {
        if later.exit_code == 0 {
          expect run_command("unpack packed") == CommandResult { stdout: mixed_log + request_line }
        } else {
          expect later == refusal(2, "log is locked, as by another pack --delete")
            or later == refusal(2, "\"log\": no such file or folder")
        }
      },
    )
  )
}

fn refusal_to_replace(out: Str) -> CommandResult {
  refusal(2, "--delete won't replace {out}, which already exists")
}

test "--delete doesn't replace an earlier day, or even an empty file, as a plain pack does"
    with scenarios {
  files: List<(Text, Text)> = [
    ("first.log", one_pair),
    ("second.log", pair_and_unanswered),
    ("empty.log", ""),
    ("blank.fp", ""),
  ]
  with_tool(() => {
    for (name, text) in files { write_file(name, text) }
    expect run_command("pack first.log -o day.fp --delete") == CommandResult {}
    expect run_command("pack empty.log -o day.fp --delete") == refusal_to_replace("day.fp")
    expect run_command("pack second.log -o day.fp --delete --columns {usual_columns}")
      == refusal_to_replace("day.fp")
    expect run_command("pack first.log -o day.fp --delete")
      == refusal(2, "\"first.log\": no such file or folder")
    expect run_command("unpack day.fp") == CommandResult { stdout: one_pair }
    expect run_command("pack second.log -o blank.fp --delete") == refusal_to_replace("blank.fp")
    for (name, text) in files[1..] { expect read_file(name) == text }

    packing = run_command("pack second.log -o day.fp --stats")
    expect packing.exit_code == 0 and packing.stderr.starts_with("records: 3\n")
    expect run_command("unpack day.fp") == CommandResult { stdout: pair_and_unanswered }
  })
}

// What the output's name leads to when a run starts.
type Vacancy = nothing | dangling_link | device

fn set_up(vacancy: Vacancy, mode: Int) {
  require 0 <= mode <= 0o777

  file_details.chmod("log", mode)
  match vacancy {
    :nothing => {}
    :dangling_link => file_details.make_symlink("far", "packed")
    :device => file_details.make_symlink("/dev/null", "packed")
  }
}

test "--delete never replaces a file, whenever that appears" with scenarios {
  (vacancy, mode, text) = each(
    (Vacancy.nothing, 0o644, "theirs"),
    (Vacancy.nothing, 0o600, ""),
    (Vacancy.dangling_link, 0o600, "theirs"),
    (Vacancy.device, 0o644, "theirs"),
  )

  appears_at = if vacancy is :dangling_link { "far" } else { "packed" }
  with_tool(
    () => meddle_at_each_operation(
      "pack log -o packed --delete",
      prepare: () => {
        start_afresh()
        io.remove("far")
        write_file("theirs", text)
        set_up(vacancy, mode)
      },
      meddle: () => {
        if vacancy is :device { io.remove("packed") }
        io.rename_new("theirs", "./{appears_at}") catch _ { return false }
        true
      },
      check: (packing, has_appeared) => {
        if has_appeared {
          expect packing.exit_code == 2
          expect read_file(appears_at) == text
          expect read_file("log") == mixed_log
        } else {
          expect packing == CommandResult {} and read_file("log") is none
          expect run_command("unpack packed") == CommandResult { stdout: mixed_log }
        }
      },
    )
  )
}

test "of two logs that are packed to one file at once, one is in it and the other stays"
    with scenarios {
  with_tool(
    () => meddle_at_each_operation(
      "pack log -o packed --delete",
      prepare: () => {
        start_afresh()
        write_file("other", request_line)
      },
      meddle: () => run_command("pack other -o packed --delete"),
      check: (first, second) => {
        expect [first.exit_code, second.exit_code].sorted() == [0, 2]
        expect (first.stderr + second.stderr).contains("packed")
        expect (run_command("unpack packed").stdout, read_file("log"), read_file("other"))
          == if first.exit_code == 0 {
            (mixed_log, none, request_line)
          } else {
            (request_line, mixed_log, none)
          }
      },
    )
  )
}

test "whenever a log is written over, pack saves some of one log, or else changes nothing"
    with scenarios {
  (lines, out) = each((400, "packed"), (400, "new --delete"), (2, "packed"))
  (before, after) = (request_line.repeat(lines), reply_line.repeat(lines + 1))
  with_tool(() => {
    var refusals = 0
    meddle_at_each_operation(
      "pack log -o {out}",
      prepare: () => {
        io.remove("new")
        write_file("log", before)
        write_file("packed", "older")
      },
      meddle: () => io.open_to_write("log").write_at(0, after),
      check: (packing, _) => {
        if packing == refusal(2, "\"log\": it's busy") {
          refusals += 1
          expect read_file("log") == after and read_file("packed") == "older"
          expect read_file_bytes("new") is none
        } else {
          // A log that's written over before its first read is packed as one that has grown.
          unpacked = run_command("unpack {out.cut(' ').0}").stdout
          expect unpacked == before or unpacked == after or unpacked == after[..before.size]
        }
      },
    )

    expect refusals > 0
  })
}

test "a line that's longer than a block is one other line, even if it ends like a record"
    with scenarios {
  text = each("x".repeat(3 << 20) + "\n", "x".repeat(1 << 20) + request_line)
  with_tool(() => {
    expect counts_for(text, "")
      == "records: 0, paired replies: 0, forgotten requests: 0, other lines: 1"
    expect run_command("pack -o packed", input: "# a note\n".repeat(19) + text)
      == CommandResult { stderr: warning_of(20, 20) }
  })
}

test "with a new -o file, a failure names the file that's at fault" with scenarios {
  with_tool(() => {
    write_file("logs/day.log", one_pair)
    write_file("cut.fp", packed_request + packed_request[..packed_request.size - 1])
    expect run_command("pack logs -o day.fp") == refusal(2, "\"logs\": it's a folder")
    expect run_command("unpack day.fp -o back") == refusal(2, "\"day.fp\": no such file or folder")
    expect run_command("unpack cut.fp -o back") == refusal(1, "the packed file is cut short")
    expect run_command("pack back -o day.fp") == refusal(2, "\"back\": no such file or folder")
    expect run_command("pack logs/day.log -o cut.fp/day.fp --delete")
      == refusal(2, "\"cut.fp/day.fp\": it isn't a folder")
    expect run_command("pack logs/day.log -o day.fp --delete") == CommandResult {}
    expect run_command("unpack day.fp") == CommandResult { stdout: one_pair }
  })
}

test "a seed always makes the same records" with scenarios {
  with_tool(() => {
    stdout = """
      1800000000000,1800000000108,10.1.0.200,48013,198.18.0.46,443,4118,4484
      1800000000007,1800000000108,198.18.0.46,443,10.1.0.200,48013,4484,4118
      1800000000020,1800000000020,10.1.0.55,53245,198.18.1.23,53,75,226

      """
    expect run_command("sample -n 3 --seed 7") == CommandResult { stdout }
  })
}

test "a log with bars and only addresses and ports pairs its repeated flows" with scenarios {
  (request, reply) = ("443|198.18.0.1|40001|10.1.0.7", "40001|10.1.0.7|443|198.18.0.1")
  to_itself = "123|::1|123|::1"
  text = "{request}\n{request}\n{reply}\n{reply}\r\n{reply}\n{request}\n"
    + "{to_itself}\n{to_itself}\n{to_itself}\n{to_itself}|\n"
  layout = "--columns destination_port,destination,source_port,source --separator bar"
  with_tool(() => {
    expect counts_for(text, layout)
      == "records: 9, paired replies: 4, forgotten requests: 0, other lines: 1"
    expect run_command("unpack named -o named.fp") == refusal(1, "this isn't a packed file")
    expect run_command("unpack named.fp -o ./named.fp")
      == refusal(2, "the output would replace the input")
    expect run_command("unpack named.fp") == CommandResult { stdout: text }
  })
}

test "an output that can't be opened is named before an input that's a folder" with scenarios {
  with_tool(() => {
    write_file("logs/old", mixed_log)
    expect run_command("pack logs -o nowhere/logs.fp")
      == refusal(2, "\"nowhere/logs.fp\": no such file or folder")
  })
}
