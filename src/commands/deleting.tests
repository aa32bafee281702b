// pack --delete, with nothing else going on.
import server/scenarios { CommandResult, read_file, read_file_bytes, run_command, write_file }
import ../main { refusal, with_tool }
import ../small_logs {
  heading_and_pair, mixed_log, one_pair, packed_request, pair_and_unanswered, usual_columns,
}

const needs_files = "--delete needs both -o and a named FILE"

test "--delete packs a log and deletes it, and a second run does no harm" with scenarios {
  text = each(heading_and_pair, "")
  with_tool(() => {
    write_file("day.log", text)
    expect run_command("pack day.log -o plain.fp") == CommandResult {}
    expect run_command("pack day.log -o day.fp --delete") == CommandResult {}
    expect read_file("day.log") is none
    expect run_command("pack day.log -o day.fp --delete")
      == refusal(2, "\"day.log\": no such file or folder")
    expect read_file_bytes("day.fp") == read_file_bytes("plain.fp")
    expect run_command("unpack day.fp") == CommandResult { stdout: text }
  })
}

test "--delete works with a layout and --stats, once it has an output" with scenarios {
  text = "1800000000.120\t10.1.0.7\t50001\t10.0.0.53\t53\tUDP\r\n"
    + "1800000000.124\t10.0.0.53\t53\t10.1.0.7\t50001\tUDP\r\n# closed"
  options =
    "--delete --columns start,source,source_port,destination,destination_port,other --separator tab"
  with_tool(() => {
    write_file("logs/dns.tsv", text)
    expect run_command("pack logs/dns.tsv {options}") == refusal(2, needs_files)
    lost = run_command("pack logs/dns.tsv -o nowhere/dns.fp {options}")
    expect lost.exit_code == 2 and lost.stderr.contains("nowhere")
    expect read_file("logs/dns.tsv") == text

    packing = run_command("pack logs/dns.tsv -o dns.fp --stats {options}")
    expect packing.exit_code == 0 and packing.stdout.is_empty()
    expect packing.stderr.contains("paired replies: 1")
    expect read_file("logs/dns.tsv") is none
    expect run_command("pack - -o dns.fp --delete", input: heading_and_pair)
      == refusal(2, needs_files)
    expect run_command("unpack dns.fp") == CommandResult { stdout: text }
  })
}

test "a --delete that's refused writes and deletes nothing" with scenarios {
  (arguments, message) = each(
    ("log", needs_files),
    ("-o packed", needs_files),
    ("- -o packed", needs_files),
    ("logs -o packed", "--delete needs a regular file, and logs isn't one"),
    ("log -o ./log", "the output would replace the input"),
    ("log -o packed --separator tab", "--separator needs --columns"),
  )

  with_tool(() => {
    write_file("logs/old", mixed_log)
    expect run_command("pack {arguments} --delete", input: mixed_log) == refusal(2, message)
    expect read_file("log") == mixed_log and read_file("packed") is none
  })
}

fn refusal_to_replace(out: Str) -> CommandResult {
  refusal(2, "--delete won't replace {out}, which already exists")
}

test "--delete doesn't replace an earlier day, or even an empty file, as a plain pack does"
    with scenarios {
  files: List<(Text, Text)> = [
    ("first.log", one_pair),
    ("second.log", pair_and_unanswered),
    ("empty.log", ""),
    ("blank.fp", ""),
  ]
  with_tool(() => {
    for (name, text) in files { write_file(name, text) }
    expect run_command("pack first.log -o day.fp --delete") == CommandResult {}
    expect run_command("pack empty.log -o day.fp --delete") == refusal_to_replace("day.fp")
    expect run_command("pack second.log -o day.fp --delete --columns {usual_columns}")
      == refusal_to_replace("day.fp")
    expect run_command("pack first.log -o day.fp --delete")
      == refusal(2, "\"first.log\": no such file or folder")
    expect run_command("unpack day.fp") == CommandResult { stdout: one_pair }
    expect run_command("pack second.log -o blank.fp --delete") == refusal_to_replace("blank.fp")
    for (name, text) in files[1..] { expect read_file(name) == text }

    packing = run_command("pack second.log -o day.fp --stats")
    expect packing.exit_code == 0 and packing.stderr.starts_with("records: 3\n")
    expect run_command("unpack day.fp") == CommandResult { stdout: pair_and_unanswered }
  })
}

test "a log that's packed to a device or a stream is kept" with scenarios {
  out = each("/dev/null", "/dev/stdout")
  why = "--delete can't rely on an output that's a stream or a device, or has changed"
  with_tool(() => {
    stdout = run_command("pack log -o {out}").stdout
    expect run_command("pack log -o {out} --delete")
      == CommandResult { ..refusal(2, "\"log\" was packed, but not deleted: {why}"), stdout }
    expect read_file("log") == mixed_log
  })
}

test "whatever fails, the log is there or it's packed, and the exit code says which"
    with scenarios {
  out = each("packed", "old/packed")
  with_tool(() => {
    write_file("old/packed", packed_request)
    exit_code = simulate(() => {
      packing = run_command("pack log -o {out} --delete")

      // This is asked at once, since `simulate` follows a failed sync with a power cut. If that
      // sync was the deletion's, the log is then back, as it would be after `rm`.
      if packing.exit_code == 0 { expect read_file("log") is none }
      packing.exit_code
    })

    if exit_code is 1 | 2 { expect read_file("log") == mixed_log }
    scenarios.power_loss()
    expect read_file("log") == mixed_log
      or run_command("unpack {out}") == CommandResult { stdout: mixed_log }
    expect read_file_bytes("old/packed") == packed_request
  })
}
