// What pack says about a log, by --stats or in its warning.
import server/scenarios { CommandResult, read_file, read_file_bytes, run_command, write_file }
import ../main { counts_for, with_tool }
import ../small_logs { mixed_log, request_line, usual_columns }

test "--stats says what was found" with scenarios {
  with_tool(() => {
    report = run_command("pack log -o packed --stats").stderr
    size = (read_file_bytes("packed") else panic("it was just saved")).size
    expect report == """
      records: 4
      paired replies: 1
      forgotten requests: 0
      other lines: 1
      bytes in: {mixed_log.size}
      bytes out: {size}
      bytes per record: {(F64(size) / 4.0).to_fixed(2)}

      """
    expect run_command("pack -o packed --stats").stderr.ends_with("bytes in: 0\nbytes out: 19\n")
  })
}

fn warning_of(others: Int, lines: Int) -> Text {
  "flowpack: {others} of {lines} lines aren't records, so they pack poorly: "
    + "give the log's layout with --columns and --separator\n"
}

test "pack warns if at least 20 lines aren't records, and they're over half" with scenarios {
  (others, records, warns) =
    each((19, 0, false), (20, 0, true), (20, 19, true), (20, 20, false), (21, 20, true))
  layout =
    each("", " --columns other,end,source,source_port,destination,destination_port,other,other")
  text = request_line.repeat(records) + "# a note\n".repeat(others - 1) + "no line end"
  with_tool(() => {
    stderr = if warns { warning_of(others, others + records) } else { "" }
    expect run_command("pack -o packed{layout}", input: text) == CommandResult { stderr }
    expect run_command("unpack packed") == CommandResult { stdout: text }
  })
}

test "fractional times get a warning, before any stats, until their layout is named"
    with scenarios {
  text = List
    .filled_by(20, at => {
      ms = at.zero_pad(3)
      "1800000000.{ms},1800000001.{ms},10.1.0.7,{40001 + at},198.18.0.1,443,102,14000\n"
    })
    .join("")

  with_tool(() => {
    packing = run_command("pack -o packed --stats", input: text)
    expect packing.exit_code == 0
      and packing.stderr.starts_with(warning_of(20, 20) + "records: 0\n")
    expect run_command("pack -o packed --columns {usual_columns}", input: text) == CommandResult {}
    expect not run_command("pack -o nowhere/packed", input: text).stderr.contains("--columns")
  })
}

test "a line that's longer than a block is one other line, even if it ends like a record"
    with scenarios {
  text = each("x".repeat(3 << 20) + "\n", "x".repeat(1 << 20) + request_line)
  with_tool(() => {
    expect counts_for(text, "")
      == "records: 0, paired replies: 0, forgotten requests: 0, other lines: 1"
    expect run_command("pack -o packed", input: "# a note\n".repeat(19) + text)
      == CommandResult { stderr: warning_of(20, 20) }
  })
}

test "the warning about other lines doesn't stop the deletion" with scenarios {
  with_tool(() => {
    write_file("notes", "# a note\n".repeat(20))
    expect run_command("pack notes -o packed --delete")
      == CommandResult { stderr: warning_of(20, 20) }
    expect read_file("notes") is none
  })
}
