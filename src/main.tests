// These tests run the real main on a simulated machine.
import server/scenarios {
  CommandResult, check_all_or_nothing, read_file, read_file_bytes, run_command, write_file,
}
import ./record

const log = """
  start,end,source,source_port,destination,destination_port,sent,received
  1800000000000,1800000000420,10.1.0.7,40001,198.18.0.1,443,1800,14000
  1800000000003,1800000000009,2001:db8::7,40002,2001:db8::53,53,70,140
  1800000000008,1800000000421,198.18.0.1,443,10.1.0.7,40001,14000,1800
  1800000000020,1800000000350,10.1.0.7,40002,198.18.0.1,443,1750,9000

  """

fn with_tool(scene: fn()) {
  scenarios.run(main, autostart: false, files: [("log", log)], scene)
}

fn refusal(exit_code: Int, message: Str) -> CommandResult {
  CommandResult { exit_code, stderr: "flowpack: {message}\n" }
}

test "sample prints or saves as many records as it's asked for" with scenarios {
  with_tool(() => {
    printed = run_command("sample -n 20").stdout
    expect printed.lines().size == 20
    expect printed.lines().all(line => record.parse("{line}\n") is not none)
    expect run_command("sample -n 20 -o made") == CommandResult {}
    expect read_file("made") == printed
    expect run_command("sample -n -1").exit_code == 2
  })
}

test "a log comes back, through files or standard streams" with scenarios {
  with_tool(() => {
    expect run_command("pack log -o packed") == CommandResult {}
    expect run_command("unpack packed -o back") == CommandResult {}
    expect read_file("back") == log

    expect run_command("pack - -o piped", input: log) == CommandResult {}
    piped = read_file_bytes("piped") else panic("it was just saved")
    expect read_file_bytes("packed") == piped
    expect run_command("unpack", input: piped) == CommandResult { stdout: log }
  })
}

test "a bad packed file exits with 1, and leaves the output file as it was" with scenarios {
  with_tool(() => {
    _ = run_command("pack log -o packed")
    packed = read_file_bytes("packed") else panic("it was just saved")
    write_file("short", packed[..packed.size - 1])
    write_file("back", "older")
    expect run_command("unpack short -o back") == refusal(1, "the packed file is cut short")
    expect run_command("unpack log -o back") == refusal(1, "this isn't a packed file")
    expect read_file("back") == "older"
  })
}

test "unpacking to standard output prints the blocks before the damage" with scenarios {
  with_tool(() => {
    _ = run_command("pack log -o packed")
    packed = read_file_bytes("packed") else panic("it was just saved")
    expect run_command("unpack", input: packed[..packed.size - 1])
      == CommandResult { ..refusal(1, "the packed file is cut short"), stdout: log }
  })
}

test "a mistake on the command line exits with 2" with scenarios {
  with_tool(() => {
    expect run_command("pack x -o y") == refusal(2, "\"x\": no such file or folder")
    expect run_command("pack log -o ./log") == refusal(2, "the output would replace the input")
    expect run_command("unpack log -o log") == refusal(2, "the output would replace the input")
    expect read_file("log") == log
    expect run_command("pack log", has_terminal: true).exit_code == 2
    expect run_command("").exit_code == 2
  })
}

test "whatever fails, the packed file is whole or isn't there" with scenarios {
  with_tool(() => check_all_or_nothing("pack log -o packed"))
}

test "whatever fails, unpacking replaces a file whole or not at all" with scenarios {
  with_tool(() => {
    _ = run_command("pack log -o packed")
    write_file("back", "older")
    check_all_or_nothing("unpack packed -o back")
  })
}

test "--stats says what was found" with scenarios {
  with_tool(() => {
    report = run_command("pack log -o packed --stats").stderr
    size = (read_file_bytes("packed") else panic("it was just saved")).size
    expect report == """
      records: 4
      paired replies: 1
      forgotten requests: 0
      other lines: 1
      bytes in: {log.size}
      bytes out: {size}
      bytes per record: {(F64(size) / 4.0).to_fixed(2)}

      """
    expect run_command("pack -o packed --stats").stderr.ends_with("bytes in: 0\nbytes out: 19\n")
  })
}
