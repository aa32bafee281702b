// What's left, and which file is named, when an input or an output fails.
import io
import server/scenarios {
  CommandResult, check_all_or_nothing, read_file, read_file_bytes, run_command, write_file,
}
import ../main { meddle_at_each_operation, refusal, with_tool }
import ../small_logs { mixed_log, one_pair, packed_request, reply_line, request_line }

test "whatever fails, the packed file is whole or isn't there" with scenarios {
  with_tool(() => check_all_or_nothing("pack log -o packed"))
}

test "whatever fails, unpacking replaces a file whole or not at all" with scenarios {
  with_tool(() => {
    _ = run_command("pack log -o packed")
    write_file("back", "older")
    check_all_or_nothing("unpack packed -o back")
  })
}

test "with a new -o file, a failure names the file that's at fault" with scenarios {
  with_tool(() => {
    write_file("logs/day.log", one_pair)
    write_file("cut.fp", packed_request + packed_request[..packed_request.size - 1])
    expect run_command("pack logs -o day.fp") == refusal(2, "\"logs\": it's a folder")
    expect run_command("unpack day.fp -o back") == refusal(2, "\"day.fp\": no such file or folder")
    expect run_command("unpack cut.fp -o back") == refusal(1, "the packed file is cut short")
    expect run_command("pack back -o day.fp") == refusal(2, "\"back\": no such file or folder")
    expect run_command("pack logs/day.log -o cut.fp/day.fp --delete")
      == refusal(2, "\"cut.fp/day.fp\": it isn't a folder")
    expect run_command("pack logs/day.log -o day.fp --delete") == CommandResult {}
    expect run_command("unpack day.fp") == CommandResult { stdout: one_pair }
  })
}

test "an output that can't be opened is named before an input that's a folder" with scenarios {
  with_tool(() => {
    write_file("logs/old", mixed_log)
    expect run_command("pack logs -o nowhere/logs.fp")
      == refusal(2, "\"nowhere/logs.fp\": no such file or folder")
  })
}

test "whenever a log is written over, pack saves some of one log, or else changes nothing"
    with scenarios {
  (lines, out) = each((400, "packed"), (400, "new --delete"), (2, "packed"))
  (before, after) = (request_line.repeat(lines), reply_line.repeat(lines + 1))
  with_tool(() => {
    var refusals = 0
    meddle_at_each_operation(
      "pack log -o {out}",
      prepare: () => {
        io.remove("new")
        write_file("log", before)
        write_file("packed", "older")
      },
      meddle: () => io.open_to_write("log").write_at(0, after),
      check: (packing, _) => {
        if packing == refusal(2, "\"log\": it's busy") {
          refusals += 1
          expect read_file("log") == after and read_file("packed") == "older"
          expect read_file_bytes("new") is none
        } else {
          // A log that's written over before its first read is packed as one that has grown.
          unpacked = run_command("unpack {out.cut(' ').0}").stdout
          expect unpacked == before or unpacked == after or unpacked == after[..before.size]
        }
      },
    )

    expect refusals > 0
  })
}
