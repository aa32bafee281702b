// Unpacking files that are damaged, or joined from several parts.
import server/scenarios { CommandResult, read_file, read_file_bytes, run_command, write_file }
import ../main { refusal, with_tool }
import ../small_logs {
  mixed_log, packed_reply, packed_request, reply_line, request_line, stored_file,
}

test "a bad packed file exits with 1, and leaves the output file as it was" with scenarios {
  with_tool(() => {
    _ = run_command("pack log -o packed")
    packed = read_file_bytes("packed") else panic("it was just saved")
    write_file("short", packed[..packed.size - 1])
    write_file("back", "older")
    expect run_command("unpack short -o back") == refusal(1, "the packed file is cut short")
    expect run_command("unpack log -o back") == refusal(1, "this isn't a packed file")
    expect read_file("back") == "older"
  })
}

test "unpacking to standard output prints the blocks before the damage" with scenarios {
  with_tool(() => {
    _ = run_command("pack log -o packed")
    packed = read_file_bytes("packed") else panic("it was just saved")
    expect run_command("unpack", input: packed[..packed.size - 1])
      == CommandResult { ..refusal(1, "the packed file is cut short"), stdout: mixed_log }
  })
}

test "a day that's added to a packed file comes back after the day before" with scenarios {
  with_tool(() => {
    write_file("month.fp", packed_request + packed_reply)
    expect run_command("unpack month.fp") == CommandResult { stdout: request_line + reply_line }
  })
}

test "nothing is added between parts, even empty ones or one with no line end" with scenarios {
  note = "# day 100, no line end"
  note_file = stored_file(note, [0x28, 0x78, 0x5b, 0x1e])
  empty = concat(["FLOWPK", [1], [0; 12]])
  joined = concat([empty, note_file, empty, packed_request, packed_request, empty])
  with_tool(() => {
    expect run_command("unpack", input: joined)
      == CommandResult { stdout: note + request_line + request_line }
  })
}

test "a bad later part is refused, after the blocks before it" with scenarios {
  damaged = stored_file(reply_line.replace("40001", "40002"), [0x19, 0x04, 0x57, 0x78])
  (rest, printed, message) = each(
    (
      concat([packed_reply, "\n"]),
      reply_line,
      "there's more data after the end of the packed file",
    ),
    (copy packed_reply[..packed_reply.size - 1], reply_line, "the packed file is cut short"),
    (damaged + packed_request, "", "the packed file is damaged"),
    (concat(["FLOWPKc", packed_reply[7..]]), "", "this file was packed by another version"),
  )

  with_tool(() => {
    write_file("month.fp", packed_request + rest)
    expect run_command("unpack month.fp")
      == CommandResult { ..refusal(1, message), stdout: request_line + printed }

    write_file("back", "older")
    expect run_command("unpack month.fp -o back") == refusal(1, message)
    expect read_file("back") == "older"
  })
}
