// pack --delete, while another run or another program uses the same files.
import file_details
import io
import tasks
import server/scenarios { CommandResult, read_file, run_command, write_file }
import ../main { meddle_at_each_operation, refusal, with_tool }
import ../small_logs { mixed_log, request_line }

fn start_afresh() {
  io.remove("packed")
  write_file("log", mixed_log)
}

fn add_to_log(line: Str) { write_file("log", ((read_file("log") else "").bytes) + line) }

test "two runs at once leave the log packed and gone" with scenarios {
  with_tool(() => {
    runs =
      simulate(only: [], () => tasks.map_index(2, _ => run_command("pack log -o packed --delete")))
    expect runs.map(run => run.exit_code).sorted() == [0, 2]
    expect read_file("log") is none
    expect run_command("unpack packed") == CommandResult { stdout: mixed_log }
  })
}

test "of two logs that are packed to one file at once, one is in it and the other stays"
    with scenarios {
  with_tool(
    () => meddle_at_each_operation(
      "pack log -o packed --delete",
      prepare: () => {
        start_afresh()
        write_file("other", request_line)
      },
      meddle: () => run_command("pack other -o packed --delete"),
      check: (first, second) => {
        expect [first.exit_code, second.exit_code].sorted() == [0, 2]
        expect (first.stderr + second.stderr).contains("packed")
        expect (run_command("unpack packed").stdout, read_file("log"), read_file("other"))
          == if first.exit_code == 0 {
            (mixed_log, none, request_line)
          } else {
            (request_line, mixed_log, none)
          }
      },
    )
  )
}

test "a run that starts later can't delete a log that the first would save less of" with scenarios {
  with_tool(
    () => meddle_at_each_operation(
      "pack log -o packed --delete",
      prepare: start_afresh,
      meddle: () => {
        if read_file("log") is not none { add_to_log(request_line) }
        run_command("pack log -o packed --delete")
      },
      check: (_, later) => {
        if later.exit_code == 0 {
          expect run_command("unpack packed") == CommandResult { stdout: mixed_log + request_line }
        } else {
          expect later == refusal(2, "log is locked, as by another pack --delete")
            or later == refusal(2, "\"log\": no such file or folder")
        }
      },
    )
  )
}

type Fate = packed | kept | lost | in_next_log

test "a line that's added meanwhile is only lost if it comes during the removal itself"
    with scenarios {
  grown = mixed_log + request_line
  with_tool(() => {
    var fates = List<Fate>()
    meddle_at_each_operation(
      "pack log -o packed --delete",
      prepare: start_afresh,
      meddle: () => add_to_log(request_line),
      check: (packing, _) => {
        left = read_file("log")
        unpacked = run_command("unpack packed").stdout
        expect packing.exit_code == if left == grown { 2 } else { 0 }
        expect unpacked == mixed_log or unpacked == grown
        fates.push(match left {
          none => if unpacked == mixed_log { :lost } else { :packed }
          some(text) => if text == request_line { :in_next_log } else { :kept }
        })
      },
    )

    // No system can look at a file and remove it in one step.
    expect fates.count(fate => fate is :lost) <= 2
    fates.dedup()
    expect fates == [:packed, :kept, :lost, :in_next_log]
  })
}

// What the output's name leads to when a run starts.
type Vacancy = nothing | dangling_link | device

fn set_up(vacancy: Vacancy, mode: Int) {
  require 0 <= mode <= 0o777

  file_details.chmod("log", mode)
  match vacancy {
    :nothing => {}
    :dangling_link => file_details.make_symlink("far", "packed")
    :device => file_details.make_symlink("/dev/null", "packed")
  }
}

test "--delete never replaces a file, whenever that appears" with scenarios {
  (vacancy, mode, text) = each(
    (Vacancy.nothing, 0o644, "theirs"),
    (Vacancy.nothing, 0o600, ""),
    (Vacancy.dangling_link, 0o600, "theirs"),
    (Vacancy.device, 0o644, "theirs"),
  )

  appears_at = if vacancy is :dangling_link { "far" } else { "packed" }
  with_tool(
    () => meddle_at_each_operation(
      "pack log -o packed --delete",
      prepare: () => {
        start_afresh()
        io.remove("far")
        write_file("theirs", text)
        set_up(vacancy, mode)
      },
      meddle: () => {
        if vacancy is :device { io.remove("packed") }
        io.rename_new("theirs", "./{appears_at}") catch _ { return false }
        true
      },
      check: (packing, has_appeared) => {
        if has_appeared {
          expect packing.exit_code == 2
          expect read_file(appears_at) == text
          expect read_file("log") == mixed_log
        } else {
          expect packing == CommandResult {} and read_file("log") is none
          expect run_command("unpack packed") == CommandResult { stdout: mixed_log }
        }
      },
    )
  )
}
