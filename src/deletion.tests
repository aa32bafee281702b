import clock { FakeClock }
import system { FakeDisk, FileTime }

with Fs, Disk, FileInfo, FileControl = FakeDisk.new()

const stats = Stats { text_bytes: 4, packed_bytes: 6 }

// A log that has just been packed.
fn planned(mode: Int = 0o644) -> Plan {
  require 0 <= mode <= 0o777

  io.save("log", "text")
  file_details.chmod("log", mode)
  plan = Plan.new("log", "out")
  io.save("out", "packed")
  plan
}

test "a link is refused, wherever it leads" {
  io.save("log", "text")
  file_details.make_symlink(each("log", "nowhere"), "link")
  expect Plan.new("link", "out") fails NotRegular { log: "link" }
}

type Meddling = add_to | rewrite | rewrite_and_backdate | replace | rotate | swap_for_link

fn meddle(how: Meddling, seen: Metadata) {
  Fs.time += 1_000_000_000
  match how {
    :add_to => io.open_to_write("log").add("more")
    :rewrite => io.open_to_write("log").write_at(0, "next")
    :rewrite_and_backdate => {
      io.open_to_write("log").write_at(0, "next")
      file_details.set_times("log", seen.modified, seen.accessed)
    }
    :replace => io.save("log", "next")
    :rotate => io.rename("log", "log.1")
    :swap_for_link => {
      io.rename("log", "log.1")
      file_details.make_symlink("log.1", "log")
    }
  }
}

test "a log that has changed in any way is kept" {
  plan = planned()
  meddle(each(Meddling.all), plan.seen)
  names = io.list_names(".")
  expect plan.carry_out(stats) fails Kept { log: "log", why: :changed }
  expect io.list_names(".") == names
}

test "a log is kept unless just as many bytes were packed as it has" {
  plan = planned()
  expect plan.carry_out(Stats { ..stats, text_bytes: each(0, 3, 5) }) fails Kept {
    log: "log",
    why: :changed,
  }

  expect io.exists("log")
}

test "a log in a read-only folder is kept, and the message says why" {
  plan = planned()
  file_details.chmod(".", 0o555)
  message = {
    plan.carry_out(stats)
    ""
  } catch e {
    "{e}"
  }

  expect message == "\"log\" was packed, but not deleted: access is denied"
  expect io.exists("log")
}

test "a log is deleted even if it's read-only and its disk is full" {
  plan = planned(0o444)
  Fs.free_bytes = 0
  plan.carry_out(stats)
  expect not io.exists("log")
}

test "once the log is gone, a failing disk isn't reported as if it had been kept" {
  plan = planned()
  Fs.failing_syncs = 9
  plan.carry_out(stats)
  expect not io.exists("log")
}

test "a log is kept if its packed file has gone, or is another" {
  plan = planned()
  if each(true, false) { io.remove("out") } else { io.save("out", "other") }
  expect plan.carry_out(stats) fails Kept { log: "log", why: :not_saved }
  expect io.exists("log")
}

test "a log is kept if its output was written in place" {
  io.save("log", "text")
  io.save("out", "")
  plan = Plan.new("log", "out")
  io.open_to_write("out").add("packed")
  expect plan.carry_out(stats) fails Kept { log: "log", why: :not_saved }
  expect io.exists("log")
}

test "a log is kept for as long as it's open for writing" {
  plan = planned()
  writer = io.open_to_write("log")
  expect plan.carry_out(stats) fails Kept { log: "log", why: :in_use }
  writer.close()
  plan.carry_out(stats)
  expect not io.exists("log")
}

test "where a writer can't be seen, a log is kept until ten minutes after its last write"
    with Clock = FakeClock { frozen: true } {
  (age, is_kept) = each((0s, true), (10m - 1ms, true), (10m, false), (9000h, false), (-9000h, true))
  written = FileTime.of(Clock.now() - age)
  io.save("log", "text")
  file_details.set_times("log", written, written)
  plan = Plan.new("log", "out")
  io.save("out", "packed")

  FileInfo.has_writer_in.answer_next(:unknown)
  if is_kept {
    expect plan.carry_out(stats) fails Kept { log: "log", why: :maybe_in_use }
  } else {
    plan.carry_out(stats)
  }

  expect io.exists("log") == is_kept
}

test "a log is taken by one run at a time, unless its disk has no locks" {
  first = planned()
  expect Plan.new("log", "other") fails Taken { log: "log" }
  _ = take first

  Disk.lock.answer_next(:failed(:unsupported))
  plan = Plan.new("log", "out")
  io.save("out", "packed")
  plan.carry_out(stats)
  expect not io.exists("log")
}
