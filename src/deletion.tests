import system { FakeDisk }

with Fs, Disk, FileInfo, FileControl = FakeDisk.new()

fn planned() -> Plan {
  io.save("log", "text")
  Plan.new("log")
}

test "a link is refused, wherever it leads" {
  io.save("log", "text")
  file_details.make_symlink(each("log", "nowhere"), "link")
  expect Plan.new("link") fails NotRegular { log: "link" }
}

type Meddling = add_to | rewrite | rewrite_and_backdate | replace | rotate | swap_for_link

fn meddle(how: Meddling, seen: Metadata) {
  Fs.time += 1_000_000_000
  match how {
    :add_to => io.open_to_write("log").add("more")
    :rewrite => io.open_to_write("log").write_at(0, "next")
    :rewrite_and_backdate => {
      io.open_to_write("log").write_at(0, "next")
      file_details.set_times("log", seen.modified, seen.accessed)
    }
    :replace => io.save("log", "next")
    :rotate => io.rename("log", "log.1")
    :swap_for_link => {
      io.rename("log", "log.1")
      file_details.make_symlink("log.1", "log")
    }
  }
}

test "a log that has changed in any way is kept" {
  plan = planned()
  meddle(each(Meddling.all), plan.seen)
  names = io.list_names(".")
  expect plan.carry_out(4) fails Kept { log: "log", why: :changed }
  expect io.list_names(".") == names
}

test "a log is kept unless just as many bytes were packed as it has" {
  plan = planned()
  expect plan.carry_out(each(0, 3, 5)) fails Kept { log: "log", why: :changed }
  expect io.exists("log")
}

test "a log in a read-only folder is kept, and the message says why" {
  plan = planned()
  file_details.chmod(".", 0o555)
  message = {
    plan.carry_out(4)
    ""
  } catch e {
    "{e}"
  }

  expect message == "\"log\" was packed, but not deleted: access is denied"
  expect io.exists("log")
}

test "a log is deleted even if it's read-only and its disk is full" {
  io.save("log", "text")
  file_details.chmod("log", 0o444)
  Fs.free_bytes = 0
  Plan.new("log").carry_out(4)
  expect not io.exists("log")
}

test "once the log is gone, a failing disk isn't reported as if it had been kept" {
  plan = planned()
  Fs.failing_syncs = 9
  plan.carry_out(4)
  expect not io.exists("log")
}
