# Reviews

## 2027-01-09, of edda84a
Three bugs. In the commands, `flowpack` is tmp/main.

### 1. A log that's emptied and fills again while it's being packed gives wrong records, with exit code 0
    flowpack sample -n 100000 -o log
    flowpack sample -n 110000 --seed 2 -o new
    flowpack pack log | (sleep 2; cat > out) &      # a slow reader, such as ssh
    sleep 1; cp new log; wait

- **Right answer:** exit code 2 and "it's busy". NOTES.md says that a log "that shrinks meanwhile is
  refused as busy", and SPEC.md that every record returns exactly.
- **What it did:** `pack` exits with 0 and says nothing, and `unpack` accepts `out`. That has the first
  31,084 records of the old log and then the middle of the new one, joined by a line that was in
  neither: `1800000097361,180000009,53,77,123`.

It happens with `-o` too, and with no delay, under a rotation like logrotate's `copytruncate`. I had a
writer that was started by `> log` add a line every millisecond or two to a million records, and ran
`truncate -s 0 log` 0.2 s into `pack log -o out`. Three runs of five exited with 0. Each `out` unpacked
to under 370,000 of the records, and over 42 MB of zero bytes in place of the rest. The other two runs
were refused, as they should be. So was one with `--delete`.

### 2. Root can delete a log that's still open for writing, and lose what's written next
That's root without CAP_LEASE, which Docker leaves out by default, on a log that's another user's.

    flowpack sample -o log; chown 1234 log
    exec 5>> log                                    # the collector
    setpriv --bounding-set -lease flowpack pack log -o out --delete 5>&-
    echo later >&5

- **Right answer:** the log is kept, with "a program still has it open for writing" and exit code 2, as
  it is without `setpriv`. README.md promises that for any local file on Linux "if you're root".
- **What it did:** it deleted the log and exited with 0, with no message. The line `later` is in no file.

### 3. A new `-o` file is refused in a folder that may be written but not listed, unless the log is private
That's the usual drop folder, of mode 733. `setpriv` only makes root obey modes, so others leave it out.

    flowpack sample -o log; chmod 644 log; mkdir drop; chmod 333 drop
    setpriv --bounding-set -all --inh-caps -all flowpack pack log -o drop/out

- **Right answer:** drop/out is written, with the usual permissions. The user may create it, the same
  command works after `chmod 600 log`, and the program at 6442de6 wrote it for either mode.
- **What it did:** `flowpack: "drop/out": access is denied`, and exit code 2. `unpack -o` and
  `sample -o` do the same. Nothing is lost.

### For the owner to decide
All but the last are named in README.md or NOTES.md. I saw each happen.
- **Should `--delete` refuse to replace an existing OUT, as gzip does?** Run the job twice, with the
  collector making a new day.log between, even an empty one. Both runs exit with 0, and the only copy of
  the first day is gone. So is one of two logs that are packed to the same OUT at once.
- **Should `--delete` keep a log, or warn, when it can't tell whether it's open for writing?** Today it
  deletes it silently, as in bug 2. That's the case for any job that isn't root or the log's owner.
- **Is the instant before the deletion acceptable?** In 600 runs I tried to add a line within 2 ms of
  OUT appearing. It reached the log in 21. The log was kept in 16, and in 5 the line was lost, with exit
  code 0.
- **Should a private log be deleted in favor of an OUT that anyone can read?** An existing OUT of mode
  644 keeps that mode, and is then the only copy of a log that had mode 600.
- **Should README.md warn against two `pack … >> month.fp` at once?** With a million records each, both
  exited with 0 and their blocks were mixed. `unpack` gave 15,395 records of the two million, and then
  refused the file as damaged.

The limits that the owner has already accepted are as README.md gives them: a burst ends pairing but
loses no record, and a failed `>>` hides the parts that are added after it.

### What else I tried, and found right
- 2,000 generated logs, in random layouts with odd times, numbers and addresses. Each came back exactly
  when joined to itself, packed to the same bytes as before `--delete` was added, and had the `--stats`
  of a separate model of pairing, some with a full table. About 16,000 damaged copies were all refused.
- A million records in 42 forms. The ticket's sizes hold. A count of the packets in both directions
  adds 0.53 bytes, so the 0.5 in NOTES.md is only for one direction.
- Floods on one flow, patterned addresses, random bytes, a 50 MB line, 64 columns and 10,000 joined
  parts. None took over 17 s or 82 MB.
- Links, odd names, closed, slow and non-blocking streams, and the program piped into itself.
- `--delete` in a real read-only folder, with signals, with three runs at once (300 times), and with a
  log that grew, was rotated or was removed meanwhile.

### What's called proved
In a copy, I made these four slips together, and `stet prove` still passed. README.md now says less.
- `output.save` removes the old output before it saves, with or without `--delete`.
- `Plan.new` keeps the output's path as the log's.
- `Plan.carry_out` deletes the output as well as the log.
- `RequestHabits.code` codes 0 for `sent`, and returns the `sent` that it was given.

## 2027-01-09, a second review, of 1cd5a90
One new bug, which is small and loses nothing. The code hasn't changed since the review above, so its
three bugs are still open. I saw the third again, and didn't retry the others.

### 4. `-o` refuses a device that isn't a terminal or /dev/null
    flowpack sample -o log
    flowpack pack log -o /dev/zero

- **Right answer:** the bytes are written, with exit code 0, as they are by `> /dev/zero`. NOTES.md says
  that "any other device that `-o` names" is "written to as asked". With `--delete`, README.md has it
  pack, keep the log and say why.
- **What it did:** `flowpack: "/dev/zero": access is denied`, and exit code 2, even as root. It's the
  same with `--delete`, and for `unpack` and `sample`. The device that would matter is a tape drive,
  and I had none to try.

`-o /dev/full` gets that message too, where `> /dev/full` says "the disk is full". So that case in
test/delete.py passes without meeting a full disk.

### For the owner to decide
NOTES.md names each of these. I saw each happen.
- **Should Ctrl-C or SIGTERM finish the packed file of a piped feed?** A feed has no other copy, and may
  have no other way to end. I fed 100,000 records to `pack -o day.fp` and interrupted it while it
  waited for more. There was no day.fp, and the hidden file held 76,957 of them. With `>> month.fp`
  and SIGTERM, the last 7,641 were lost, and the next day's part couldn't be reached.
- **Should that hidden file outlast the next run?** Restarting the job deletes it without a word, and so
  can an attempt to rescue it. `unpack .day.fp.* | pack -o day.fp` lost every record in 5 runs of 8.
  `unpack .day.fp.* -o day.fp` deletes its own input, fails, and leaves neither file. Rule 11 and the
  ticket say that nothing is deleted without `--delete`, and README.md doesn't mention the hidden file.
- **Should README.md warn against repacking in place, as one might to add `--columns`?** With a part cut
  short in the middle of month.fp, `unpack month.fp | pack -o month.fp` printed "damaged", but `pack`
  exited with 0 and replaced it. The three sound parts after the cut could have been got out by hand,
  and were gone.
- **Should a plain `pack` warn that the log grew?** I added 2,000 records meanwhile. It left them out and
  said nothing, so a job that still runs `pack … && rm` would lose them.

### What else I tried, and found right
- The built program under `strace`, with each call on a file made to fail or be killed in turn: 1,233
  runs of `--delete`, for a new, a private and a replaced OUT. The log was always whole or packed, and
  exit code 0 always meant packed and gone. OUT and its folder are synced before the deletion.
- 60 logs of 250,000 records, with up to a million machines and thousands of changing services. Half had
  random bytes, lines of about 1 or 2 MiB, or packed files inside them. All came back, and the other
  half had the `--stats` of a separate model of pairing. `stet release` packed them to the same bytes,
  and so did 74de373 and 785efe7 without `--columns`.
- Every one-bit change to five small files of both versions, and every value of a body's last bytes.
  All of about 11,000 copies were refused.
- A million records in 38 forms, such as times from 0 or in the year 9999, two forms of time in a line,
  and long or numeric columns that follow from the service. The sizes in rule 7 hold. A duration named
  as `end` takes 3.95 bytes, and an `end` of 0 on 30% of the lines 5.09.
- A log of 4.4 GB with `--delete`, and 43,200 joined parts, which took from 2.5 s to 27 s to unpack.
- Named pipes with a late reader or writer, a reset socket, Ctrl-D, a partly read standard input, and one
  that grows or shrinks. Also names that aren't UTF-8, default ACLs, limits on open files and file size,
  and a link, a pipe or a folder planted at the hidden file's name.
- `--delete` on a log that's mapped for writing, locked or leased, or that's being opened over and over
  (4,600 runs).
