# flowpack
flowpack is a compressor for logs of network connections, which administrators keep for months to plan
capacity. It packs a log into a few bytes per record, in one pass, and gives it back byte for byte.

A *record* is one line of such a log. It has a connection's start and end times, the address and port of
its source and of its destination, and the bytes that were sent and received. Here are a request and
its reply:

    1800000000000,1800000000532,10.1.0.169,34776,198.18.0.14,443,2087,15050
    1800000000013,1800000000532,198.18.0.14,443,10.1.0.169,34776,15050,2087

flowpack codes a reply as the mirror of its request, and predicts the rest from the habits of each
machine and service. Its made-up sample traffic takes 68 bytes per record as text, 15.2 with `gzip -9`,
11.7 with `xz -6` and **3.6** packed. That traffic is made to have such habits, so a real log may take more.

## Running it
Run these from the project's top. They build the program as tmp/main, make up a log, pack it, and check
that it comes back. `cmp` prints nothing if it does.

    stet build
    tmp/main sample -n 1000000 -o tmp/log.csv
    tmp/main pack tmp/log.csv -o tmp/log.fp --stats
    tmp/main unpack tmp/log.fp | cmp - tmp/log.csv

With no file the program reads standard input, and with no `-o` it writes standard output. It exits with 1
for a packed file that it can't accept, and with 2 for a wrong command line or a file that it can't
read or write, which the message names.

If your log has other columns, name them with `--columns` and `--separator`. This example first rewrites
the log above with tabs, times in seconds, a protocol and a count of packets:

    awk -F, '{
      printf "%.3f\t%.3f\t%s\t%s\t%s\t%s\t", $1 / 1000, $2 / 1000, $3, $5, $4, $6
      protocol = $4 == 53 || $6 == 53 || $4 == 123 || $6 == 123 ? "UDP" : "TCP"
      printf "%s\t%d\t%s\t%s\n", protocol, 1 + $7 / 1400, $7, $8
    }' tmp/log.csv > tmp/log.tsv
    tmp/main pack tmp/log.tsv -o tmp/tabs.fp --stats --separator tab \
      --columns start,end,source,destination,source_port,destination_port,other,other,sent,received
    tmp/main unpack tmp/tabs.fp | cmp - tmp/log.tsv

Those records take 76 bytes each as text, 17.7 with `gzip -9`, 24.5 packed with no `--columns`, and
**3.67** with it. The layout is stored in the packed file, so `unpack` needs no option.

The next three sections say how far you can trust the program. The finer rules and the limits follow them.

## What's proved
**Records pair as they should.** The two rules below are proved for packing one line, in any layout.
Requests wait for their replies in a table. That the table is carried from line to line is only tested,
and it's emptied after a block (about 1 MiB of the log) that wouldn't shrink.
- A record takes the oldest waiting request whose addresses and ports it swaps, if there is one.
  Just that request leaves the table, so it can't be answered again.
- Any other record waits. It only pushes out a request when the table is full, and then the oldest.

**Some steps of coming back exactly are proved,** but not that the packed bytes give back the record.
Instead, `pack` unpacks and checks each block before it writes it.
- A record or a time that has been read is written back as the very same text.
- The layout that's stored reads back as the one that was named.
- The range coder, which turns symbols into packed bytes, gives back every symbol, if they're asked
  for in the same order and with the same odds.
- Packing a record's fields can't fail or crash, whatever has been learned or forgotten.
- A block's 12-byte header has its true sizes, and no block grows by more than that header. One that
  wouldn't shrink is stored as it is, and packing and unpacking both start afresh after it.

**A damaged block can't crash the program, and its tables are bounded.**
- However damaged a block's contents are, they can't crash `unpack` or keep it running forever. Nor can
  they do that to the check that `pack` makes.
- The tables of requests, machines and services, and each column's recent values, never
  outgrow their fixed limits.

**It's proved when `pack --delete` deletes, but not which file.** That it deletes your log and nothing
else, and that saving the output harms no other file, is only tested.
- Apart from saving the output, the only change to any file is a deletion by `pack --delete`.
- The log isn't deleted until packing and saving have both succeeded, by the save that's meant to replace
  no file. That it never replaces one is only tested.
- Before the log is deleted, `pack` checks that as many bytes were packed as it had, that it hasn't
  changed, and that the output is a new file of the right size. That these checks notice every change,
  or an output that's a stream, is only tested.
- It also checks that no program has the log open for writing or, if the system can't tell, that it was
  last written at least ten minutes ago.
- If `pack --delete` succeeds, it has deleted a file. If it fails, no deletion succeeded.

## What's checked on every run
- Packing only writes a block, header and all, once the code that `unpack` uses has turned it back
  into exactly its text, by the layout as it's stored. That's checked in memory, and not read
  back from the disk.
- Unpacking only writes a block once its CRC-32C has matched. That's for accidents, not tampering.

## What's only tested
These have tests, but no proof.
- A whole log comes back exactly and in order. The proofs leave out the loops over blocks and
  lines, that a record's symbols hold all of it, and that unpacking asks for them in the same order and
  with the same odds. The check above covers each block, but not the loops that read and write them.
  The tests use generated records and bytes, tables as small as one entry, and five million samples.
- `pack` stops at a block that wouldn't unpack. To show that, test/slip.py builds it with a slip in it.
- Every well-formed line is read as a record, and every time as a time. One that wasn't would only take
  more room.
- Joined files come back as their logs joined.
- A damaged or shortened file, part or layout is refused.
- `-o` replaces a file whole or not at all, and the output can't be the input file.
- A new file made from a private input is private, even while it's unfinished, and a drop folder gets
  the same file as any other.
- With `--delete`, the log is whole or is packed after a kill, a power cut or a failing disk, or after
  two runs on it or on its output at once. The tests also cover its refusals, messages and exit codes,
  and that Linux shows when a log is open for writing.
- A log that shrinks or loses its first bytes while it's being packed is refused.
- A failure to read names the input, whatever the output is, and a failure to write names the output.
- Patterned or hostile addresses don't slow down the search for a waiting request.
- The format doesn't change. test/version1/ has a file that must always unpack, and test/shapes.py has
  digests of two large ones. They cover other lines, CR LF and stored blocks. It has a third for version 2.
- The program's memory stops growing, with more records or more parts, and stays under 64 MB on the logs
  in test/memory.py, which needs Linux.
- The packed sizes, the counts of `--stats`, the warning and the message for a bad `--columns` are as
  described. Speed was only measured by hand.

## Records
Without `--columns`, a record is a line of
`start,end,source,source_port,destination,destination_port,sent,received`.

Times, in any unit, and byte counts are whole numbers below 2^64, with no leading zeros. Addresses
are IPv4, or IPv6 in its standard short form. A line ends with LF or CR LF. Any other line, such as
a heading, comes back exactly too but takes far more room. `--stats` counts those as "other lines",
once each, however long they are.
If there are at least 20, and they're over half of all lines, `pack` warns on standard error and
still exits with 0. That usually means that the log has another layout, which needs naming.

A record is a reply if its addresses and ports are those of a waiting request, swapped. Times and byte
counts play no part, and "oldest" means first in the input. Every other record is a request. Up to
16,384 can wait, with no time limit, and only then does a new one push out the oldest.

## Other layouts
`--columns` names a line's columns in order, 64 at most: `source`, `source_port`, `destination` and
`destination_port` once each, `start`, `end`, `sent` and `received` at most once each, and `other` for
each of the rest. `--separator` is `comma` (the default), `tab`, `space` or `bar`. A wrong layout only
takes more room.

A line is then a record if it ends with LF or CR LF, has at most 4,096 bytes, has just those columns,
and spells its addresses and ports as above. Every separator splits, with no quoting. The remaining
columns may hold anything or nothing, and records pair as above.

A `start` or an `end` takes little room as a whole number, as a number with 1 to 9 decimals, or as a
date from 1970 on, such as `2027-01-15 08:00:00` or `2027-01-15T08:00:00.532Z`. Forms may be mixed, and
each comes back as it was written. These sizes were measured on a million sample records:

| With | Bytes per record |
|-|-|
| times as seconds or dates with three decimals | 3.61 |
| an `other` column that's constant, or that's `TCP` or `UDP` by the service | 0.002 more |
| a count of packets, 1 + sent / 1400 | 0.06 more |
| a random ID of 16 hexadecimal digits, which is 8 bytes | 8.05 more |

## Files
A file that `-o` names is replaced whole or not at all. An input that can't be read is reported in the
same words wherever the output goes.

`pack` unpacks each block before it writes it. If one doesn't come back exactly, it says that its
output "would not unpack", writes nothing more, leaves an `-o` file as it was and exits with 1.

If the input is a regular file, named or redirected, that "others" may not read, a new `-o` file has
mode 600 from its first byte. With any other input, a pipe included, it gets the usual permissions.
A file that's replaced keeps its mode, and `>` leaves the mode to the shell. All of that holds in a
drop folder too, which may be written but not listed.

Packed files can be joined end to end, by `cat` or as in `pack tuesday >> month.fp`. They unpack to
their logs in the same order, with nothing added between them, even after a log with no last line
end. Each is then a *part*, and may have its own layout. Each part is checked by itself, so **a whole part
that's missing or moved can't be noticed, nor can a cut exactly between two parts.**

## A log that changes meanwhile
Once `pack` has read a regular file, named or redirected, it looks at it again. If it has shrunk, or no
longer has the first 4,096 bytes that were read, as after `copytruncate` or `cp`, `pack` says that the log
is busy and exits with 2. An `-o` file stays as it was, none is made even with `--delete`, and standard
output gets no finished part. A log that only grows or is renamed packs as usual.

**These changes go unnoticed,** though `--delete` has stricter checks of its own before it deletes:
- Lines that are added meanwhile. Plain `pack` silently leaves them out, so don't run `pack … && rm`.
- Any change after those 4,096 bytes that leaves the log no shorter. So a log that's emptied and
  refilled with the same first 4,096 bytes can be packed as a mix of the two.
- A change that's undone before `pack` looks again, or that's made after it has.
- Any change behind a pipe, as in `cat log | flowpack pack`, or to a file whose size was 0, as in /proc.
- Any change to standard input that's partly read or open for writing too, as by `<>`, unless you're
  on Linux and may open that file yourself.

## Deleting the log
`pack day.log -o day.fp --delete` packs as usual, to the same bytes and mode, and deletes day.log once
day.fp is on the disk. Exit code 0 means that the log is packed and gone. If packing fails, the log stays.
Running it again reports the missing log.

**`--delete` never replaces a regular file,** even an empty one, one behind a link or one that appears
meanwhile. It names that file, leaves both alone and exits with 2. So after a run that packed the log
but kept it, move day.fp away or choose another name. Without `--delete`, day.fp is replaced.
While `pack --delete` is writing a file, any other run to that name is refused as busy.

`--delete` needs both `-o` and a named regular file, and not a symbolic link, a pipe or a device.
Otherwise, or if another `pack --delete` is at work on that log, it exits with 2 and writes nothing.

In these cases `pack` keeps both the log and its output, says why in one line, and exits with 2:
- The log can't be deleted, as in a read-only folder.
- The log grew, changed or was replaced while it was being packed, unless it was refused as busy.
- A program still has it open for writing.
- `pack` can't tell whether one has, and the log was last written less than ten minutes ago.
- `-o` names a pipe, a device or a stream such as /dev/stdout, so the packed bytes may not be saved.

`pack` can only tell whether a log is open for writing on Linux, on a local disk, and if the log is yours
or you have CAP_LEASE. So it can't for another user's log if you're an ordinary user, or root in a usual
Docker container. There, **a collector that has been quiet for ten minutes goes unnoticed,** and what it
writes after the deletion is lost.

## Limits
- **Damage loses all that follows it,** later parts included. So if `pack >> month.fp` fails partway,
  cut month.fp back to its old size before adding to it again.
- **Two `>>` to one file at once damage it,** though both runs exit with 0. Their blocks get mixed.
- **Repacking in place through a pipe loses whatever follows damage.** In
  `unpack month.fp | pack -o month.fp`, `pack` can't see that `unpack` failed, and replaces the file.
- **An interrupted feed loses its last records,** about 1 MiB of text. With `-o`, the rest are only in a
  hidden unfinished file beside that name, such as `.day.fp.*.saving~`. The next run to that name removes
  it, even one that's reading it, so **move it before you rescue it.** `unpack` with no `-o` then prints
  its whole blocks, and says that it's cut short.
- **`-o` may refuse a device,** such as /dev/zero, with "access is denied". /dev/null and terminals work,
  but a link to /dev/null is refused as invalid.
- **If the disk fails just as an `-o` file gets its name,** the exit code is 2, and the new file may be in
  place.
- **Stop or rotate a log's writer before `--delete`.** No system can look at a file and delete it in
  one step, so a line that's added between the two is lost.
- **A burst can end pairing.** If replies come in order and over 8,192 requests late, one port scan
  can stop it for the rest of the log. In a trial, records grew from 3.3 to 5.3 bytes. None is lost.
- **A small range of ports costs a byte more per request.** That's for a machine that cycles through
  about 1,024 or fewer, as behind some NATs.
- **With `--separator space`, only a date with a `T` is packed as a time.** A space would split it.
- **A file packed with `--columns` is format version 2,** which older programs refuse.

## How it packs
| It codes | By | In src/ |
|-|-|-|
| A reply | which waiting request it mirrors, and how it differs | waiting.stet, habits.stet |
| A request's addresses | how busy each machine is, and its usual partners | directory.stet, machines.stet |
| Its source port | the step from that machine's last one | ports.stet |
| Times and byte counts | the habits of its service | services.stet, habits.stet |
| A fractional time or a date | counting it in ticks as fine as the log's clock | times.stet, ticks.stet |
| A number in an `other` column | its service, the line before or the byte counts | counts.stet |
| Any other field | its service, or what its column has held lately | texts.stet |

All of those feed one range coder. The top of src/archive.stet describes the file.

One core of a server packs and checks nearly 2 million sample records a second, and unpacks about 3.5
million. Other lines pack at about 28 MB a second. Packing 100 million records (6.8 GB) took 48 MB of
memory, and the most seen without `--columns` was 66 MB. With it, the same columns take about 1.5 times
as long to pack, and each takes some memory of its own. The most seen with 64 columns was 83 MB.

## Working on it
The commands begin in src/main.stet. Each module's tests are beside it, src/commands/ tests the whole
program on a simulated machine, and the scripts in test/ run the built one. `stet prove --thorough` proves
the claims, and `stet test --thorough --scripts` runs every test. NOTES.md has the rules that a change
must keep, and some finer ones that this page leaves out.
