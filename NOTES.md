# Notes

## Open questions about the spec
None.

## What must always hold
1. What `pack` wrote with success comes back exactly and in its original order, every record and any
   other line, alone or joined to other packed files. The packed file is all that's needed for that,
   whatever layout was named, even a wrong one.
2. In every layout, a request is paired with at most one reply.
3. In every layout, a reply is paired with the oldest waiting request that it mirrors.
4. Forgetting an unanswered request to make room never loses a record.
5. A packed file, or a part of a joined one, that's damaged or cut short is refused, and never
   unpacks to wrong records. That includes damage to its stored layout.
6. Packing takes one pass. Memory doesn't grow with the input, whatever its columns hold, or with the
   number of joined parts.
7. Ordinary traffic takes a few bytes per record. The sample takes at most 3.8 in any order of columns,
   with any separator, and with times as seconds or dates with three decimals (and a `T`, if the
   separator is a space). An `other` column adds at most 0.1 if it's constant or follows from the
   service, and 0.5 if it's a count of packets. One that's new on every line doesn't make the rest
   cost more.
8. A packed file stays readable, alone or joined to newer ones. Any change to how a line is coded needs
   a new format version. Without `--columns`, `pack` still writes version 1, byte for byte.
   A log that doesn't change packs to the same bytes as it always has.
9. A new `-o` file made from a private input file is never readable by anyone else, even unfinished.
10. `pack` writes a block only once it has unpacked, as `unpack` would read it, to the text given.
11. When `pack` fails, the log and any existing `-o` file are as they were, unless the disk failed just as
    the new file got its name. Without `--delete`, nothing is deleted but an earlier run's hidden
    unfinished file.
12. `--delete` only deletes a log once all that it holds is in the `-o` file, and that's on the disk.
    That file has the same bytes and mode as without the option.
13. With `--delete`, exit code 0 means that the log is packed and gone. If it's packed and not deleted,
    the `-o` file stays, one line names the log and says why, and the exit code is 2.
14. `pack --delete` never destroys what an earlier or a simultaneous run has packed. It replaces no
    regular file, even an empty one, one behind a link or one that appears meanwhile.
15. `--delete` keeps a log that's open for writing. Where it can't tell, it keeps one that was last
    written less than ten minutes ago.
16. A regular file, named or redirected, is refused as busy if it has shrunk or no longer has the first
    4,096 bytes that `pack` read, once it's been read. Standard output then has no finished part.
17. A failure to read the input names the input and gives its own reason, in the same words whatever the
    output is and however much of it has been written. A failure to write the output names the output.

## Other rules that a user would notice
- A file named by `-o` is replaced whole or not at all.
- A drop folder can't be synced, so a new file there is synced again once it has its name. On a disk that
  doesn't save the name with it, a power cut just after `--delete` could lose both files.
- An input whose mode can't be seen counts as private. That's so of any standard input, even a pipe,
  on a system with no /dev/stdin. The umask still applies to mode 600, so it may take more away.
- A log that's still growing is packed up to the size that it had at the start. Standard input that's
  partly read, or open for writing too, is read on to its new end instead.
- A log that's refused as busy is refused with `--delete` too, so no `-o` file is made.
- With `--delete`, an `-o` that's the log itself is refused as the input, and not as an existing file.
- `--delete` removes only the name that it's given, so a log's other hard links stay. A read-only log
  is deleted if its folder allows that. The warning and `--stats` come before the line about a kept log.
- For `--delete`, a new mode, owner or hard link while a log is being packed counts as a change to it.
- Runs of `--delete` keep apart by a shared `fcntl` lock on the log, so another program's read lock on
  all of it gets the same refusal, though flock(1)'s doesn't. On a disk with no locks, all go ahead.
- A `pack --delete` to a name that another run is still writing is refused as busy.
- If both the input and the output are at fault, the one line names whichever was met first. An output that
  can't be opened is met before anything is read, so before an input that's a folder.
- The ten minutes run from the log's modification time until its deletion. A time in the future counts
  as recent.
- If the disk fails just after a log is deleted, `pack` still exits with 0. A power cut may then bring
  the log back, beside its packed file.
- The output can't be the input file, whether each is named, linked to or redirected. That can't be
  seen through a pipe, as in `cat log | flowpack pack -o log`, and `> log` empties the log first.
- Unpacking a damaged file to standard output prints the blocks before the damage, and then fails.
- After a part, whatever begins with `FLOWPK` is another part, and is refused as a first one would be.
  Anything else is refused as more data after the end, even a part that's cut within those six bytes.
- `pack` won't write packed bytes to standard output if that's a terminal, even by `-o /dev/stdout`.
  Another terminal that `-o` names, /dev/tty included, is written to as asked, and so is /dev/null. Any
  other device, such as /dev/zero or /dev/full, may be refused as denied.
- If a block wouldn't unpack, standard output keeps the signature and the blocks before it. That's a
  part that's cut short, so `unpack` refuses it.
- Output comes a block at a time, which is about 1 MiB of text, so a slow feed is held until then.
- A block that wouldn't shrink is stored as it is. All that was learned is then dropped, along with
  the waiting requests, which `--stats` doesn't count as forgotten.
- If replies all come in order and 16,384 or more requests late, none is paired.
- A last line with no line end counts as another line, and not as a record.
- A line over 1 MiB comes back whole, and is one other line, for `--stats` and the warning. Without
  `--columns`, if what follows a whole number of MiB looks like a record, it's still paired like one. So
  it can show in "paired replies" or "forgotten requests", though not in "records".
- Names of columns and separators are in lower case, with no spaces around them. One message gives
  all that's wrong with a list of columns. An option that's given twice takes its last value.
- A record's 4,096 bytes include its line end.
- A leap second, February 30, a time of day alone, a time with an offset such as `+01:00`, and a number
  with a leading zero or of 2^64 or more are packed as text. The line is still a record, and only takes
  more room.
