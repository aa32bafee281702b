# Notes

## Open questions about the spec
None.

## What must always hold
1. What `pack` wrote with success comes back exactly and in its original order, every record and any
   other line, alone or joined to other packed files. That's so even if requests were forgotten to make
   room, or the wrong layout was named, and the packed file is all that's needed for it.
2. In every layout, a reply is paired with the oldest waiting request that it mirrors, and no request is
   paired twice.
3. `pack` writes a block only once it has unpacked, as `unpack` would read it, to the text given.
4. A packed file, or a part of a joined one, that's damaged or cut short is refused, and never
   unpacks to wrong records. That includes damage to its stored layout.
5. Old packed files still open, alone or joined to newer ones, and a log packs to the same bytes as it
   always has. So any change to how a line is coded needs a new format version.
6. Packing takes one pass. Memory doesn't grow with the input, whatever its columns hold, or with the
   number of joined parts.
7. Ordinary traffic takes a few bytes per record. The sample takes at most 3.8 in any order of columns,
   with any separator, and with times as seconds or dates with three decimals (and a `T`, if the
   separator is a space). An `other` column adds at most 0.1 if it's constant or follows from the
   service, and 0.5 if it's a count of one direction's packets. One that's new on every line doesn't
   make the rest cost more.
8. A new `-o` file made from a private input file is never readable by anyone else, even unfinished.
9. A failure or a deletion never costs the user a log. When `pack` fails, the log and any existing `-o`
   file are as they were, unless the disk failed just as the new file got its name. It deletes nothing
   but an earlier run's hidden unfinished file and, with `--delete`, the log. That option replaces no
   regular file, and only deletes a log once all of it is on the disk in the `-o` file and no program has
   it open for writing or, where there's no telling, it has been quiet for ten minutes. Exit code 0 then
   means packed and gone. A log that's packed but kept gets exit code 2 and one line that says why, and
   its `-o` file stays.
10. A regular file, named or redirected, is refused as busy if it has shrunk or no longer has the first
    4,096 bytes that `pack` read, once it's been read. Standard output then has no finished part.
11. A failure to read the input names the input and gives its own reason, in the same words whatever the
    output is and however much of it has been written. A failure to write the output names the output.

## Other rules that a user would notice
### Inputs and outputs
- The output can't be the input file, whether each is named, linked to or redirected. That can't be
  seen through a pipe, as in `cat log | flowpack pack -o log`, and `> log` empties the log first.
- `pack` won't write packed bytes to standard output if that's a terminal, even by `-o /dev/stdout`.
  It does write to another terminal that `-o` names, /dev/tty included.
- If both the input and the output are at fault, the one line names whichever was met first. An output that
  can't be opened is met before anything is read, so before an input that's a folder, and it leaves
  standard input unread.
- An input whose mode can't be seen counts as private. That's so of any standard input, even a pipe,
  on a system with no /dev/stdin. The umask still applies to mode 600, so it may take more away.
- Standard input that's partly read, or open for writing too, is read on to its new end if it grows.
- Output comes a block at a time, so a slow feed is held until it fills one.
- A drop folder can't be synced, so a new file there is synced again once it has its name. On a disk that
  doesn't save the name with it, a power cut just after `--delete` could lose both files.

### Deleting
- With `--delete`, an `-o` that's the log itself is refused as the input, and not as an existing file.
- `--delete` removes only the name that it's given, so a log's other hard links stay. A read-only log
  is deleted if its folder allows that.
- A new mode, owner or hard link while a log is being packed counts as a change to it.
- The ten minutes run from the log's modification time until its deletion. A time in the future counts
  as recent.
- Runs of `--delete` keep apart by a shared `fcntl` lock on the log, so another program's read lock on
  all of it gets the same refusal, though flock(1)'s doesn't. On a disk with no locks, all go ahead.
- The warning and `--stats` come before the line about a kept log.
- If the disk fails just after a log is deleted, `pack` still exits with 0. A power cut may then bring
  the log back, beside its packed file.

### Damaged files
- Unpacking a damaged file to standard output prints the blocks before the damage, and then fails.
- After a part, whatever begins with `FLOWPK` is another part, and is refused as a first one would be.
  Anything else is refused as more data after the end, even a part that's cut within those six bytes.
- If a block wouldn't unpack, standard output keeps the signature and the blocks before it. That's a
  part that's cut short, so `unpack` refuses it.

### Lines, layouts and counts
- A last line with no line end counts as another line, and not as a record.
- Without `--columns`, if what follows a whole number of MiB in a long line looks like a record, it's
  paired like one. So it can show in "paired replies" or "forgotten requests", though not in "records".
- `--stats` doesn't count as forgotten the requests that are dropped after a block that wouldn't shrink.
- If replies all come in order and 16,384 or more requests late, none is paired.
- Names of columns and separators are in lower case, with no spaces around them. One message gives
  all that's wrong with a list of columns. An option that's given twice takes its last value.
- A record's 4,096 bytes include its line end.
- A leap second, February 30, a time of day alone, a time with an offset such as `+01:00`, and a number
  with a leading zero or of 2^64 or more are packed as text. The line is still a record, and only takes
  more room.
