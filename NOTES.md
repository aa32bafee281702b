# Notes

## Open questions about the spec
None.

## What must always hold
1. What `pack` wrote with success comes back exactly and in its original order, every record and any
   other line, alone or joined to other packed files.
2. A request is paired with at most one reply.
3. A reply is paired with the oldest waiting request that it mirrors.
4. Forgetting an unanswered request to make room never loses a record.
5. A packed file, or a part of a joined one, that's damaged or cut short is refused, and never
   unpacks to wrong records.
6. Packing takes one pass. Memory doesn't grow with the input, or with the number of joined parts.
7. Ordinary traffic takes a few bytes per record.
8. A packed file stays readable. Any change to how a line is coded needs a new format version.
9. A new `-o` file made from a private input file is never readable by anyone else, even unfinished.
10. `pack` writes a block only once it has unpacked, as `unpack` would read it, to the text given.

## Other rules that a user would notice
- A file named by `-o` is replaced whole or not at all. Ctrl-C or a kill leaves the unfinished part
  in a hidden file beside it, until the next run that writes to that name.
- An input whose mode can't be seen counts as private. That's so of any standard input, even a pipe,
  on a system with no /dev/stdin. The umask still applies to mode 600, so it may take more away.
- A log that's still growing is packed up to the size that it had at the start, with no warning. One
  that shrinks meanwhile is refused as busy.
- The output can't be the input file, whether each is named, linked to or redirected. That can't be
  seen through a pipe, as in `cat log | flowpack pack -o log`, and `> log` empties the log first.
- Unpacking a damaged file to standard output prints the blocks before the damage, and then fails.
- After a part, whatever begins with `FLOWPK` is another part, and is refused as a first one would be.
  Anything else is refused as more data after the end, even a part that's cut within those six bytes.
- `pack` won't write packed bytes to standard output if that's a terminal, even by `-o /dev/stdout`.
  Any other device that `-o` names, /dev/tty included, is written to as asked.
- If a block wouldn't unpack, standard output keeps the signature and the blocks before it. That's a
  part that's cut short, so `unpack` refuses it.
- Output comes a block at a time, which is about 1 MiB of text, so a slow feed is held until then.
- A block that wouldn't shrink is stored as it is. All that was learned is then dropped, along with
  the waiting requests, which `--stats` doesn't count as forgotten.
- If replies all come in order and 16,384 or more requests late, none is paired.
- A last line with no line end counts as another line, and not as a record.
- A line over 1 MiB comes back whole, but `--stats` counts each 1 MiB piece as a line of its own.
