# Notes

## Open questions about the spec
- **What does a record look like?** The spec gives no format. This takes "two addresses, ports,
  times and byte counts" as two of each, on one line of CSV. Any other line is kept exactly, but
  packs poorly, so logs in another layout need a new parser.
- **What makes a record a reply?** Here it's only that its addresses and ports are those of a
  waiting request, swapped. Times and byte counts play no part, and "oldest" means first in the
  input. Every other record is a request, even a reply whose request was forgotten.
- **How large is the table?** It holds 16,384 waiting requests. Only when it's full does a new
  request push out the oldest, so there's no time limit on a reply.
- **Should pairing recover from a burst?** A reply whose request was forgotten waits too, so the table
  then fills twice as fast. If replies come in order and over 8,192 requests late, one port scan can
  end pairing for the rest of the log. In a trial, records grew from 3.3 to 5.3 bytes. A larger
  table would move that limit, but needs a new format version.
- **Do machines use small ranges of ports?** One that cycles through about 1,024 or fewer, as behind
  some NATs, is only followed until it first starts over. Its requests then take a byte more each.
  Following it needs a new format version.
- **Should `pack` check its own output?** That would close the gap in the proofs that README.md
  describes, at about half the speed. Today that's left to the user's `cmp`.
- **Should a damaged file be partly recoverable?** One wrong bit loses all that follows it, since each
  block depends on those before. Starting afresh now and then would limit that, and cost some size.

## What must always hold
1. What `pack` wrote with success comes back exactly and in its original order, every record and any
   other line, alone or joined to other packed files.
2. A request is paired with at most one reply.
3. A reply is paired with the oldest waiting request that it mirrors.
4. Forgetting an unanswered request to make room never loses a record.
5. A packed file, or a part of a joined one, that's damaged or cut short is refused, and never
   unpacks to wrong records.
6. Packing takes one pass. Memory doesn't grow with the input, or with the number of joined parts.
7. Ordinary traffic takes a few bytes per record.
8. A packed file stays readable. Any change to how a line is coded needs a new format version.
9. A new `-o` file made from a private input file is never readable by anyone else, even unfinished.

## Other rules that a user would notice
- A file named by `-o` is replaced whole or not at all. Ctrl-C or a kill leaves the unfinished part
  in a hidden file beside it, until the next run that writes to that name.
- An input whose mode can't be seen counts as private. That's so of any standard input, even a pipe,
  on a system with no /dev/stdin. The umask still applies to mode 600, so it may take more away.
- A log that's still growing is packed up to the size that it had at the start, with no warning. One
  that shrinks meanwhile is refused as busy.
- The output can't be the input file, whether each is named, linked to or redirected. That can't be
  seen through a pipe, as in `cat log | flowpack pack -o log`, and `> log` empties the log first.
- Unpacking a damaged file to standard output prints the blocks before the damage, and then fails.
- After a part, whatever begins with `FLOWPK` is another part, and is refused as a first one would be.
  Anything else is refused as more data after the end, even a part that's cut within those six bytes.
- `pack` won't write packed bytes to standard output if that's a terminal, even by `-o /dev/stdout`.
  Any other device that `-o` names, /dev/tty included, is written to as asked.
- Output comes a block at a time, which is about 1 MiB of text, so a slow feed is held until then.
- A block that wouldn't shrink is stored as it is. All that was learned is then dropped, along with
  the waiting requests, which `--stats` doesn't count as forgotten.
- If replies all come in order and 16,384 or more requests late, none is paired.
- A last line with no line end counts as another line, and not as a record.
- A line over 1 MiB comes back whole, but `--stats` counts each 1 MiB piece as a line of its own.
