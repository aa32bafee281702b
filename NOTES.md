# Notes

## Open questions about the spec
- **What does a record look like?** The spec gives no format. This takes "two addresses, ports,
  times and byte counts" as two of each, on one line of CSV. Any other line is kept exactly, but
  packs poorly, so logs in another layout need a new parser.
- **What makes a record a reply?** Here it's only that its addresses and ports are those of a
  waiting request, swapped. Times and byte counts play no part, and "oldest" means first in the
  input. Every other record is a request, even a reply whose request was forgotten.
- **How large is the table?** It holds 16,384 waiting requests. Only when it's full does a new
  request push out the oldest, so there's no time limit on a reply.

## What must always hold
1. Every record comes back exactly, and in its original order. So does any other line.
2. A request is paired with at most one reply.
3. A reply is paired with the oldest waiting request that it mirrors.
4. Forgetting an unanswered request to make room never loses a record.
5. A packed file that's damaged or cut short is refused, and never unpacks to wrong records.
6. Packing takes one pass, in memory that doesn't grow with the input.
7. Ordinary traffic takes a few bytes per record.
8. A packed file stays readable. Any change to how a line is coded needs a new format version.

## Other rules that a user would notice
- A file named by `-o` is replaced whole or not at all.
- The output can't be the input file, whether each is named, linked to or redirected. That can't be
  seen through a pipe, as in `cat log | flowpack pack -o log`, and `> log` empties the log first.
- Unpacking a damaged file to standard output prints the blocks before the damage, and then fails.
  Nothing after the damage can be recovered, since each block depends on those before it.
- Packed files can't be joined end to end. Anything after the end of one is refused.
- `pack` won't write packed bytes to standard output if that's a terminal, even by `-o /dev/stdout`.
  Any other device that `-o` names, /dev/tty included, is written to as asked.
- Output comes a block at a time, which is about 1 MiB of text, so a slow feed is held until then.
- A block that wouldn't shrink is stored as it is. All that was learned is then dropped, along with
  the waiting requests, which `--stats` doesn't count as forgotten.
- A reply that comes after its request was forgotten waits as a request, and so can push out another.
  If replies all come in order and over 16,384 requests late, none is paired.
- A last line with no line end counts as another line, and not as a record.
