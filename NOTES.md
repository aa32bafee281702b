# Notes

## Open questions about the spec
- **What does a record look like?** The spec gives no format. This takes "two addresses, ports,
  times and byte counts" as two of each, on one line of CSV. Any other line is kept exactly, but
  packs poorly, so logs in another layout need a new parser.
- **What makes a record a reply?** Here it's only that its addresses and ports are those of a
  waiting request, swapped. Times and byte counts play no part, and "oldest" means first in the
  input. Every other record is a request, even a reply whose request was forgotten.
- **How large is the table?** It holds 16,384 waiting requests. Only when it's full does a new
  request push out the oldest, so there's no time limit on a reply.

## What must always hold
1. Every record comes back exactly, and in its original order. So does any other line.
2. A request is paired with at most one reply.
3. A reply is paired with the oldest waiting request that it mirrors.
4. Forgetting an unanswered request to make room never loses a record.
5. A packed file that's damaged or cut short is refused, and never unpacks to wrong records.
6. Packing takes one pass, in memory that doesn't grow with the input.
7. Ordinary traffic takes a few bytes per record.
