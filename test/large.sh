#!/bin/sh
# Sends five million sample records through the built program, by pipes alone.
set -eu
trap '[ $? = 0 ] || echo "this rule is broken: $rule" >&2' EXIT

rule="a large log comes back exactly"
"$PROGRAM" sample -n 5000000 | cksum > expected
"$PROGRAM" sample -n 5000000 | "$PROGRAM" pack --stats > packed 2> stats
"$PROGRAM" unpack < packed | cksum | cmp - expected

rule="each of its lines is a record, some requests are forgotten, and it packs small"
grep -qx 'records: 5000000' stats
grep -qx 'other lines: 0' stats
grep -q '^forgotten requests: [1-9]' stats
size=$(wc -c < packed)
[ "$size" -lt 18500000 ] || { echo "$size bytes is over 3.7 for each record"; exit 1; }

rule="a file that's cut short is refused, and no output is left behind"
head -c 1000000 packed > short
code=0
"$PROGRAM" unpack short -o back 2> error || code=$?
[ "$code" = 1 ]
grep -q 'cut short' error
[ ! -e back ]

rule="a large log is deleted, and packs to the same bytes as it did through a pipe"
"$PROGRAM" unpack packed -o log
"$PROGRAM" pack log -o log.fp --delete
[ ! -e log ]
cmp log.fp packed

rule="a sample that overfills the table forgets just as many requests as it always has"
"$PROGRAM" sample --records 700000 --seed 3 --out big.log
"$PROGRAM" pack big.log -o big.fp --stats 2> stats
grep -qx 'forgotten requests: 1637' stats
