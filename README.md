# flowpack
Packs a log of network connection summaries into a few bytes per record, in one pass, and gives it
back byte for byte. `stet build` writes the program to tmp/main.

    tmp/main sample -n 1000000 -o tmp/log.csv             # make up some traffic
    tmp/main pack tmp/log.csv -o tmp/log.fp --stats
    tmp/main unpack tmp/log.fp | cmp - tmp/log.csv

With no file it reads standard input, and with no `-o` it writes standard output. It exits with 1
for a packed file that it can't accept, and with 2 for a wrong command line or a file that it can't
read or write.

## Records
A record is a line of `start,end,source,source_port,destination,destination_port,sent,received`:

    1800000000000,1800000000532,10.1.0.169,34776,198.18.0.14,443,2087,15050
    1800000000013,1800000000532,198.18.0.14,443,10.1.0.169,34776,15050,2087

Times, in any unit, and byte counts are whole numbers below 2^64, with no leading zeros. Addresses
are IPv4, or IPv6 in its standard short form. A line ends with LF or CR LF. Any other line, such as
a heading, comes back exactly too but takes far more room. `--stats` counts those as "other lines".

## How it packs
| It codes | By | In src/ |
|-|-|-|
| A reply | which waiting request it mirrors, and how it differs | waiting.stet, habits.stet |
| A request's addresses | how busy each machine is, and its usual partners | directory.stet, machines.stet |
| Its source port | the step from that machine's last one | ports.stet |
| Times and byte counts | the habits of its service | services.stet, habits.stet |

All of those feed one range coder. The top of src/archive.stet describes the file.

The sample's records take 68 bytes each as text, 15.2 with `gzip -9`, 11.7 with `xz -6` and **3.6**
packed. That traffic is made up to have these habits, so a real log may take more. One core of a
server packs about 3.5 million of them a second, and unpacks nearly 3 million. Packing 100 million
(6.8 GB) took 27 MB of memory, and the most seen on any input was 36 MB.

## What's proved
- The request that's found for a reply is waiting, and has the reply's addresses and ports swapped.
- Answering a request takes just that one out of the table, so it can't be answered again.
- The table never holds more than its capacity. It only forgets a request when it's full, and then
  just the oldest.
- Whatever the coder has learned, every symbol keeps a range of its own, and is found by it.
- No block grows by more than its 12-byte header.

## What's checked on every run
- Packing stops if the fields that it coded don't add up to the record that it read.
- Unpacking only writes a block once its CRC-32C has matched. That's for accidents, not tampering.

## What's only tested
- That everything comes back exactly and in order, even when requests are forgotten. The tests use
  generated records and bytes, tables as small as one entry, and five million sample records.
- That a match is found whenever one is waiting, and that it's the oldest. This is compared with a
  plain version.
- That a damaged or shortened file is refused without a crash.
- The packed sizes, and that the format doesn't change. Speed and memory were measured by hand.
