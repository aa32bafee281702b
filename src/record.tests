fn line_of(record: Record) -> List<u8> {
  var line = List<u8>()
  record.write(edit line)
  line
}

// The format, by way of the library's own printing.
fn plain_line_of(record: Record) -> Text {
  Flow { source, destination } = record.flow
  "{record.start},{record.end},{source.address},{source.port},{destination.address},"
    + "{destination.port},{record.sent},{record.received}"
    + if record.line_end is :lf { "\n" } else { "\r\n" }
}

test "each field is read from its place" {
  (record, size) = try parse("1,2,10.0.0.3,4,::5,6,7,8\r\nmore")
  expect size == 26
  expect record == Record {
    start: 1,
    end: 2,
    flow: Flow {
      source: Endpoint { address: :v4(0x0a00_0003), port: 4 },
      destination: Endpoint { address: :v6(0, 5), port: 6 },
    },
    sent: 7,
    received: 8,
    line_end: :cr_lf,
  }
}

test "a record is written plainly, and reads back" (record: Record) {
  line = line_of(record)
  expect line == plain_line_of(record).bytes
  expect parse(line) == (record, line.size)
}

const extremes =
  "18446744073709551615,0,255.255.255.255,65535,::ffff:1.2.3.4,0,10000000000000000000,9\n"

test "the largest values fit" {
  (record, _) = try parse(extremes)
  expect line_of(record) == extremes.bytes
}

test "a line that wouldn't be written the same way isn't a record" {
  line = each(
    "",
    "1,2,1.1.1.1,3,2.2.2.2,4,5,6",
    "1,2,1.1.1.1,3,2.2.2.2,4,5\n",
    "1,2,1.1.1.1,3,2.2.2.2,4,5,6,7\n",
    "1,2,1.1.1.1,3,2.2.2.2,4,5,6\r\r\n",
    "01,2,1.1.1.1,3,2.2.2.2,4,5,6\n",
    "+1,2,1.1.1.1,3,2.2.2.2,4,5,6\n",
    "18446744073709551616,2,1.1.1.1,3,2.2.2.2,4,5,6\n",
    "1,2,1.1.1.01,3,2.2.2.2,4,5,6\n",
    "1,2,1.1.1.256,3,2.2.2.2,4,5,6\n",
    "1,2,1.1.1.1,65536,2.2.2.2,4,5,6\n",
    "1,2,0::1,3,::2,4,5,6\n",
    "1,2,::A,3,::2,4,5,6\n",
  )
  expect parse(line) is none
}

test "whatever is read after a typing error is written back as it was" {
  original = each(extremes, "10,20,10.0.0.1,80,2001:db8::1,443,0,100\r\n").bytes
  for at in 0..original.size {
    for typed in ["", "0", "9", "00", ",", ".", ":", "f", "F", " ", "\r", "\n"] {
      line = concat([original[..at], typed, original[at + 1..]])
      if parse(line) is some((record, size)) { expect line_of(record) == line[..size] }
    }
  }
}
