import random
import system { FakeDisk }
import ./record { Record }
import ./rows
import ./sample { Traffic }

with Fs, Disk, FileInfo, FileControl = FakeDisk.new()

// -- Packing and unpacking in memory --

fn reader_of(bytes: [u8]) -> io.Reader {
  Fs.files["in"] = copy bytes
  io.reader("in")
}

fn log_of(text: [u8]) -> LogReader {
  Fs.files["log"] = copy text
  LogReader.of(io.open("log"))
}

fn packed(text: [u8], block_size: Size = max_block_size, layout: Layout? = none) -> List<u8> {
  var input = log_of(text), output = List<u8>()
  _ = pack(edit input, layout, piece => output.extend(piece), block_size)
  output
}

fn unpacked(file: [u8]) -> List<u8> {
  var input = reader_of(file), output = List<u8>()
  unpack(edit input, piece => output.extend(piece))
  output
}

// What unpacking writes, and why it stops if it's refused.
fn outcome(file: [u8]) -> (List<u8>, Problem?) {
  var input = reader_of(file), output = List<u8>()
  unpack(edit input, piece => output.extend(piece)) catch Problem(problem) {
    return (output, problem)
  }

  (output, none)
}

fn tally_of(text: [u8], block_size: Size, layout: Layout? = none) -> Tally {
  var input = log_of(text)
  pack(edit input, layout, _ => {}, block_size).lines
}

// -- Inputs --

fn sample_text(records: Size) -> List<u8> {
  var traffic = Traffic.new(1), text = List<u8>()
  for _ in 0..records { traffic.next().write(edit text) }
  text
}

// A `reply` mirrors the latest record.
type Piece = record(Record) | reply | bytes(List<u8>)
type SmallBlock = Int where 64 <= it <= 600

fn text_of(pieces: [Piece]) -> List<u8> {
  var text = List<u8>(), latest = Traffic.new(1).next()
  for piece in pieces {
    match piece {
      :record(record) => {
        latest = record
        record.write(edit text)
      }
      :reply => Record { ..latest, flow: latest.flow.mirror() }.write(edit text)
      :bytes(bytes) => text.extend(bytes)
    }
  }

  text
}

// Each log begins with some of the same records, which a part must learn again for itself.
type Log { shared_records: Int, pieces: List<Piece> } where 0 <= shared_records <= 8
type Logs = List<Log> where 1 <= it.size <= 5

// The sample fits this layout. Its `other` columns are numbers, and its times have changed places.
fn named_layout() -> Layout {
  Layout.named("end,start,source,source_port,destination,destination_port,other,other", "comma")
}

fn wrong_layout() -> Layout {
  Layout.named("source,source_port,destination,destination_port", "tab")
}

// Version 1 of the program made this file, so never make it again to get a test to pass. Its log
// has each kind of line, with both line ends. The third of its four blocks is stored as it is, and
// the line after that mirrors a request from before it.
const version_1_log: [u8] = embed "../test/version1/mixed.log"
const version_1_file: [u8] = embed "../test/version1/mixed.fp"

// Which bit is flipped goes by the position, so that neighbors try different ones.
fn with_bit_flipped(bytes: [u8], at: Size) -> List<u8> {
  var changed = copy bytes
  changed[at] ^= u8(1) << (at % 8)
  changed
}

// -- Coming back exactly --

test "text comes back wherever the blocks end" {
  text = concat(["a heading\n", sample_text(30), "x".repeat(300), "\nno line end"])
  expect unpacked(packed(text, each(40, 64, 200, 1000, text.size, text.size + 1))) == text
}

test "any mix of records and other bytes comes back" (pieces: List<Piece>, block_size: SmallBlock) {
  text = text_of(pieces)
  expect unpacked(packed(text, block_size)) == text
}

test "a block ends after its last whole line" {
  expect first_block("a\nb\ncd\n", 5) == "a\nb\n".bytes
  expect first_block("abcdefg\n", 5) == "abcde".bytes
}

test "noise is stored as it is, and the records around it come back" {
  var rng = random.new(1)
  noise = rng.bytes(2000)
  expect packed(noise).size == 7 + 12 + 2000 + 12

  text = sample_text(40) + noise + sample_text(40)
  expect unpacked(packed(text, 500)) == text
}

test "a named layout still holds after a stored block" {
  var rng = random.new(1)
  text = concat([sample_text(40), rng.bytes(2000), "\n", sample_text(40)])
  expect unpacked(packed(text, 500, named_layout())) == text
  expect tally_of(text, 500, named_layout()).records == 80
}

// -- The format --

test "an empty input is the signature and an empty block" {
  expect packed([]) == concat(["FLOWPK", [1], [0; 12]])
  expect unpacked(packed([])).is_empty()
}

test "a named layout is stored after the signature, and is in the checksum" {
  stored: [u8] = [5, 1, 0, 1, 2, 3]
  expect packed([], layout: wrong_layout())
    == concat(["FLOWPK", [2], stored, [0; 8], crc.crc32c(0, stored).le_bytes()])
}

test "a file that version 1 packed still unpacks" {
  expect unpacked(version_1_file) == version_1_log
}

test "the same log still packs to the same bytes" {
  expect packed(version_1_log, 425) == version_1_file
}

// -- Damage --

test "a file that's cut short anywhere is refused" {
  file = packed(sample_text(6), 250)
  for size in 0..6 { expect unpacked(file[..size]) fails Problem.not_packed }
  for size in 6..file.size { expect unpacked(file[..size]) fails Problem.cut_short }
}

test "a change to any byte is refused, and nothing wrong is written first" {
  text = sample_text(6)
  file = packed(text, 250)
  for at in 0..file.size {
    (output, problem) = outcome(with_bit_flipped(file, at))
    expect problem is not none and text.starts_with(output)
  }
}

test "a size that's too large is refused before its block is read" {
  (text_size, body_size) = each((max_block_size + 1, max_block_size + 1), (0xffff_ffff, 8), (5, 6))
  file = concat(["FLOWPK", [1], u32(text_size).le_bytes(), u32(body_size).le_bytes(), [0; 4]])
  expect unpacked(file) fails Problem.damaged
}

test "blocks can't be dropped, swapped or added" {
  file = packed("a\nb\n", 2)
  (a, b, end) = (file[7..21], file[21..35], file[35..])
  expect unpacked(concat([signature, a, b, end])) == "a\nb\n".bytes
  expect unpacked(concat([signature, b, end])) fails Problem.damaged
  expect unpacked(concat([signature, a, end])) fails Problem.damaged
  expect unpacked(concat([signature, b, a, end])) fails Problem.damaged
  expect unpacked(file + end) fails Problem.trailing_bytes
  expect unpacked(concat(["FLOWPK", [3], a, b, end])) fails Problem.unknown_version
}

test "damage to a block, coded or stored, gives just the blocks before it" {
  var start = 7, text_before = 0
  while start < version_1_file.size {
    end = start + header_size + Int(version_1_file.load_le32(start + 4))
    for at in start..end {
      (output, problem) = outcome(with_bit_flipped(version_1_file, at))
      expect problem is not none and output == version_1_log[..text_before]
    }

    text_before += Int(version_1_file.load_le32(start))
    start = end
  }

  expect text_before == version_1_log.size
}

// An empty log, or a stored block, would unpack the same in any layout.
test "any change to a stored layout is refused, before anything is written" {
  file = packed(each(sample_text(3), copy "a note".bytes, []), layout: named_layout())
  for at in magic.size..opening_of(named_layout()).size {
    for byte in [u8(0), 1, 2, 3, 4, 5, 6, 7, 8, 9, 10, 65, 66, 255] {
      var changed = copy file
      changed[at] = byte
      (output, problem) = outcome(changed)
      expect changed == file or (output.is_empty() and problem is not none)
    }
  }
}

test "a file with a layout is refused if it's cut or changed anywhere" {
  text = sample_text(4)
  file = packed(text, 150, named_layout())
  for at in magic.size..file.size {
    expect unpacked(file[..at]) fails Problem.cut_short

    (output, problem) = outcome(with_bit_flipped(file, at))
    expect problem is not none and text.starts_with(output)
  }
}

// -- Joined files --

test "any logs that were packed apart come back joined" (logs: Logs, block_size: SmallBlock) {
  texts = logs.map(log => sample_text(log.shared_records) + text_of(log.pieces))
  expect unpacked(texts.flat_map(text => packed(text, block_size))) == texts.flat_map(text => text)
}

test "files that version 1 packed unpack joined" {
  expect unpacked(version_1_file + version_1_file) == version_1_log + version_1_log
}

test "parts with different layouts, or none, come back joined" (
  logs: Logs,
  choices: [u8; 5],
  block_size: SmallBlock,
) {
  layouts: List<Layout?> = [none, named_layout(), wrong_layout()]
  var file = copy version_1_file, text = copy version_1_log
  for at, log in logs {
    part = sample_text(log.shared_records) + text_of(log.pieces)
    file += packed(part, block_size, layouts[choices[at] % 3])
    text += part
  }

  expect unpacked(file + version_1_file) == text + version_1_log
}

fn expect_same_after_a_part(rest: [u8]) {
  first = sample_text(4)
  (text, problem) = if rest.starts_with("FLOWPK") {
    outcome(rest)
  } else {
    (List<u8>(), if rest.is_empty() { none } else { some(Problem.trailing_bytes) })
  }

  expect outcome(packed(first) + rest) == (first + text, problem)
}

test "a later part that's cut or changed anywhere is refused just as a first one is" {
  file = packed(sample_text(4), 150)
  for at in 0..file.size {
    expect_same_after_a_part(with_bit_flipped(file, at))
    expect_same_after_a_part(file[..at])
  }
}

test "whatever follows a part is another part, or is refused" (bytes: List<u8>) {
  expect_same_after_a_part(concat([each("", "FLOWP", "FLOWPK"), bytes]))
}

test "a part that's cut short is refused, even with a whole one after it" {
  text = sample_text(4)
  file = packed(text, 150)
  for size in 1..file.size {
    (output, problem) = outcome(concat([file, file[..size], file]))
    expect problem is not none and output.starts_with(text) and (text + text).starts_with(output)
  }
}

// -- The check that pack makes of each block --

fn first_block_of(text: [u8]) -> List<u8> {
  file = packed(text)
  copy file[signature.size..file.size - header_size]
}

fn passes_check(block: [u8], text: [u8]) -> Bool {
  var unpacker = Unpacker.new(signature)
  unpacker.gives_back(block, text)
}

test "pack's check refuses a block, coded or stored, that's changed, cut or lengthened" {
  text = each(sample_text(4), copy "a note".bytes)
  block = first_block_of(text)
  expect passes_check(block, text)
  expect not passes_check(concat([block, [0]]), text)
  for at in 0..block.size {
    expect not passes_check(with_bit_flipped(block, at), text)
    expect not passes_check(block[..at], text)
  }
}

test "pack's check refuses a sound block of other text" (pieces: List<Piece>, byte: u8) {
  text = sample_text(4) + text_of(pieces)
  block = first_block_of(text)
  expect not passes_check(block, text[..text.size - 1])
  expect passes_check(block, concat([[byte], text[1..]])) == (byte == text[0])
}

test "pack's check follows the checksum from block to block, and into the last" {
  file = packed("a\nb\n", 2)
  (a, b, end) = (file[7..21], file[21..35], file[35..])
  expect not passes_check(b, "b\n")
  expect not passes_check(end, "")

  var unpacker = Unpacker.new(signature)
  for (block, text) in [(a, "a\n"), (b, "b\n"), (end, "")] {
    expect unpacker.gives_back(block, text)
  }
}

// -- Counting lines --

test "a stored block drops the waiting requests, and a line with no end isn't a record" {
  expect tally_of(version_1_log, 425)
    == Tally { records: 12, replies: 4, forgotten: 0, other_lines: 6 }
}

test "the pieces of a long line count as one" {
  text = "a\n" + "b".repeat(25) + "\n" + "c".repeat(each(11, 20))
  expect tally_of(text, 10) == Tally { other_lines: 3 }
}

test "the end of a line that's longer than a block isn't a record of a named layout" {
  record = sample_text(1)
  text = concat(["7".repeat(each(200, 400)), record, record])
  expect unpacked(packed(text, 200, named_layout())) == text
  expect tally_of(text, 200, named_layout()).records == 1
}

test "without a layout, the end of a long line still pairs, though it isn't a record" {
  (request, reply) = ("1,2,::1,1,::2,2,0,0\n", "1,2,::2,2,::1,1,0,0\n")
  padding = "x".repeat(200)

  // The note makes the first block shrink, since a stored one would drop the request.
  note = "x".repeat(100) + "\n"
  text = note + each(request + padding + reply, padding + request + reply)
  expect tally_of(text, 200) == Tally { records: 1, replies: 1, other_lines: 2 }
}

// Each line is some whole blocks of padding, and then a piece.
test "the counts are those of the log's own lines, wherever the blocks end" (
  pieces: List<(u8, Piece)>,
  block_size: SmallBlock,
) {
  set_time_limit(120s)
  text = pieces.flat_map(((blocks, piece)) => concat([
    "x".repeat(block_size * Int(blocks % 3)),
    text_of([piece]),
  ]))

  layout = each(none, some(named_layout()))
  var records = 0, other_lines = 0, rest = text[..]
  while not rest.is_empty() {
    size = min(rest.find_or_end('\n') + 1, rest.size)
    is_record = if layout is some(named) {
      rows.parse(named, rest) is not none
    } else {
      record.parse(rest) is not none
    }

    if is_record and size <= block_size { records += 1 } else { other_lines += 1 }

    rest = rest[size..]
  }

  tally = tally_of(text, block_size, layout)
  expect (tally.records, tally.other_lines) == (records, other_lines)
}
