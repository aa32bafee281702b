// The packed file. It's an opening, and then blocks, of which the last is empty:
//
//   4 bytes   the size of the block's text, at most 1 MiB
//   4 bytes   the size of its body, which is never more than that
//   4 bytes   the CRC-32C of all the text so far, so a block can't go missing or change places
//   the body  the range-coded text, or if the two sizes are equal, the text itself
//
// The opening is a signature, which ends with the version. Version 1 is for the usual layout.
// Version 2 is for a named one, and goes on with that layout's size, in one byte, and then its
// bytes. The checksum covers those too, as if they came before the text.
//
// Numbers are little-endian. The model carries over from block to block, but starts afresh after
// one that's stored as it is, since the decoder learns nothing from that.
//
// Packed files may be joined end to end. Each is then a part, which owes nothing to those before.
import crc
import io
import ./layout { Layout }
import ./lines { LineModel, Tally }
import ./log_reader { LogReader }
import ./waiting { HashKey }

const magic = "FLOWPK"
const signature = concat([magic, [1]])
const layout_signature = concat([magic, [2]])
const header_size = 12
const max_block_size = 1 << 20

pub table Problem  | message: LogLine {
  not_packed       | "this isn't a packed file"
  unknown_version  | "this file was packed by another version"
  cut_short        | "the packed file is cut short"
  damaged          | "the packed file is damaged"
  trailing_bytes   | "there's more data after the end of the packed file"
  would_not_unpack | "the output would not unpack, which is a bug in flowpack: keep the log"
}

pub data Stats { lines: Tally = Tally {}, text_bytes: Int = 0, packed_bytes: Int = 0 }

// Only passes a block to `add` once it has unpacked to its text. Tests pass a small `block_size`.
pub fn pack(
  edit input: LogReader,
  layout: Layout?,
  add: fn([u8]) fails io.Error,
  block_size: Size = max_block_size,
) -> Stats {
  require 1 <= block_size <= max_block_size

  opening = opening_of(layout)
  var unpacker = Unpacker.new(opening) catch _ { fail Problem.would_not_unpack }
  add(opening)
  key = HashKey.random()
  var model = LineModel.new(key, layout), checksum = first_checksum(opening)
  var is_mid_line = false
  var stats = Stats { packed_bytes: opening.size }
  loop {
    input.fill(block_size)
    text = first_block(input.buffered(), block_size)
    checksum = crc.crc32c(checksum, text)
    block = pack_block(edit model, key, text, is_mid_line, checksum, edit stats.lines)
    if not unpacker.gives_back(block, text) { fail Problem.would_not_unpack }
    add(block)
    stats.text_bytes += text.size
    stats.packed_bytes += block.size
    if text.is_empty() { return stats }
    is_mid_line = text.last() != '\n'
    input.skip(text.size)
  }
}

fn opening_of(layout: Layout?) -> List<u8> {
  stored = layout?.bytes() else return signature
  concat([layout_signature, [u8(stored.size)], stored])
}

fn layout_in(opening: [u8]) -> Layout? {
  if opening == signature { return none }
  rest = opening.strip_prefix(layout_signature) else fail Problem.unknown_version
  if not (rest.first() is some(size) and size == rest.size - 1) { fail Problem.damaged }
  some(Layout.from_bytes(rest[1..]) else fail Problem.damaged)
}

fn first_checksum(opening: [u8]) -> u32 { crc.crc32c(0, opening[signature.size..]) }

// Ends a full block after a line, so that no record is split.
fn first_block(text: [u8], block_size: Size) -> [u8] {
  require block_size >= 1
  claim text.starts_with(result) and result.size <= block_size

  // An empty block ends the file, so one that came early would lose the rest.
  claim result.is_empty() == text.is_empty()

  if text.size < block_size { return text }
  text[..(text[..block_size].find_last('\n') else block_size - 1) + 1]
}

fn pack_block(
  edit model: LineModel,
  key: HashKey,
  text: [u8],
  is_mid_line: Bool,
  checksum: u32,
  edit tally: Tally,
) -> List<u8> {
  require text.size <= max_block_size

  // Text that can't be predicted only grows by its header.
  claim result.size <= header_size + text.size

  // The header is true, and a block that will be read as stored has the text itself.
  claim result.le32(0) == text.size and result.le32(4) == result.size - header_size
  claim result.le32(8) == checksum
  claim if result.size == header_size + text.size {
    result[header_size..] == text and identical(model, LineModel.new(key, (old model).layout()))
  }

  var body = model.encode(text, edit tally, is_mid_line)
  if body.size >= text.size {
    body = copy text
    model.restart(key)
  }

  var block = List<u8>()
  block.put_le32(u32(text.size))
  block.put_le32(u32(body.size))
  block.put_le32(checksum)
  block.extend(body)
  block
}

// Only passes a block's text to `add` once its checksum has matched.
pub fn unpack(edit input: io.Reader, add: fn([u8]) fails io.Error) {
  if not is_at_part(edit input) { fail Problem.not_packed }

  while is_at_part(edit input) { unpack_part(edit input, add) }

  if input.fill(1) > 0 { fail Problem.trailing_bytes }
}

fn is_at_part(edit input: io.Reader) -> Bool {
  _ = input.fill(magic.size)
  input.buffered().starts_with(magic)
}

fn unpack_part(edit input: io.Reader, add: fn([u8]) fails io.Error) {
  var unpacker = Unpacker.new(read_opening(edit input))
  loop {
    header = read(edit input, header_size)
    text = unpacker.unpack_block(header, read(edit input, body_size_of(header)))
    if text.is_empty() { return }
    add(text)
  }
}

fn read_opening(edit input: io.Reader) -> List<u8> {
  first = read(edit input, signature.size)
  if first != layout_signature { return first }
  size = read(edit input, 1)
  concat([first, size, read(edit input, size[0])])
}

fn body_size_of(header: [u8]) -> Size {
  require header.size == header_size

  (text_size, body_size) = (header.load_le32(0), header.load_le32(4))
  if text_size > max_block_size or body_size > text_size { fail Problem.damaged }
  body_size
}

// Unpacks the blocks of one part, in order.
type Unpacker { key: HashKey, model: LineModel, checksum: u32 }

fn Unpacker.new(opening: [u8]) -> Unpacker {
  key = HashKey.random()
  Unpacker { key, model: LineModel.new(key, layout_in(opening)), checksum: first_checksum(opening) }
}

fn Unpacker.unpack_block(edit self, header: [u8], take body: List<u8>) -> List<u8> {
  require header.size == header_size

  text = unpack_body(edit @model, @key, body, header.load_le32(0))
  @checksum = crc.crc32c(@checksum, text)
  if @checksum != header.load_le32(8) { fail Problem.damaged }
  text
}

// Whether `unpack` would read just these bytes as its next block, and get exactly this text.
fn Unpacker.gives_back(edit self, block: [u8], text: [u8]) -> Bool {
  // However wrong the block is, packing gets to say so.
  claim never panics
  claim terminates

  if block.size < header_size { return false }
  (header, body) = (block[..header_size], block[header_size..])
  (body_size_of(header) == body.size and @unpack_block(header, body) == text) catch _ { false }
}

fn unpack_body(
  edit model: LineModel,
  key: HashKey,
  take body: List<u8>,
  text_size: Size,
) -> List<u8> {
  claim never panics
  claim terminates
  claim if succeeds { result.size == text_size }

  // Both ends start afresh after a stored block.
  claim if body.size == text_size {
    succeeds and result == body and identical(model, LineModel.new(key, (old model).layout()))
  }

  if body.size == text_size {
    model.restart(key)
    return body
  }

  model.decode(body, text_size) catch _ { fail Problem.damaged }
}

fn read(edit input: io.Reader, size: Size) -> List<u8> {
  if input.fill(size) < size { fail Problem.cut_short }
  bytes = copy input.buffered()[..size]
  input.skip(size)
  bytes
}
