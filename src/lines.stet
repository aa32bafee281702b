// Codes a block of text a line at a time. What it learns carries over to the next block.
import addr { Endpoint }
import ./fields { Fields, RecordLine }
import ./layout { Layout }
import ./numbers { Labels }
import ./odds { Odds }
import ./predictor { Predictor }
import ./range_coder { Coder, Damaged, Decoder, Encoder }
import ./record { Flow, LineEnd, Record }
import ./rows
import ./texts { Context }
import ./ticks { Precision }
import ./waiting { HashKey, WaitingCapacity, max_capacity }

// Each line begins with its kind. One that isn't a record is then coded a byte at a time.
type Kind = other | request(LineEnd) | reply(LineEnd)

const kinds: [Kind; 5] = [:other, :request(:lf), :request(:cr_lf), :reply(:lf), :reply(:cr_lf)]

// Writing a number asks for more room than it uses, which would double a list that just fits.
const spare_room = 256

// Each line counts once, in `records` or `other_lines`. The other two say how pairing went, and
// `forgotten` counts the requests that were pushed out of the table while they were still waiting.
pub data Tally { records: Int = 0, replies: Int = 0, forgotten: Int = 0, other_lines: Int = 0 }

// A line that has just been encoded.
data EncodedLine { size: Size, is_record: Bool }

inline fn Tally.count(edit self, line: EncodedLine) {
  if line.is_record { @records += 1 } else { @other_lines += 1 }
}

// `kind_odds` go by the kind of the line before, and `bytes` by the byte before. Only a named
// layout has `fields`.
pub type LineModel {
  kind_odds: [Odds; 16],
  previous_kind: Int,
  bytes: List<Labels>,
  predictor: Predictor,
  fields: Fields?,
}
  claim 0 <= @previous_kind < 16
  claim @bytes.size == 256 and every labels in @bytes { labels.digits == 2 }
  claim every method { @layout() == (old self).layout() }

// The requests that are waiting, oldest first.
spec fn LineModel.requests(self) -> [Record] { @predictor.waiting.listed() }

// The rule for pairing. A reply takes the oldest waiting request that it mirrors, and no other. Any
// other record waits, and pushes out the oldest request only if there's no room.
spec fn LineModel.requests_after(self, next: Record) -> [Record] {
  waiting = @requests()
  oldest = waiting.find_where(request => {
    request.flow.source == next.flow.destination and request.flow.destination == next.flow.source
  })

  if oldest is some(at) { return waiting.without(at) }
  (if waiting.size < @predictor.waiting.capacity { waiting } else { waiting[1..] }) + [next]
}

// Tests pass a small `capacity` for the table of waiting requests.
pub fn LineModel.new(
  key: HashKey,
  layout: Layout?,
  capacity: WaitingCapacity = max_capacity,
) -> LineModel {
  LineModel {
    kind_odds: [Odds.new(); 16],
    previous_kind: 0,
    bytes: List.filled(256, Labels.new(2)),
    predictor: Predictor.new(key, capacity),
    fields: layout.map(named => Fields.new(named)),
  }
}

pub spec fn LineModel.layout(self) -> Layout? { @fields?.layout }

pub fn LineModel.restart(edit self, key: HashKey) {
  claim identical(self, LineModel.new(key, (old self).layout()))

  @kind_odds = [Odds.new(); 16]
  @previous_kind = 0
  @bytes = List.filled(256, Labels.new(2))
  @predictor.restart(key, max_capacity)
  if edit @fields is some(fields) { fields.restart() }
}

// If the text begins in the middle of a line, that line has been counted, and is too long to be a
// record.
pub simd fn LineModel.encode(
  edit self,
  text: [u8],
  edit tally: Tally,
  is_mid_line: Bool = false,
) -> List<u8> {
  var encoder = Encoder.new()
  (if @fields is none {
    @encode_usual_lines(edit encoder, text, edit tally, is_mid_line)
  } else {
    @encode_named_lines(edit encoder, text, edit tally, is_mid_line)
  }) catch Damaged {} {
    panic("the encoder only codes possible values")
  }

  encoder.finish()
}

simd fn LineModel.encode_usual_lines(
  edit self,
  edit encoder: Encoder,
  text: [u8],
  edit tally: Tally,
  is_mid_line: Bool,
) {
  // The end of a long line may still be coded and paired as a record, as version 1 always has.
  var at: Size = 0
  if is_mid_line and not text.is_empty() {
    at = @encode_usual_line(edit encoder, text, edit tally).size
  }

  while at < text.size {
    line = @encode_usual_line(edit encoder, text[at..], edit tally)
    tally.count(line)
    at += line.size
  }
}

simd fn LineModel.encode_named_lines(
  edit self,
  edit encoder: Encoder,
  text: [u8],
  edit tally: Tally,
  is_mid_line: Bool,
) {
  layout = @fields?.layout else panic("only a named layout has rows")
  precision = fields.precision_of(layout, text)
  var at: Size = 0
  if is_mid_line and not text.is_empty() { at = @encode_other_line(edit encoder, text).size }

  while at < text.size {
    line = @encode_named_line(edit encoder, text[at..], precision, edit tally)
    tally.count(line)
    at += line.size
  }
}

// Encodes the first line of `text`, in the usual layout. `tally` only gets how it paired.
simd fn LineModel.encode_usual_line(
  edit self,
  edit encoder: Encoder,
  text: [u8],
  edit tally: Tally,
) -> EncodedLine {
  claim succeeds and result.size <= text.size and (result.size > 0 or text.is_empty())
  claim if record.parse(text) is some((parsed, _)) {
    succeeds
      and text[..result.size] == parsed.line()
      and @requests() == (old self).requests_after(parsed)
  } else {
    @requests() == (old self).requests()
  }

  (parsed, size) = record.parse(text) else return @encode_other_line(edit encoder, text)
  _ = @encode_record(edit encoder, parsed, edit tally)
  EncodedLine { size, is_record: true }
}

// The same, in a named layout.
simd fn LineModel.encode_named_line(
  edit self,
  edit encoder: Encoder,
  text: [u8],
  precision: Precision,
  edit tally: Tally,
) -> EncodedLine {
  require @fields is not none
  claim succeeds and result.size <= text.size and (result.size > 0 or text.is_empty())
  claim if @layout() is some(layout) and rows.parse(layout, text) is some(row) {
    parsed = RecordLine.of(layout, row, precision, old @predictor.previous).record
    succeeds
      and result.size == row.size
      and parsed.flow == row.flow
      and @requests() == (old self).requests_after(parsed)
  } else {
    @requests() == (old self).requests()
  }

  fields = @fields else panic("only a named layout has rows")
  row = rows.parse(fields.layout, text) else return @encode_other_line(edit encoder, text)
  size = row.size
  line = RecordLine.of(fields.layout, row, precision, @predictor.previous)
  is_reply = @encode_record(edit encoder, line.record, edit tally)

  var coded = List<u8>()
  coded.reserve(size + spare_room)
  @code_fields_and_write_line(edit encoder, line, is_reply, edit coded)
  prove coded == text[..size]
  if coded != text[..size] { panic("a line would have unpacked differently") }
  EncodedLine { size, is_record: true }
}

inline fn LineModel.encode_other_line(edit self, edit encoder: Encoder, text: [u8]) -> EncodedLine {
  claim succeeds and result.size <= text.size and (result.size > 0 or text.is_empty())
  claim @requests() == (old self).requests()

  _ = @code_kind(edit encoder, :other)
  size = min(text.find_or_end('\n') + 1, text.size)
  var previous: u8 = '\n'
  for byte in text[..size] { previous = @code_byte(edit encoder, previous, byte) }
  EncodedLine { size, is_record: false }
}

// Returns whether it's a reply.
simd fn LineModel.encode_record(
  edit self,
  edit encoder: Encoder,
  parsed: Record,
  edit tally: Tally,
) -> Bool {
  claim succeeds and @requests() == (old self).requests_after(parsed)

  request = @predictor.waiting.find_request(parsed.flow)
  coded = if request is some(rank) {
    tally.replies += 1
    _ = @code_kind(edit encoder, :reply(parsed.line_end))
    @predictor.code_reply(edit encoder, rank, parsed)
  } else {
    if @predictor.waiting.is_full() { tally.forgotten += 1 }
    _ = @code_kind(edit encoder, :request(parsed.line_end))
    @predictor.code_request(edit encoder, parsed)
  }

  // The predictor builds its result from the symbols, as it will when it decodes them. So that
  // no record is ever refused, this check is also proved to pass.
  prove coded == parsed
  if coded != parsed { panic("a record would have unpacked differently") }
  request is not none
}

// Adds a record's line to `text`. Only a named layout has more to code for that than the record.
inline fn LineModel.code_fields_and_write_line(
  edit self,
  edit coder: any Coder,
  line: RecordLine,
  is_reply: Bool,
  edit text: List<u8>,
) {
  proved require not coder.is_encoder() or (@layout() is some(layout) and line.fits(layout))

  edit fields = @fields else return line.record.write(edit text)
  Flow { source, destination } = line.record.flow
  service = @predictor.service_of(if is_reply { source.port } else { destination.port })
  fields.code(edit coder, Context { service, is_reply }, line, edit text)
}

pub simd fn LineModel.decode(edit self, stream: [u8], text_size: Size) -> List<u8> fails Damaged {
  claim never panics
  claim if succeeds { result.size == text_size }

  var decoder = Decoder.new(stream), text = List<u8>()
  text.reserve(text_size + spare_room)
  while text.size < text_size { @decode_line(edit decoder, edit text, text_size) }

  decoder.finish()
  if text.size != text_size { fail Damaged {} }
  text
}

simd fn LineModel.decode_line(
  edit self,
  edit decoder: Decoder,
  edit text: List<u8>,
  text_size: Size,
) {
  match @code_kind(edit decoder, :other) {
    :request(line_end) => {
      record = @predictor.code_request(edit decoder, blank(line_end))
      @code_fields_and_write_line(edit decoder, RecordLine { record }, false, edit text)
    }
    :reply(line_end) => {
      record = @predictor.code_reply(edit decoder, 0, blank(line_end))
      @code_fields_and_write_line(edit decoder, RecordLine { record }, true, edit text)
    }
    :other => {
      var previous: u8 = '\n'
      while text.size < text_size {
        previous = @code_byte(edit decoder, previous, 0)
        text.push(previous)
        if previous == '\n' { break }
      }
    }
  }
}

// What the decoder passes for the record to encode.
fn blank(line_end: LineEnd) -> Record {
  nowhere = Endpoint { address: :v4(0), port: 0 }
  flow = Flow { source: nowhere, destination: nowhere }
  Record { start: 0, end: 0, flow, sent: 0, received: 0, line_end }
}

inline fn LineModel.code_kind(edit self, edit coder: any Coder, kind: Kind) -> Kind {
  claim never panics
  claim if coder.is_encoder() { succeeds and result == kind }
  claim identical(@predictor, old @predictor)

  symbol = kinds.find(kind) else panic("every kind is listed")
  @previous_kind = coder.symbol(edit @kind_odds[@previous_kind], symbol)
  kinds.get(@previous_kind) else fail Damaged {}
}

simd fn LineModel.code_byte(edit self, edit coder: any Coder, previous: u8, byte: u8) -> u8 {
  claim never panics
  claim if coder.is_encoder() { succeeds and result == byte }
  claim @requests() == (old self).requests()

  u8(@bytes[previous].code(edit coder, byte))
}
