// Codes a column that may hold any bytes, such as a protocol's name or a connection's ID.
import crc
import ./favorites { Usual }
import ./numbers { Labels }
import ./odds { Odds }
import ./range_coder { Coder, Damaged }
import ./rows { max_line_size }
import ./services { max_services }

// The record that a field is in. `service` is the id that `Services` has given its service.
pub data Context { service: u8, is_reply: Bool }

pub const context_count = 2 * max_services

pub inline fn Context.index(self) -> Size { 2 * Int(@service) + Int(@is_reply) }

// Each column has a window of its own, so one that's always new can't push out another's values.
const window_size = 1 << 15
const slot_count = 1 << 12

// The bytes of a value from this one on share their odds.
const last_position = 47

// A value in the window. Once that's full, new values go over the oldest, and a span of those is
// then only a poor guess. Both ends still agree on what it means.
data Span { from: u16 = 0, to: u16 = 0 } where from <= to <= window_size

// Which earlier value a field repeats, if any.
type Reuse =
  | usual     // the last value for this service, in this direction
  | previous  // the last value of all
  | seen      // one that's still in the slot for its hash
  | spelled

// What the column has held in one context.
data History { reuses: Odds = Odds.new(), last: Span = Span {} }

// `bytes` go by their position in the value, which suits IDs and anything else with a fixed shape.
pub type Texts {
  window: List<u8>,
  next: Size,
  histories: List<History>,
  previous: Span,
  seen: List<Span>,
  slots: Labels,
  sizes: Usual,
  bytes: List<Labels>,
}
  claim @window.size == window_size and @next <= window_size and @histories.size == context_count
  claim @seen.size == slot_count and @slots.digits == 3
  claim @bytes.size == last_position + 1 and every labels in @bytes { labels.digits == 2 }

pub fn Texts.new() -> Texts {
  Texts {
    window: List.filled(window_size, u8(0)),
    next: 0,
    histories: List.filled(context_count, History {}),
    previous: Span {},
    seen: List.filled(slot_count, Span {}),
    slots: Labels.new(3),
    sizes: Usual.new(),
    bytes: List.filled(last_position + 1, Labels.new(2)),
  }
}

// Adds the field that was coded to `text`.
pub simd fn Texts.code(
  edit self,
  edit coder: any Coder,
  context: Context,
  field: [u8],
  edit text: List<u8>,
) {
  claim never panics
  claim text.size >= old text.size
  claim if coder.is_encoder() and field.size <= max_line_size {
    succeeds and text == old text + field
  }

  at = context.index()
  usual = @histories[at].last
  planned = if coder.is_encoder() { @reuse_of(field, usual) } else { :spelled }
  symbol = coder.symbol(edit @histories[at].reuses, Int(planned))
  span = match Reuse.all.get(symbol) else fail Damaged {} {
    :usual => usual
    :previous => @previous
    :seen => @seen[@slots.code(edit coder, slot_of(field))]
    :spelled => @spell(edit coder, field)
  }

  text.extend(@value_at(span))
  @histories[at].last = span
  @previous = span
}

inline fn Texts.reuse_of(self, field: [u8], usual: Span) -> Reuse {
  if @value_at(usual) == field { return :usual }
  if @value_at(@previous) == field { return :previous }
  if @value_at(@seen[slot_of(field)]) == field { :seen } else { :spelled }
}

inline fn Texts.value_at(self, span: Span) -> [u8] { @window[span.from..span.to] }

fn slot_of(value: [u8]) -> u16 {
  claim result < slot_count

  u16(crc.crc32c(0, value) % slot_count)
}

simd fn Texts.spell(edit self, edit coder: any Coder, field: [u8]) -> Span {
  claim never panics
  claim if coder.is_encoder() and field.size <= max_line_size {
    succeeds and @value_at(result) == field
  }

  size = @sizes.code(edit coder, u64(field.size))
  if size > max_line_size { fail Damaged {} }

  from = if @next + Int(size) <= window_size { @next } else { 0 }
  for at in 0..Int(size) {
    byte = if coder.is_encoder() { field[at] } else { 0 }
    @window[from + at] = u8(@bytes[min(at, last_position)].code(edit coder, byte))
  }

  @next = from + Int(size)
  span = Span { from: u16(from), to: u16(@next) }
  @seen[slot_of(@value_at(span))] = span
  span
}
