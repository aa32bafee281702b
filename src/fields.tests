import addr { Endpoint }
import random
import time
import ./layout { Separator }
import ./lines { LineModel, Tally }
import ./range_coder { Damaged }
import ./record { Flow }
import ./sample { Traffic }
import ./small_logs { usual_columns }
import ./waiting { HashKey, WaitingCapacity }

fn new_model(layout: Layout?, capacity: WaitingCapacity = 100) -> LineModel {
  LineModel.new(HashKey.random(), layout, capacity)
}

// Returns what the lines were counted as, having checked that they decode.
fn tally_of(layout: Layout?, text: [u8], capacity: WaitingCapacity = 100) -> Tally {
  var packing = new_model(layout, capacity), unpacking = new_model(layout, capacity)
  var tally = Tally {}
  expect unpacking.decode(packing.encode(text, edit tally), text.size) == text
  tally
}

// The layout has each of the usual columns that's wanted, in an order that the seed decides.
data Choices { wanted: [Bool; 4], others: u8, separator: Separator, seed: Int }

fn Choices.layout(self) -> Layout {
  var columns: List<Column> = [:source, :source_port, :destination, :destination_port]
  for at, column in [Column.start, :end, :sent, :received] {
    if @wanted[at] { columns.push(column) }
  }

  columns.grow_by(Int(@others % 4), :other)
  var rng = random.new(@seed)
  rng.shuffle(edit columns)
  Layout.of(columns, @separator) else panic("it has what it needs")
}

// What's in a column that may hold anything.
type Value = number(u64) | small(u8) | time(u8, u16) | odd(u8) | bytes([u8; 3])

const odd_values: List<Text> = [
  "", "-", "0", "00", "007", "-1", "18446744073709551616", "\r", "1e3",
]

const time_heads: List<Text> = [
  "1800000000.", "18446744073709551615.0000", "2027-01-15T08:00:00.", "2027-02-30T00:00:",
]

fn Value.text(self) -> List<u8> {
  match self {
    :number(number) => copy "{number}".bytes
    :small(number) => copy "{number}".bytes
    :time(at, digits) =>
      concat([time_heads[Int(at) % 4], "{digits}", if at >= 192 { "Z" } else { "" }])
    :odd(at) => copy odd_values[Int(at) % odd_values.size].bytes
    :bytes(bytes) => bytes.filter(byte => byte is not '\n' | ',' | '\t' | ' ' | '|')
  }
}

fn line_of(layout: Layout, flow: Flow, values: [Value; 4], line_end: Str) -> List<u8> {
  var line = List<u8>()
  for at, column in layout.columns {
    if at > 0 { line.push(layout.separator.byte) }
    match column {
      :source => line.extend("{flow.source.address}")
      :source_port => line.extend("{flow.source.port}")
      :destination => line.extend("{flow.destination.address}")
      :destination_port => line.extend("{flow.destination.port}")
      else => line.extend(values[at % 4].text())
    }
  }

  concat([line, line_end])
}

// Only four flows are in play, so records often mirror each other.
data Step { from: Bool, to: Bool, values: [Value; 4], has_cr: Bool }

fn text_of(layout: Layout, hosts: [Endpoint; 2], steps: [Step]) -> List<u8> {
  steps.flat_map(step => {
    flow = Flow { source: hosts[Int(step.from)], destination: hosts[Int(step.to)] }
    line_of(layout, flow, step.values, if step.has_cr { "\r\n" } else { "\n" })
  })
}

test "in any layout, records come back, and pair as they do in the usual one" (
  choices: Choices,
  hosts: [Endpoint; 2],
  steps: List<Step>,
) {
  usual = Layout.named(usual_columns, "comma")
  plain = steps.map(step => Step { ..step, values: [:small(1); 4] })
  capacity = each(2, 100)
  tally = tally_of(choices.layout(), text_of(choices.layout(), hosts, steps), capacity)
  expect tally == tally_of(none, text_of(usual, hosts, plain), capacity)
  expect tally.other_lines == 0
}

test "a log comes back even if the layout that's named is wrong" (
  written: Choices,
  named: Choices,
  hosts: [Endpoint; 2],
  steps: List<Step>,
  more: List<u8>,
) {
  _ = tally_of(named.layout(), text_of(written.layout(), hosts, steps) + more)
}

test "a damaged stream never crashes the decoder" (
  choices: Choices,
  hosts: [Endpoint; 2],
  steps: List<Step>,
  position: u16,
  flipped: u8,
) {
  text = text_of(choices.layout(), hosts, steps)
  var packing = new_model(choices.layout()), unpacking = new_model(choices.layout())
  var tally = Tally {}
  var stream = packing.encode(text, edit tally)
  stream[Int(position) % stream.size] ^= flipped
  is_same = (unpacking.decode(stream, text.size) == text) catch Damaged {} { false }
  expect is_same == (flipped == 0)
}

// The size of some of the sample, with its times spelled from their milliseconds.
fn bytes_per_record(spell: fn(u64) -> Text) -> F64 {
  var traffic = Traffic.new(1), text = "", tally = Tally {}
  for _ in 0..3000 {
    Record { start, end, flow, sent, received, .. } = traffic.next()
    text.add("{spell(start)}|{spell(end)}|{flow.source.address}|{flow.source.port}|")
    text.add("{flow.destination.address}|{flow.destination.port}|{sent}|{received}\n")
  }

  layout = Layout.named(usual_columns, "bar")
  var packing = new_model(layout), unpacking = new_model(layout)
  stream = packing.encode(text, edit tally)
  expect unpacking.decode(stream, text.size) == text.bytes
  F64(stream.size) / 3000.0
}

fn as_seconds(ms: u64) -> Text { "{ms / 1000}.{Int(ms % 1000).zero_pad(3)}" }

fn as_date(ms: u64) -> Text { time.format(Moment.from_ms(Int(ms))) }

test "times take about as little room in any form" {
  limit = bytes_per_record(ms => "{ms}") + 0.1
  expect bytes_per_record(ms => as_seconds(ms)) < limit
  expect bytes_per_record(ms => as_seconds(ms) + "000000") < limit
  expect bytes_per_record(ms => as_seconds(ms).without_trailing_zeros()) < limit
  expect bytes_per_record(ms => as_date(ms)) < limit
  expect bytes_per_record(ms => as_date(ms).replace("T", " ").replace("Z", "")) < limit
}

test "mixing forms costs little more than saying which each time has" {
  var rng = random.new(1)
  mixed = bytes_per_record(ms => ["{ms}", as_seconds(ms), as_date(ms)][rng.below(3)])
  expect mixed < bytes_per_record(ms => "{ms}") + 0.55  // The choices alone take 0.4.
}

test "a few dates among milliseconds take little room, and so does the reverse" {
  var rng = random.new(1)
  share = each(0.05, 0.95)
  mixed = bytes_per_record(ms => if rng.chance(share) { as_date(ms) } else { "{ms}" })
  expect mixed < bytes_per_record(ms => "{ms}") + 0.2
}
