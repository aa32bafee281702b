// Codes what a line of a named layout has beyond its Record, which has been coded already.
import ./counts { Counts }
import ./habits { Times }
import ./layout { Column, Layout }
import ./odds { Odds }
import ./range_coder { Coder, Damaged }
import ./record { Record }
import ./rows { Row }
import ./texts { Context, Texts, context_count }
import ./ticks { Forms, Precision, Stamp }
import ./times { Time }

// A line as it's given to the models. The decoder has only the record.
pub data Entry { record: Record, fields: List<[u8]> = [], start: Stamp? = none, end: Stamp? = none }

// Where the row has no time or no count, the record has one that's cheap to code: the time of the
// record before, or a count of 0.
pub fn Entry.of(layout: Layout, take row: Row, precision: Precision, previous: Times) -> Entry {
  start = time_in(layout, row, :start).map(time => precision.stamp(time))
  end = time_in(layout, row, :end).map(time => precision.stamp(time))
  record = Record {
    start: start?.ticks else previous.start,
    end: end?.ticks else previous.end,
    flow: row.flow,
    sent: count_in(layout, row, :sent) else 0,
    received: count_in(layout, row, :received) else 0,
    line_end: row.line_end,
  }

  Entry { record, fields: take row.fields, start, end }
}

fn time_in(layout: Layout, row: Row, column: Column) -> Time? {
  times.parse(row.fields[try layout.columns.find(column)])
}

fn count_in(layout: Layout, row: Row, column: Column) -> u64? {
  record.parse_number(row.fields[try layout.columns.find(column)])
}

const sampled_lines = 64

// Looks at lines from all over a block, since neighbors may have the very same time.
pub fn precision_of(layout: Layout, text: [u8]) -> Precision {
  var sampled = List<Time>(), at: Size = 0
  while at < text.size {
    if rows.parse(layout, text[at..]) is some(row) {
      sampled.extend([Column.start, :end].filter_map(column => time_in(layout, row, column)))
    }

    at += text.size / sampled_lines
    if at < text.size { at += text[at..].find_or_end('\n') + 1 }
  }

  Precision.of(sampled)
}

// What's known about one column. `is_text` goes by the context.
type Habits { forms: Forms, counts: Counts, is_text: List<Odds>, texts: Texts }
  claim @is_text.size == context_count

fn Habits.new() -> Habits {
  Habits {
    forms: Forms.new(),
    counts: Counts.new(),
    is_text: List.filled(context_count, Odds.new()),
    texts: Texts.new(),
  }
}

pub type Fields { pub readonly layout: Layout, habits: List<Habits> }
  claim @habits.size == @layout.columns.size

pub fn Fields.new(layout: Layout) -> Fields {
  Fields { layout, habits: List.filled(layout.columns.size, Habits.new()) }
}

// One column at a time, so that there's never a second copy of them all.
pub fn Fields.restart(edit self) {
  claim identical(self, Fields.new(old @layout))

  for edit habits in @habits { habits = Habits.new() }
}

// Adds the line that was coded to `text`.
pub simd fn Fields.code(
  edit self,
  edit coder: any Coder,
  context: Context,
  entry: Entry,
  edit text: List<u8>,
) {
  claim never panics

  Record { start, end, flow, sent, received, line_end } = entry.record
  for at, column in @layout.columns {
    if at > 0 { text.push(@layout.separator.byte) }
    field = if coder.is_encoder() { entry.fields[at] } else { "".bytes }
    edit habits = @habits[at]
    match column {
      :source => record.write_address(flow.source.address, edit text)
      :source_port => record.write_number(flow.source.port, edit text)
      :destination => record.write_address(flow.destination.address, edit text)
      :destination_port => record.write_number(flow.destination.port, edit text)
      :start => habits.code_time(edit coder, context, start, entry.start, field, edit text)
      :end => habits.code_time(edit coder, context, end, entry.end, field, edit text)
      :sent => habits.code_count(edit coder, context, sent, field, edit text)
      :received => habits.code_count(edit coder, context, received, field, edit text)
      :other => habits.code_other(edit coder, context, entry.record, field, edit text)
    }
  }

  line_end.write(edit text)
}

inline fn Habits.code_time(
  edit self,
  edit coder: any Coder,
  context: Context,
  ticks: u64,
  stamp: Stamp?,
  field: [u8],
  edit text: List<u8>,
) {
  if @forms.code(edit coder, ticks, stamp) is some(time) {
    time.write(edit text)
  } else {
    @texts.code(edit coder, context, field, edit text)
  }
}

// Only a count of 0 can stand for text.
inline fn Habits.code_count(
  edit self,
  edit coder: any Coder,
  context: Context,
  count: u64,
  field: [u8],
  edit text: List<u8>,
) {
  if count == 0 and @code_is_text(edit coder, context, field != "0".bytes) {
    @texts.code(edit coder, context, field, edit text)
  } else {
    record.write_number(count, edit text)
  }
}

inline fn Habits.code_other(
  edit self,
  edit coder: any Coder,
  context: Context,
  coded: Record,
  field: [u8],
  edit text: List<u8>,
) {
  number = record.parse_number(field)
  if @code_is_text(edit coder, context, number is none) {
    @texts.code(edit coder, context, field, edit text)
  } else {
    record.write_number(@counts.code(edit coder, context, coded, number else 0), edit text)
  }
}

inline fn Habits.code_is_text(
  edit self,
  edit coder: any Coder,
  context: Context,
  is_text: Bool,
) -> Bool {
  symbol = coder.symbol(edit @is_text[context.index()], Int(is_text))
  if symbol > 1 { fail Damaged {} }
  symbol == 1
}
