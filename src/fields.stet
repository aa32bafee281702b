// Codes what a line of a named layout has beyond its Record, which has been coded already.
import ./layout { Column, Layout }
import ./odds { Odds }
import ./range_coder { Coder, Damaged }
import ./record { Record }
import ./rows { Row }
import ./texts { Context, Texts }

// A line as it's given to the models. The decoder has only the record, and no fields.
pub data Entry { record: Record, fields: List<[u8]> = [] }

// A time or a count is 0 in the record if the layout lacks it, or if its field isn't a number.
pub fn Entry.of(layout: Layout, take row: Row) -> Entry {
  record = Record {
    start: number_in(layout, row, :start),
    end: number_in(layout, row, :end),
    flow: row.flow,
    sent: number_in(layout, row, :sent),
    received: number_in(layout, row, :received),
    line_end: row.line_end,
  }

  Entry { record, fields: take row.fields }
}

fn number_in(layout: Layout, row: Row, column: Column) -> u64 {
  at = layout.columns.find(column) else return 0
  record.parse_number(row.fields[at]) else 0
}

// What's known about one column.
type Habits { is_text: Odds, texts: Texts }

fn Habits.new() -> Habits { Habits { is_text: Odds.new(), texts: Texts.new() } }

pub type Fields { pub readonly layout: Layout, habits: List<Habits> }
  claim @habits.size == @layout.columns.size

pub fn Fields.new(layout: Layout) -> Fields {
  Fields { layout, habits: List.filled(layout.columns.size, Habits.new()) }
}

// One column at a time, so that there's never a second copy of them all.
pub fn Fields.restart(edit self) {
  claim identical(self, Fields.new(old @layout))

  for edit habits in @habits { habits = Habits.new() }
}

// Adds the line that was coded to `text`.
pub simd fn Fields.code(
  edit self,
  edit coder: any Coder,
  context: Context,
  entry: Entry,
  edit text: List<u8>,
) {
  claim never panics

  Record { start, end, flow, sent, received, line_end } = entry.record
  for at, column in @layout.columns {
    if at > 0 { text.push(@layout.separator.byte) }
    field = if coder.is_encoder() { entry.fields[at] } else { "".bytes }
    edit habits = @habits[at]
    match column {
      :source => record.write_address(flow.source.address, edit text)
      :source_port => record.write_number(flow.source.port, edit text)
      :destination => record.write_address(flow.destination.address, edit text)
      :destination_port => record.write_number(flow.destination.port, edit text)
      :start => habits.code_count(edit coder, context, start, field, edit text)
      :end => habits.code_count(edit coder, context, end, field, edit text)
      :sent => habits.code_count(edit coder, context, sent, field, edit text)
      :received => habits.code_count(edit coder, context, received, field, edit text)
      :other => habits.texts.code(edit coder, context, field, edit text)
    }
  }

  line_end.write(edit text)
}

// Only a count of 0 can stand for text.
inline fn Habits.code_count(
  edit self,
  edit coder: any Coder,
  context: Context,
  count: u64,
  field: [u8],
  edit text: List<u8>,
) {
  if count == 0 and @code_is_text(edit coder, field != "0".bytes) {
    @texts.code(edit coder, context, field, edit text)
  } else {
    record.write_number(count, edit text)
  }
}

inline fn Habits.code_is_text(edit self, edit coder: any Coder, is_text: Bool) -> Bool {
  symbol = coder.symbol(edit @is_text, Int(is_text))
  if symbol > 1 { fail Damaged {} }
  symbol == 1
}
