// Codes what a line of a named layout has beyond its Record, which has been coded already.
import ./counts { Counts }
import ./layout { Column, Layout }
import ./odds { Odds }
import ./range_coder { Coder, Damaged }
import ./record { Record, StartAndEnd }
import ./rows { Row }
import ./texts { Context, Texts, context_count }
import ./ticks { Forms, Precision, Stamp }
import ./times { Time }

// A line as it's given to the models. The decoder has only the record.
pub data RecordLine {
  record: Record,
  fields: List<[u8]> = [],
  start: Stamp? = none,
  end: Stamp? = none,
}

// Whether a field is what its column's part of the record stands for.
spec fn RecordLine.explains(self, field: [u8], column: Column) -> Bool {
  match column {
    :start => @start is none
      or (@start is some(stamp) and stamp.ticks == @record.start and field == stamp.time.text())
    :end => @end is none
      or (@end is some(stamp) and stamp.ticks == @record.end and field == stamp.time.text())
    :sent => @record.sent == 0 or field == decimal(@record.sent)
    :received => @record.received == 0 or field == decimal(@record.received)
    else => rows.spells(field, column, @record.flow)
  }
}

pub spec fn RecordLine.fits(self, layout: Layout) -> Bool {
  @fields.size == layout.columns.size and every at, field in @fields {
    field.size <= rows.max_line_size and @explains(field, layout.columns[at])
  }
}

// Where the row has no time or no count, the record has one that's cheap to code: the time of the
// record before, or a count of 0.
pub fn RecordLine.of(
  layout: Layout,
  take row: Row,
  precision: Precision,
  previous: StartAndEnd,
) -> RecordLine {
  proved require row.fits(layout)
  claim never panics
  claim result.fits(layout) and result.fields == (old row).fields
  claim result.record.flow == (old row).flow and result.record.line_end == (old row).line_end

  start = time_in(layout, row, :start).map(time => precision.stamp(time))
  end = time_in(layout, row, :end).map(time => precision.stamp(time))
  record = Record {
    start: start?.ticks else previous.start,
    end: end?.ticks else previous.end,
    flow: row.flow,
    sent: count_in(layout, row, :sent) else 0,
    received: count_in(layout, row, :received) else 0,
    line_end: row.line_end,
  }

  RecordLine { record, fields: take row.fields, start, end }
}

fn time_in(layout: Layout, row: Row, column: Column) -> Time? {
  proved require row.fits(layout) and column is not :other
  claim if result is some(time) {
    every at, each in layout.columns { each != column or row.fields[at] == time.text() }
  }

  times.parse(row.fields[try layout.position(column)])
}

fn count_in(layout: Layout, row: Row, column: Column) -> u64? {
  proved require row.fits(layout) and column is not :other
  claim if result is some(count) {
    every at, each in layout.columns { each != column or row.fields[at] == decimal(count) }
  }

  record.parse_number(row.fields[try layout.position(column)])
}

const sampled_lines = 64

// Looks at lines from all over a block, since neighbors may have the very same time.
pub fn precision_of(layout: Layout, text: [u8]) -> Precision {
  claim never panics

  var sampled = List<Time>(), at: Size = 0
  while at < text.size {
    if rows.parse(layout, text[at..]) is some(row) {
      if time_in(layout, row, :start) is some(time) { sampled.push(time) }
      if time_in(layout, row, :end) is some(time) { sampled.push(time) }
    }

    at += text.size / sampled_lines
    if at < text.size { at += text[at..].find_or_end('\n') + 1 }
  }

  Precision.of(sampled)
}

// What's known about one column. `is_text` goes by the context.
type ColumnModel { forms: Forms, counts: Counts, is_text: List<Odds>, texts: Texts }
  claim @is_text.size == context_count

fn ColumnModel.new() -> ColumnModel {
  ColumnModel {
    forms: Forms.new(),
    counts: Counts.new(),
    is_text: List.filled(context_count, Odds.new()),
    texts: Texts.new(),
  }
}

pub type Fields { pub readonly layout: Layout, models: List<ColumnModel> }
  claim @models.size == @layout.columns.size
  claim every method { @layout == old @layout }

pub fn Fields.new(layout: Layout) -> Fields {
  Fields { layout, models: List.filled(layout.columns.size, ColumnModel.new()) }
}

// One column at a time, so that there's never a second copy of them all.
pub fn Fields.restart(edit self) {
  claim identical(self, Fields.new(old @layout))

  for edit model in @models { model = ColumnModel.new() }
}

// Adds the line that was coded to `text`.
pub simd fn Fields.code(
  edit self,
  edit coder: any Coder,
  context: Context,
  line: RecordLine,
  edit text: List<u8>,
) {
  proved require not coder.is_encoder() or line.fits(@layout)
  claim never panics
  claim if succeeds { text.size > old text.size }
  claim if coder.is_encoder() {
    succeeds
      and text
        == old text
          + rows.joined(line.fields, @layout.separator.byte)
          + line.record.line_end.bytes()
  }

  Record { start, end, flow, sent, received, line_end } = line.record
  for at, column in @layout.columns {
    invariant text.size >= old text.size and @layout == old @layout
    invariant if coder.is_encoder() {
      text == old text + rows.joined(line.fields[..at], @layout.separator.byte)
    }

    if at > 0 { text.push(@layout.separator.byte) }
    field = if coder.is_encoder() { line.fields[at] } else { "".bytes }
    edit model = @models[at]
    match column {
      :source => record.write_address(flow.source.address, edit text)
      :source_port => record.write_number(flow.source.port, edit text)
      :destination => record.write_address(flow.destination.address, edit text)
      :destination_port => record.write_number(flow.destination.port, edit text)
      :start => model.code_time(edit coder, context, start, line.start, field, edit text)
      :end => model.code_time(edit coder, context, end, line.end, field, edit text)
      :sent => model.code_count(edit coder, context, sent, field, edit text)
      :received => model.code_count(edit coder, context, received, field, edit text)
      :other => model.code_other(edit coder, context, line.record, field, edit text)
    }
  }

  line_end.write(edit text)
}

inline fn ColumnModel.code_time(
  edit self,
  edit coder: any Coder,
  context: Context,
  ticks: u64,
  stamp: Stamp?,
  field: [u8],
  edit text: List<u8>,
) {
  claim text.size >= old text.size
  claim if coder.is_encoder()
      and field.size <= rows.max_line_size
      and (stamp is none
        or (stamp is some(given) and given.ticks == ticks and field == given.time.text())) {
    succeeds and text == old text + field
  }

  if @forms.code(edit coder, ticks, stamp) is some(time) {
    time.write(edit text)
  } else {
    @texts.code(edit coder, context, field, edit text)
  }
}

// Only a count of 0 can stand for text.
inline fn ColumnModel.code_count(
  edit self,
  edit coder: any Coder,
  context: Context,
  count: u64,
  field: [u8],
  edit text: List<u8>,
) {
  claim text.size >= old text.size
  claim if coder.is_encoder()
      and field.size <= rows.max_line_size
      and (count == 0 or field == decimal(count)) {
    succeeds and text == old text + field
  }

  if count == 0 and @code_is_text(edit coder, context, field != "0".bytes) {
    @texts.code(edit coder, context, field, edit text)
  } else {
    record.write_number(count, edit text)
  }
}

inline fn ColumnModel.code_other(
  edit self,
  edit coder: any Coder,
  context: Context,
  coded: Record,
  field: [u8],
  edit text: List<u8>,
) {
  claim text.size >= old text.size
  claim if coder.is_encoder() and field.size <= rows.max_line_size {
    succeeds and text == old text + field
  }

  number = record.parse_number(field)
  if @code_is_text(edit coder, context, number is none) {
    @texts.code(edit coder, context, field, edit text)
  } else {
    record.write_number(@counts.code(edit coder, context, coded, number else 0), edit text)
  }
}

inline fn ColumnModel.code_is_text(
  edit self,
  edit coder: any Coder,
  context: Context,
  is_text: Bool,
) -> Bool {
  symbol = coder.symbol(edit @is_text[context.index()], Int(is_text))
  if symbol > 1 { fail Damaged {} }
  symbol == 1
}
