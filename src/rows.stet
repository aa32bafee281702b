// Splits a line into the fields of a named layout.
import addr { Endpoint }
import ./layout { Column, Layout }
import ./record { Flow, LineEnd }

// That includes the line's end.
pub const max_line_size = 4096

// A line that's a record in some layout. It has a field for each column.
pub data Row { fields: List<[u8]>, flow: Flow, line_end: LineEnd, size: Size }

// The fields, with a separator between each two.
pub spec fn joined(fields: [[u8]], separator: u8) -> [u8] {
  last = fields.last() else return []
  if fields.size == 1 {
    last
  } else {
    joined(fields[..fields.size - 1], separator) + [separator] + last
  }
}

// Whether a field has the address or port that belongs in its column. Others may hold anything.
pub spec fn spells(field: [u8], column: Column, flow: Flow) -> Bool {
  match column {
    :source => field == addr.text_of(flow.source.address)
    :source_port => field == decimal(flow.source.port)
    :destination => field == addr.text_of(flow.destination.address)
    :destination_port => field == decimal(flow.destination.port)
    else => true
  }
}

pub spec fn Row.fits(self, layout: Layout) -> Bool {
  @fields.size == layout.columns.size and every at, field in @fields {
    field.size <= max_line_size and spells(field, layout.columns[at], @flow)
  }
}

// Reads the record on the first line of `text`.
pub fn parse(layout: Layout, text: [u8]) -> Row? {
  claim never panics
  claim if result is some(row) {
    0 < row.size <= min(text.size, max_line_size)
      and text[..row.size] == joined(row.fields, layout.separator.byte) + row.line_end.bytes()
      and row.fits(layout)
  }

  line = text[..try text.first_items(max_line_size).find('\n')]
  line_end: LineEnd = if line.last() == '\r' { :cr_lf } else { :lf }
  fields = split(line[..line.size - Int(line_end is :cr_lf)], layout.separator.byte)
  if fields.size != layout.columns.size { return none }

  flow = Flow {
    source: try parse_endpoint(layout, fields, :source, :source_port),
    destination: try parse_endpoint(layout, fields, :destination, :destination_port),
  }

  Row { fields, flow, line_end, size: line.size + 1 }
}

fn split(line: [u8], separator: u8) -> List<[u8]> {
  claim joined(result, separator) == line
  claim every field in result { field.size <= line.size }

  var fields = List<[u8]>(), from: Size = 0
  fields.reserve(16)
  for at, byte in line {
    if byte == separator {
      fields.push(line[from..at])
      from = at + 1
    }
  }

  fields.push(line[from..])
  fields
}

fn parse_endpoint(layout: Layout, fields: [[u8]], address: Column, port: Column) -> Endpoint? {
  proved require fields.size == layout.columns.size and address is not :other and port is not :other
  claim if result is some(endpoint) {
    every at, column in layout.columns {
      (column != address or fields[at] == addr.text_of(endpoint.address))
        and (column != port or fields[at] == decimal(endpoint.port))
    }
  }

  Endpoint {
    address: try record.parse_address(fields[try layout.position(address)]),
    port: try u16.of(try record.parse_number(fields[try layout.position(port)])),
  }
}
