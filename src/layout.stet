// The columns of a log's lines, as `--columns` and `--separator` name them.

pub const max_columns = 64

// Packed files have the positions of these rows, and of the separators, so neither can be
// reordered.
pub table Column   | fewest: Int | most: Int {
  source           | 1           | 1
  source_port      | 1           | 1
  destination      | 1           | 1
  destination_port | 1           | 1
  start            | 0           | 1
  end              | 0           | 1
  sent             | 0           | 1
  received         | 0           | 1
  other            | 0           | max_columns
}

pub table Separator | byte: u8 {
  comma             | ','
  tab               | '\t'
  space             | ' '
  bar               | '|'
}

pub type Layout { pub readonly columns: List<Column>, pub readonly separator: Separator }
  claim @columns.size <= max_columns
  claim every column: Column {
    if column is :source | :source_port | :destination | :destination_port { @columns.has(column) }
  }
  claim every column: Column {
    column is :other or @columns.count(each => each == column) <= 1
  }

// Says all that's wrong with the names, for whoever typed them.
pub data BadLayout { mistakes: List<Text> }

// `list` has the names of the columns, with commas between.
pub fn Layout.named(list: Str, separator_name: Str) -> Layout {
  var columns = List<Column>(), mistakes = List<Text>()
  for name in list.split(',') {
    match Column.from_name(name) {
      some(column) => columns.push(column)
      none => _ = mistakes.push_unique("--columns has the unknown name \"{name}\"")
    }
  }

  if list.count(",") >= max_columns { mistakes.push("--columns has over {max_columns} names") }
  for column in Column.all {
    uses = columns.count(each => each == column)
    if uses < column.fewest { mistakes.push("--columns is missing {column.name}") }
    if uses > column.most and column is not :other {
      mistakes.push("--columns repeats {column.name}")
    }
  }

  separator = Separator.from_name(separator_name) else {
    mistakes.push("--separator is comma, tab, space or bar, and not \"{separator_name}\"")
    fail BadLayout { mistakes }
  }

  if mistakes.is_empty() and Layout.of(columns, separator) is some(layout) { return layout }
  fail BadLayout { mistakes }
}

pub fn Layout.of(columns: [Column], separator: Separator) -> Layout? {
  claim every layout: Layout {
    if layout.columns == columns and layout.separator == separator { result == layout }
  }

  if columns.size > max_columns { return none }
  for column in Column.all {
    if not (column.fewest <= columns.count(each => each == column) <= column.most) { return none }
  }

  Layout { columns, separator }
}

// Returns the only position that a column other than `other` has.
pub fn Layout.position(self, column: Column) -> Size? {
  proved require column is not :other
  claim if result is some(at) { at < @columns.size }
  claim every at, each in @columns { (each == column) == (result == at) }

  @columns.find(column)
}

// A byte for the separator, and one for each column.
pub fn Layout.bytes(self) -> List<u8> {
  claim result.size == 1 + @columns.size and result[0] == Int(@separator)
  claim every at, column in @columns { result[1 + at] == Int(column) }

  concat([[u8(Int(@separator))], @columns.map(column => u8(Int(column)))])
}

// The layout that's stored is the one that was named.
pub proof fn reads_back(layout: Layout) { claim Layout.from_bytes(layout.bytes()) == layout }

pub fn Layout.from_bytes(bytes: [u8]) -> Layout? {
  claim never panics

  separator = try Separator.all.get(try bytes.first())
  if bytes[1..].any(byte => byte >= Column.all.size) { return none }
  Layout.of(bytes[1..].map(byte => Column.all[byte]), separator)
}
