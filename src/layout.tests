const flow = "source,source_port,destination,destination_port"

fn mistakes_in(list: Str, separator: Str = "comma") -> List<Text> {
  _ = Layout.named(list, separator) catch e { return e.mistakes }
  []
}

test "columns keep their order" {
  layout = Layout.named("other,destination,source,end,destination_port,other,source_port", "bar")
  expect layout.columns
    == [:other, :destination, :source, :end, :destination_port, :other, :source_port]
  expect layout.separator.byte == '|'
  expect Layout.named(flow, "comma").separator.byte == ','
}

test "each address and port is needed, and only `other` can be repeated" {
  for name in flow.split(',') {
    rest = flow.split(',').filter(each => each != name).join(",")
    expect mistakes_in(rest) == ["--columns is missing {name}"]
  }

  all = "{flow},start,end,sent,received"
  for name in all.split(',') {
    expect mistakes_in("{all},{name}") == ["--columns repeats {name}"]
  }

  expect mistakes_in("{all},other,other").is_empty()
}

test "there are 64 columns at most" {
  expect mistakes_in(flow + ",other".repeat(60)).is_empty()
  expect mistakes_in(flow + ",other".repeat(each(61, 65, 300))) == ["--columns has over 64 names"]
}

test "every mistake is given" {
  expect mistakes_in("end,src,source_port,Destination,destination_port,end,,src", ";") == [
    "--columns has the unknown name \"src\"",
    "--columns has the unknown name \"Destination\"",
    "--columns has the unknown name \"\"",
    "--columns is missing source",
    "--columns is missing destination",
    "--columns repeats end",
    "--separator is comma, tab, space or bar, and not \";\"",
  ]
}

test "a layout is stored as a byte for each name" {
  layout = Layout.named("{flow},start,end,sent,received,other", "space")
  expect layout.bytes() == [2, 0, 1, 2, 3, 4, 5, 6, 7, 8]
  expect Layout.from_bytes(layout.bytes()) == layout
}

test "bytes are only read as a layout that's stored as those bytes" (first: u8, more: List<u8>) {
  bytes = concat([[first % 5, 3, 1], more.map(byte => byte % 10), [0, 2]])
  if Layout.from_bytes(bytes) is some(layout) { expect layout.bytes() == bytes }
  expect Layout.from_bytes(bytes[..each(0, 1, 3)]) is none
}
