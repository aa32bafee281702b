import ./record { Record }
import ./small_logs { usual_columns }

fn spaced() -> Layout {
  Layout.named("other,destination,source,source_port,destination_port,sent", "space")
}

test "each field is read from its place" {
  row = try parse(spaced(), "a,b ::5 10.0.0.3 4 6 007\r\nmore")
  expect row.fields.map(field => field.utf8_lossy()) == ["a,b", "::5", "10.0.0.3", "4", "6", "007"]
  expect row.size == 26 and row.line_end is :cr_lf
  expect row.flow == Flow {
    source: Endpoint { address: :v4(0x0a00_0003), port: 4 },
    destination: Endpoint { address: :v6(0, 5), port: 6 },
  }
}

test "the remaining columns may hold anything or nothing" (first: List<u8>, last: List<u8>) {
  line = concat([first, " ::1 ::2 3 4 ", last, "\r\n"])
  is_split = (first + last).any(byte => byte is ' ' | '\n')
  expect (parse(spaced(), line)?.size == line.size) == (line.size <= 4096 and not is_split)
}

test "a line needs its end, its columns, and the usual spelling of addresses and ports" {
  expect parse(spaced(), " ::1 ::2 3 4 \n") is not none
  line = each(
    "",
    "\n",
    "a ::1 ::2 3 4 5",
    "a ::1 ::2 3 4 5\r",
    "a ::1 ::2 3 4\n",
    "a ::1 ::2 3 4 5 \n",
    "\"a b\" ::1 ::2 3 4 5\n",
    "a ::1 ::2 03 4 5\n",
    "a ::1 ::2 3 65536 5\n",
    "a ::1 ::2 3 4x 5\n",
    "a ::1 ::2 - 4 5\n",
    "a 0::1 ::2 3 4 5\n",
    "a ::1 ::2x 3 4 5\n",
    "a ::1 1.1.1.01 3 4 5\n",
    "a ::1 1.1.1.1. 3 4 5\n",
    "a  ::2 3 4 5\n",
  )
  expect parse(spaced(), line) is none
}

test "a record has at most 4,096 bytes, with its line end" {
  rest = " ::1 ::2 3 4 5" + each("\n", "\r\n")
  expect parse(spaced(), "x".repeat(4096 - rest.size) + rest)?.size == 4096
  expect parse(spaced(), "x".repeat(4097 - rest.size) + rest) is none
}

test "a record of the usual layout is one when that's named" (usual: Record) {
  layout = Layout.named(usual_columns, "comma")
  var line = List<u8>()
  usual.write(edit line)
  row = try parse(layout, line)
  expect (row.flow, row.line_end, row.size) == (usual.flow, usual.line_end, line.size)
}
