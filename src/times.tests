fn text_of(moment: Time) -> List<u8> {
  var text = List<u8>()
  moment.write(edit text)
  text
}

test "each form is read for what it says" {
  expect parse("1800000000532") == Time.of(:number, 1_800_000_000_532, 0, 0)
  expect parse("1800000000.050") == Time.of(:number, 1_800_000_000, 3, 50)
  expect parse("2027-01-15 08:00:00") == Time.of(:date(false, false), 1_800_000_000, 0, 0)
  expect parse("2027-01-15T08:00:01.5Z") == Time.of(:date(true, true), 1_800_000_001, 1, 5)
}

const extremes: List<Text> = [
  "0",
  "0.000000000",
  "1.50",
  "18446744073709551615.999999999",
  "1970-01-01 00:00:00Z",
  "2000-02-29T12:34:56",
  "2028-02-29 23:59:59.999999999",
  "9999-12-31T23:59:59.999999999Z",
]

test "the first and last times of each form come back" {
  for text in extremes { expect text_of(try parse(text)) == text.bytes }
}

test "text that wouldn't be written the same way isn't a time" {
  text = each(
    "",
    "01",
    "1.",
    ".5",
    "1.+5",
    "1.2.3",
    "1Z",
    "0.0000000001",
    "18446744073709551616",
    "1969-12-31 23:59:59",
    "2016-12-31 23:59:60",
    "2027-02-30 00:00:00",
    "2100-02-29 00:00:00",
    "2027-01-15 24:00:00",
    "2027-01-15 08:60:00",
    "2027-01-15t08:00:00",
    "2027-01-15T08:00:00.Z",
    "2027-01-15T09:00:00+01:00",
  )
  expect parse(text) is none
}

test "any time reads back" (style: Style, number: u64, decimals: Decimals, fraction: u64) {
  whole = if style is :number { number } else { number % (last_second + 1) }
  moment = try Time.of(style, whole, decimals, fraction % ten_to(decimals))
  expect parse(text_of(moment)) == moment
}

test "a date is written as the library writes it" (number: u64) {
  seconds = number % (last_second + 1)
  expect text_of(try Time.of(:date(true, true), seconds, 3, 0))
    == time.format(Moment.from_seconds(Int(seconds))).bytes
}

test "whatever is read after a typing error is written back as it was" {
  for original in extremes {
    for at in 0..original.size {
      for typed in ["", "0", "3", "6", "9", "00", ".", ":", "-", "+", " ", "T", "Z"] {
        text = concat([original.bytes[..at], typed, original.bytes[at + 1..]])
        if parse(text) is some(moment) { expect text_of(moment) == text }
      }
    }
  }
}
