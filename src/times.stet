// The forms that a time can have in a named layout:
//
//   1800000000532   1800000000.532   2027-01-15 08:00:00   2027-01-15T08:00:00.532Z
//
// As with a record, text is only read as a time if writing that time gives the same bytes.
import time { Date }
import ./record

pub const max_decimals = 9
pub type Decimals = Int where 0 <= it <= max_decimals

const date_size = "2027-01-15 08:00:00".size
const day_seconds = 24 * 60 * 60
const last_second = 253_402_300_799  // That of the year 9999.

pub type Style = number | date(has_t: Bool, has_z: Bool)

// For a date, `whole` counts the seconds since 1970. `fraction` is the digits after the point.
pub type Time {
  pub readonly style: Style,
  pub readonly whole: u64,
  pub readonly decimals: Decimals,
  pub readonly fraction: u64,
}
  claim @fraction < ten_to(@decimals) and (@style is :number or @whole <= last_second)

pub table ten_to(power: Decimals) -> u64 {
  0 => 1
  1 => 10
  2 => 100
  3 => 1000
  4 => 10_000
  5 => 100_000
  6 => 1_000_000
  7 => 10_000_000
  8 => 100_000_000
  9 => 1_000_000_000
}

pub fn Time.of(style: Style, whole: u64, decimals: Decimals, fraction: u64) -> Time? {
  if fraction >= ten_to(decimals) or (style is not :number and whole > last_second) { return none }
  Time { style, whole, decimals, fraction }
}

pub fn parse(text: [u8]) -> Time? {
  claim never panics

  has_z = text.last() == 'Z'
  (before, after) = text[..text.size - Int(has_z)].cut('.')
  digits = after else "".bytes
  decimals = try Decimals.of(digits.size)
  fraction = if after is none { 0 } else { try read_digits(digits) }
  if parse_date(before) is some(seconds) {
    return Time.of(:date(before[10] == 'T', has_z), seconds, decimals, u64(fraction))
  }

  if has_z { return none }
  Time.of(:number, try record.parse_number(before), decimals, u64(fraction))
}

// Returns the seconds since 1970. A leap second or February 30 has no count of its own.
fn parse_date(text: [u8]) -> u64? {
  if text.size != date_size or text[4] != '-' or text[7] != '-' { return none }
  if text[10] is not ' ' | 'T' or text[13] != ':' or text[16] != ':' { return none }

  date = try Date.of(
    try read_digits(text[..4]),
    try read_digits(text[5..7]),
    try read_digits(text[8..10]),
  )
  hour = try read_digits(text[11..13])
  minute = try read_digits(text[14..16])
  second = try read_digits(text[17..])
  if hour >= 24 or minute >= 60 or second >= 60 { return none }
  u64.of(date.day_number() * day_seconds + hour * 3600 + minute * 60 + second)
}

inline fn read_digits(text: [u8]) -> Int? { text.parse_digits(10) }

pub fn Time.write(self, edit text: List<u8>) {
  match @style {
    :number => record.write_number(@whole, edit text)
    :date(has_t, _) => write_date(Int(@whole), if has_t { 'T' } else { ' ' }, edit text)
  }

  if @decimals > 0 {
    text.push('.')
    write_digits(Int(@fraction), @decimals, edit text)
  }

  if @style is :date(_, true) { text.push('Z') }
}

fn write_date(seconds: Int, middle: u8, edit text: List<u8>) {
  require 0 <= seconds <= last_second

  date = Date.from_day_number(seconds / day_seconds)
  write_digits(date.year, 4, edit text)
  text.push('-')
  write_digits(date.month, 2, edit text)
  text.push('-')
  write_digits(date.day, 2, edit text)
  text.push(middle)
  write_digits(seconds % day_seconds / 3600, 2, edit text)
  text.push(':')
  write_digits(seconds % 3600 / 60, 2, edit text)
  text.push(':')
  write_digits(seconds % 60, 2, edit text)
}

// Writes the last `count` digits, with any leading zeros.
inline fn write_digits(number: Int, count: Decimals, edit text: List<u8>) {
  require number >= 0

  from = text.size
  text.grow_by(count, '0')
  var left = number
  for at in reverse 0..count {
    text[from + at] = u8('0' + left % 10)
    left /= 10
  }
}
