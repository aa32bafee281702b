// The forms that a time can have in a named layout:
//
//   1800000000532   1800000000.532   2027-01-15 08:00:00   2027-01-15T08:00:00.532Z
//
// As with a record, text is only read as a time if writing that time gives the same bytes.
import time { Date }
import ./record

pub const max_decimals = 9
pub type Decimals = Int where 0 <= it <= max_decimals

const date_size = "2027-01-15 08:00:00".size
const day_seconds = 24 * 60 * 60
const last_second = 253_402_300_799  // That of the year 9999.

pub type Style = number | date(has_t: Bool, has_z: Bool)

// For a date, `whole` counts the seconds since 1970. `fraction` is the digits after the point.
pub type Time {
  pub readonly style: Style,
  pub readonly whole: u64,
  pub readonly decimals: Decimals,
  pub readonly fraction: u64,
}
  claim @fraction < ten_to(@decimals) and (@style is :number or @whole <= last_second)

// The one way to spell a time.
pub spec fn Time.text(self) -> [u8] {
  fraction = if @decimals == 0 { "".bytes } else { "." + digits_of(@fraction, @decimals) }
  match @style {
    :number => decimal(@whole) + fraction
    :date(has_t, has_z) => date_text(@whole, if has_t { 'T' } else { ' ' })
      + fraction
      + if has_z { "Z" } else { "" }
  }
}

spec fn date_text(seconds: Int, middle: u8) -> [u8] {
  require 0 <= seconds <= last_second

  day_text(Date.from_day_number(seconds / day_seconds))
    + [middle]
    + clock_text(seconds % day_seconds)
}

spec fn day_text(date: Date) -> [u8] {
  digits_of(date.year, 4) + "-" + digits_of(date.month, 2) + "-" + digits_of(date.day, 2)
}

spec fn clock_text(seconds: Int) -> [u8] {
  digits_of(seconds / 3600, 2)
    + ":"
    + digits_of(seconds / 60 % 60, 2)
    + ":"
    + digits_of(seconds % 60, 2)
}

// The last `count` digits, with any leading zeros.
spec fn digits_of(number: Int, count: Int) -> [u8] {
  claim result.size == max(count, 0)

  if count <= 0 {
    []
  } else {
    digits_of(number / 10, count - 1) + [u8('0' + number.floor_mod(10))]
  }
}

proof fn digits_read_back(text: [u8]) {
  require every c in text { digit_of(c) < 10 }
  claim digits_of(value_of_digits(text, 10), text.size) == text

  if text.size > 0 { digits_read_back(text[..text.size - 1]) }
}

pub table ten_to(power: Decimals) -> u64 {
  0 => 1
  1 => 10
  2 => 100
  3 => 1000
  4 => 10_000
  5 => 100_000
  6 => 1_000_000
  7 => 10_000_000
  8 => 100_000_000
  9 => 1_000_000_000
}

pub fn Time.of(style: Style, whole: u64, decimals: Decimals, fraction: u64) -> Time? {
  if fraction >= ten_to(decimals) or (style is not :number and whole > last_second) { return none }
  Time { style, whole, decimals, fraction }
}

pub fn parse(text: [u8]) -> Time? {
  claim never panics
  claim if result is some(moment) { text == moment.text() }

  has_z = text.last() == 'Z'
  (before, after) = text[..text.size - Int(has_z)].cut('.')
  digits = after else "".bytes
  decimals = try Decimals.of(digits.size)
  fraction = if after is none { 0 } else { try read_digits(digits) }
  if parse_date(before) is some(seconds) {
    return Time.of(:date(before[10] == 'T', has_z), seconds, decimals, u64(fraction))
  }

  if has_z { return none }
  Time.of(:number, try record.parse_number(before), decimals, u64(fraction))
}

// Returns the seconds since 1970. A leap second or February 30 has no count of its own.
fn parse_date(text: [u8]) -> u64? {
  claim if result is some(seconds) {
    seconds <= last_second
      and text.size == date_size
      and text[10] is ' ' | 'T'
      and text == date_text(seconds, text[10])
  }

  if text.size != date_size or text[10] is not ' ' | 'T' { return none }
  date = try parse_day(text[..10])
  u64.of(date.day_number() * day_seconds + try parse_clock(text[11..]))
}

inline fn parse_day(text: [u8]) -> Date? {
  proved require text.size == 10
  claim if result is some(date) { text == day_text(date) }

  if text[4] != '-' or text[7] != '-' { return none }
  Date.of(try read_digits(text[..4]), try read_digits(text[5..7]), try read_digits(text[8..]))
}

// Returns the seconds since midnight.
inline fn parse_clock(text: [u8]) -> Int? {
  proved require text.size == 8
  claim if result is some(seconds) { 0 <= seconds < day_seconds and text == clock_text(seconds) }

  hour = try read_digits(text[..2])
  minute = try read_digits(text[3..5])
  second = try read_digits(text[6..])
  if text[2] != ':' or text[5] != ':' or hour >= 24 or minute >= 60 or second >= 60 { return none }
  hour * 3600 + minute * 60 + second
}

inline fn read_digits(text: [u8]) -> Int? {
  claim if result is some(number) {
    number >= 0 and text.size > 0 and text == digits_of(number, text.size)
  }

  number = try text.parse_digits(10)
  proof digits_read_back(text)
  number
}

pub fn Time.write(self, edit text: List<u8>) {
  claim never panics
  claim text == old text + @text()

  match @style {
    :number => record.write_number(@whole, edit text)
    :date(has_t, _) => {
      write_day(Date.from_day_number(Int(@whole) / day_seconds), edit text)
      text.push(if has_t { 'T' } else { ' ' })
      write_clock(Int(@whole) % day_seconds, edit text)
    }
  }

  if @decimals > 0 {
    text.push('.')
    write_digits(Int(@fraction), @decimals, edit text)
  }

  if @style is :date(_, true) { text.push('Z') }
}

inline fn write_day(date: Date, edit text: List<u8>) {
  claim text == old text + day_text(date)

  write_digits(date.year, 4, edit text)
  text.push('-')
  write_digits(date.month, 2, edit text)
  text.push('-')
  write_digits(date.day, 2, edit text)
}

inline fn write_clock(seconds: Size, edit text: List<u8>) {
  claim text == old text + clock_text(seconds)

  write_digits(seconds / 3600, 2, edit text)
  text.push(':')
  write_digits(seconds / 60 % 60, 2, edit text)
  text.push(':')
  write_digits(seconds % 60, 2, edit text)
}

inline fn write_digits(number: Size, count: Decimals, edit text: List<u8>) {
  claim text == old text + digits_of(number, count)

  var digits = [u8(0); max_decimals], left = number
  for at in reverse 0..count {
    invariant digits_of(left, at) + digits[at..count] == digits_of(number, count)

    digits[at] = u8('0' + left % 10)
    left /= 10
  }

  text.extend(digits[..count])
}
