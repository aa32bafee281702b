// The range coder's arithmetic, in exact numbers. This is only for proofs. The encoder and the
// decoder are each proved to follow it with their 64 bits.
import ./odds { Odds, Symbol, total }

pub const min_range = u64(1) << 32

// Read as one big-endian number, the stream's first `size` bytes are at least `low`, and are below
// `low + range`.
pub spec data Interval { low: Int, range: Int, size: Int }

pub spec fn Interval.whole() -> Interval { Interval { low: 0, range: (1 << 64) - 1, size: 8 } }

pub spec fn Interval.holds(self, stream: [u8]) -> Bool {
  0 <= @size <= stream.size and @low <= big_endian(stream[..@size]) < @low + @range
}

// The stream is the lowest one that the interval holds, and has nothing after that.
pub spec fn Interval.ends(self, stream: [u8]) -> Bool {
  stream.size == @size and big_endian(stream) == @low
}

// Keeps `count` units from `start` on, and takes in four more bytes if little is left.
pub spec fn Interval.narrowed(self, unit: Int, start: Int, count: Int) -> Interval {
  (low, range) = (@low + unit * start, unit * count)
  if range >= min_range { return Interval { low, range, size: @size } }
  Interval { low: low * (1 << 32), range: range * (1 << 32), size: @size + 4 }
}

pub spec fn Interval.after_symbol(self, odds: Odds, symbol: Symbol) -> Interval {
  @narrowed(@range / total, odds.start(symbol), odds.end(symbol) - odds.start(symbol))
}

pub spec fn Interval.after_bits(self, count: Int, value: Int) -> Interval {
  require count >= 0

  @narrowed(@range / (1 << count), value, 1)
}

// If the narrowed interval holds a stream, the stream lies in the units that were kept.
pub proof fn lies_in_its_part(interval: Interval, unit: Int, start: Int, count: Int, stream: [u8]) {
  require interval.size >= 0
  claim if interval.narrowed(unit, start, count).holds(stream) {
    interval.size <= stream.size
      and unit * start
        <= big_endian(stream[..interval.size]) - interval.low
        < unit * start + unit * count
  }
}

pub proof fn symbol_stays_inside(interval: Interval, odds: Odds, symbol: Symbol, stream: [u8]) {
  require interval.size >= 0, interval.range >= 0
  claim if interval.after_symbol(odds, symbol).holds(stream) { interval.holds(stream) }

  start = odds.start(symbol)
  lies_in_its_part(interval, interval.range / total, start, odds.end(symbol) - start, stream)
}

pub proof fn bits_stay_inside(interval: Interval, count: Int, value: Int, stream: [u8]) {
  require interval.size >= 0, interval.range >= 0, 0 <= count <= 16, 0 <= value < 1 << count
  claim if interval.after_bits(count, value).holds(stream) { interval.holds(stream) }
}

pub proof fn four_more_bytes(stream: [u8], size: Int) {
  require 0 <= size, size + 4 <= stream.size
  claim big_endian(stream[..size + 4])
    == big_endian(stream[..size]) * (1 << 32) + big_endian(stream[size..size + 4])
  claim big_endian(stream[size..size + 4]) < 1 << 32
}

// Adding one turns the full bytes at the end to zeros, and raises the byte before them.
pub proof fn carried(before: [u8], after: [u8], at: Int) {
  require 0 <= at < before.size,
    before.size == after.size,
    before[..at] == after[..at],
    after[at] == before[at] + 1
  require every later in at + 1..after.size { after[later] == 0 and before[later] == 255 }
  claim big_endian(after) == big_endian(before) + 1

  if at < before.size - 1 {
    carried(before[..before.size - 1], after[..after.size - 1], at)
  }
}

pub proof fn all_full(bytes: [u8]) {
  require every byte in bytes { byte == 255 }
  claim big_endian(bytes) + 1 == pow256(bytes.size)
}
