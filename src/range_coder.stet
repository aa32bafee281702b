// A range coder with 64 bits of state, which moves 32 bits at a time.
//
// The encoder and the decoder share one interface, so each model is written once and the two
// directions can't drift apart. A call takes the value to encode, which the decoder ignores, and
// returns the value that the stream holds. round_trip.stet proves that one undoes the other.
import ./interval { Interval, all_full, carried, four_more_bytes, lies_in_its_part, min_range }
import ./odds { Odds, Symbol, total, total_bits }

// The stream isn't one that the encoder could have written.
pub data Damaged {}

pub type BitCount = Int where 0 <= it <= 16

pub trait Coder {
  // Lets a model skip the searches whose answers only the encoder needs.
  is_encoder(self) -> Bool

  // Codes a symbol by these odds, and teaches it to them.
  symbol(edit self, edit odds: Odds, symbol: Symbol) -> Symbol fails Damaged

  // Codes the lowest `count` bits of a value, with no attempt to predict them.
  bits(edit self, count: BitCount, value: u64) -> u64 fails Damaged
}

pub type Encoder { low: u64, range: u64, output: List<u8> }
  claim @range >= min_range

  // A carry never runs off the front of the output.
  claim big_endian(@output) * (1 << 64) + @low + @range <= pow256(@output.size) * (1 << 64)

pub spec fn Encoder.interval(self) -> Interval {
  Interval { low: big_endian(@output) * (1 << 64) + @low, range: @range, size: @output.size + 8 }
}

pub fn Encoder.new() -> Encoder {
  claim result.interval() == Interval.whole()

  Encoder { low: 0, range: u64.max_value(), output: [] }
}

pub Encoder is Coder {
  inline fn is_encoder(self) -> Bool { true }

  // Marking this `inline` copies the odds through the stack, which makes packing a fifth slower.
  fn symbol(edit self, edit odds: Odds, symbol: Symbol) -> Symbol {
    claim never panics
    claim succeeds and result == symbol and odds == (old odds).learned(symbol)
    claim @interval() == (old self).interval().after_symbol(old odds, symbol)

    (start, end) = (odds.start(symbol), odds.end(symbol))
    odds.learn(symbol)
    @narrow(@range >> total_bits, u64(start), u64(end - start))
    symbol
  }

  inline fn bits(edit self, count: BitCount, value: u64) -> u64 {
    claim never panics
    claim succeeds and result == value % (1 << count)
    claim @interval() == (old self).interval().after_bits(count, value % (1 << count))

    lowest = value & ((u64(1) << count) - 1)
    @narrow(@range >> count, lowest, 1)
    lowest
  }
}

inline fn Encoder.narrow(edit self, unit: u64, start: u64, size: u64) {
  proved require unit >= 1 << 16 and size >= 1 and unit * start + unit * size <= @range
  claim never panics
  claim @interval() == (old self).interval().narrowed(unit, start, size)

  offset = unit * start
  @low +%= offset
  if @low < offset { carry(edit @output) }

  @range = unit * size
  if @range < min_range {
    proof big_endian_join(@output, big_endian_bytes(@low >> 32, 4))
    @output.put_be32(u32(@low >> 32))
    @low = @low <<% 32
    @range <<= 32
  }
}

// Adds one to the number that has been written so far.
fn carry(edit output: [u8]) {
  proved require big_endian(output) + 1 < pow256(output.size)
  claim never panics
  claim big_endian(output) == big_endian(old output) + 1

  for at in reverse 0..output.size {
    // The bytes that the carry has passed were all full.
    invariant every later in at..output.size { output[later] == 0 and (old output)[later] == 255 }

    // The rest are untouched.
    invariant output[..at] == (old output)[..at]

    output[at] +%= 1
    if output[at] != 0 {
      proof carried(old output, output, at)
      return
    }
  }

  proof all_full(old output)
  panic("the range never grows past where it began")
}

pub fn Encoder.finish(take self) -> List<u8> {
  claim @interval().ends(result)

  proof big_endian_join(@output, big_endian_bytes(@low, 8))
  @output.put_be64(@low)
  take @output
}

// `offset` is how far the stream's number lies above the encoder's `low`.
pub type Decoder { offset: u64, range: u64, pub readonly input: [u8], at: Size }
  claim @range >= min_range and @at <= @input.size

pub spec fn Decoder.interval(self) -> Interval {
  Interval { low: big_endian(@input[..@at]) - @offset, range: @range, size: @at }
}

pub fn Decoder.new(input: [u8]) -> Decoder {
  claim succeeds == (input.size >= 8)
  claim if succeeds {
    result.input == input and result.interval() == Interval.whole()
  }

  Decoder { offset: input.be64(0) else fail Damaged {}, range: u64.max_value(), input, at: 8 }
}

pub Decoder is Coder {
  inline fn is_encoder(self) -> Bool { false }

  inline fn symbol(edit self, edit odds: Odds, _symbol: Symbol) -> Symbol fails Damaged {
    claim never panics
    claim @input == old @input
    claim every written: Symbol {
      if (old self).interval().after_symbol(old odds, written).holds(@input) {
        succeeds and result == written
      }
    }

    claim if succeeds {
      odds == (old odds).learned(result)
        and @interval() == (old self).interval().after_symbol(old odds, result)
    }

    // The offset lies in the shares of the symbol that was written, and so in no other's.
    prove every written: Symbol {
      if @interval().after_symbol(odds, written).holds(@input) {
        odds.start(written) <= @offset / (@range / total) < odds.end(written)
      }
    } by {
      start = odds.start(written)

      // The stream lies in the part of the interval that the encoder kept for that symbol.
      lies_in_its_part(@interval(), @range / total, start, odds.end(written) - start, @input)
    }

    unit = @range >> total_bits
    share = @offset / unit
    if share >= u64(1) << total_bits { fail Damaged {} }

    symbol = odds.owner(u16(share))
    (start, end) = (odds.start(symbol), odds.end(symbol))
    odds.learn(symbol)
    @narrow(unit, u64(start), u64(end - start))
    symbol
  }

  inline fn bits(edit self, count: BitCount, _value: u64) -> u64 fails Damaged {
    claim never panics
    claim @input == old @input
    claim every written in 0..1 << count {
      if (old self).interval().after_bits(count, written).holds(@input) {
        succeeds and result == written
      }
    }

    claim if succeeds {
      result < 1 << count and @interval() == (old self).interval().after_bits(count, result)
    }

    prove every written in 0..1 << count {
      if @interval().after_bits(count, written).holds(@input) {
        @offset / (@range >> count) == written
      }
    } by {
      lies_in_its_part(@interval(), @range >> count, written, 1, @input)
    }

    unit = @range >> count
    value = @offset / unit
    if value >> count != 0 { fail Damaged {} }

    @narrow(unit, value, 1)
    value
  }
}

inline fn Decoder.narrow(edit self, unit: u64, start: u64, size: u64) {
  proved require unit >= 1 << 16 and size >= 1 and unit * start + unit * size <= @range
  proved require unit * start <= @offset < unit * start + unit * size
  spec narrowed = (old self).interval().narrowed(unit, start, size)
  claim never panics
  claim @input == old @input
  claim succeeds == (narrowed.size <= @input.size)
  claim if succeeds { @interval() == narrowed }

  var offset = @offset - unit * start, range = unit * size
  if range < min_range {
    offset = (offset << 32) | u64(@input.be32(@at) else fail Damaged {})
    proof four_more_bytes(@input, @at)
    @at += 4
    range <<= 32
  }

  (@offset, @range) = (offset, range)
}

// Fails unless the stream ends here, exactly as the encoder would have ended it.
pub fn Decoder.finish(self) {
  claim succeeds == @interval().ends(@input)

  if @offset != 0 or @at != @input.size { fail Damaged {} }
}
