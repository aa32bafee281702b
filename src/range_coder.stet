// A range coder with 64 bits of state, which moves 32 bits at a time.
//
// The encoder and the decoder share one interface, so each model is written once and the two
// directions can't drift apart. A call takes the value to encode, which the decoder ignores, and
// returns the value that the stream holds.
import ./odds { Odds, Symbol, total_bits }

// The stream isn't one that the encoder could have written.
pub data Damaged {}

pub type BitCount = Int where 0 <= it <= 16

pub trait Coder {
  // Lets a model skip the searches whose answers only the encoder needs.
  is_encoder(self) -> Bool

  // Codes a symbol by these odds, and teaches it to them.
  symbol(edit self, edit odds: Odds, symbol: Symbol) -> Symbol fails Damaged

  // Codes the lowest `count` bits of a value, with no attempt to predict them.
  bits(edit self, count: BitCount, value: u64) -> u64 fails Damaged
}

const min_range = u64(1) << 32

pub type Encoder { low: u64, range: u64, output: List<u8> }

pub fn Encoder.new() -> Encoder { Encoder { low: 0, range: u64.max_value(), output: [] } }

pub Encoder is Coder {
  inline fn is_encoder(self) -> Bool { true }

  // Marking this `inline` copies the odds through the stack, which makes packing a fifth slower.
  fn symbol(edit self, edit odds: Odds, symbol: Symbol) -> Symbol {
    (start, end) = (odds.start(symbol), odds.end(symbol))
    odds.learn(symbol)
    @narrow(@range >> total_bits, u64(start), u64(end - start))
    symbol
  }

  inline fn bits(edit self, count: BitCount, value: u64) -> u64 {
    lowest = value & ((u64(1) << count) - 1)
    @narrow(@range >> count, lowest, 1)
    lowest
  }
}

inline fn Encoder.narrow(edit self, unit: u64, start: u64, size: u64) {
  offset = unit * start
  @low +%= offset
  if @low < offset { carry(edit @output) }

  @range = unit * size
  if @range < min_range {
    @output.put_be32(u32(@low >> 32))
    @low = @low <<% 32
    @range <<= 32
  }
}

// Adds one to the number that has been written so far.
fn carry(edit output: [u8]) {
  for at in reverse 0..output.size {
    output[at] +%= 1
    if output[at] != 0 { return }
  }

  panic("the range never grows past where it began")
}

pub fn Encoder.finish(take self) -> List<u8> {
  @output.put_be64(@low)
  take @output
}

// `offset` is how far the stream's number lies above the encoder's `low`.
pub type Decoder { offset: u64, range: u64, input: [u8], at: Size }

pub fn Decoder.new(input: [u8]) -> Decoder {
  Decoder { offset: input.be64(0) else fail Damaged {}, range: u64.max_value(), input, at: 8 }
}

pub Decoder is Coder {
  inline fn is_encoder(self) -> Bool { false }

  inline fn symbol(edit self, edit odds: Odds, _symbol: Symbol) -> Symbol fails Damaged {
    unit = @range >> total_bits
    share = @offset / unit
    if share >= u64(1) << total_bits { fail Damaged {} }

    symbol = odds.owner(u16(share))
    (start, end) = (odds.start(symbol), odds.end(symbol))
    odds.learn(symbol)
    @narrow(unit, u64(start), u64(end - start))
    symbol
  }

  inline fn bits(edit self, count: BitCount, _value: u64) -> u64 fails Damaged {
    unit = @range >> count
    value = @offset / unit
    if value >> count != 0 { fail Damaged {} }

    @narrow(unit, value, 1)
    value
  }
}

inline fn Decoder.narrow(edit self, unit: u64, start: u64, size: u64) {
  @offset -= unit * start
  @range = unit * size
  if @range < min_range {
    @offset = (@offset << 32) | u64(@input.be32(@at) else fail Damaged {})
    @at += 4
    @range <<= 32
  }
}

// Fails unless the stream ends here, exactly as the encoder would have ended it.
pub fn Decoder.finish(self) {
  if @offset != 0 or @at != @input.size { fail Damaged {} }
}
