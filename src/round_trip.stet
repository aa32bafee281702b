// Proves that the range decoder gives back whatever the encoder was given. Nothing runs this.
import ./interval { Interval, bits_stay_inside, symbol_stays_inside }
import ./odds { Odds, Symbol }
import ./range_coder { BitCount, Coder, Decoder, Encoder }

// One call of a coder. Each symbol has odds of its own, so this covers whatever a model may pass.
pub type Step = symbol(Odds, Symbol) | bits(BitCount, u16)

// The decoder is only told each step's odds or count of bits.
pub fn every_step_comes_back(steps: [Step]) -> Bool {
  claim succeeds and result

  var encoder = Encoder.new()
  for done, step in steps {
    invariant encoder.interval() == interval_after(steps[..done])

    match step {
      :symbol(given, symbol) => {
        var odds = given
        _ = encoder.symbol(edit odds, symbol)
      }
      :bits(count, value) => _ = encoder.bits(count, value)
    }
  }

  stream = encoder.finish()
  proof held_all_along(steps, stream)
  var decoder = Decoder.new(stream)
  for done, step in steps {
    invariant decoder.input == stream and decoder.interval() == interval_after(steps[..done])

    prove interval_after(steps[..done + 1]).holds(stream)
    match step {
      :symbol(given, symbol) => {
        var odds = given
        if decoder.symbol(edit odds, 0) != symbol { return false }
      }
      :bits(count, value) => if decoder.bits(count, 0) != u64(value) % (u64(1) << count) {
        return false
      }
    }
  }

  decoder.finish()
  true
}

spec fn interval_after(steps: [Step]) -> Interval {
  claim result.size >= 8 and result.range >= 1 << 32

  last = steps.last() else return Interval.whole()
  before = interval_after(steps[..steps.size - 1])
  match last {
    :symbol(odds, symbol) => before.after_symbol(odds, symbol)
    :bits(count, value) => before.after_bits(count, value % (1 << count))
  }
}

// Each step's interval lies inside the one before.
proof fn held_all_along(steps: [Step], stream: [u8]) {
  require interval_after(steps).holds(stream)
  claim every done in 0..=steps.size { interval_after(steps[..done]).holds(stream) }

  if steps.last() is some(last) {
    before = interval_after(steps[..steps.size - 1])
    if last is :symbol(odds, symbol) { symbol_stays_inside(before, odds, symbol, stream) }
    if last is :bits(count, value) {
      bits_stay_inside(before, count, value % (1 << count), stream)
    }

    held_all_along(steps[..steps.size - 1], stream)
  }
}
