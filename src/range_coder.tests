import random

type Step = symbol(Symbol) | bits(BitCount, u64)

fn encode(steps: [Step]) -> List<u8> {
  var encoder = Encoder.new(), odds = Odds.new()
  for step in steps {
    match step {
      :symbol(symbol) => _ = encoder.symbol(edit odds, symbol)
      :bits(count, value) => _ = encoder.bits(count, value)
    }
  }

  encoder.finish()
}

fn decodes_to(stream: [u8], steps: [Step]) -> Bool {
  var decoder = Decoder.new(stream), odds = Odds.new()
  for step in steps {
    is_same = match step {
      :symbol(symbol) => decoder.symbol(edit odds, 0) == symbol
      :bits(count, value) => decoder.bits(count, 0) == value % (u64(1) << count)
    }

    if not is_same { return false }
  }

  decoder.finish()
  true
}

fn random_steps(count: Size) -> List<Step> {
  var rng = random.new(1)
  List.filled_by(count, _ => {
    if rng.chance(0.8) {
      :symbol(rng.below(1 + rng.below(16)))
    } else {
      :bits(rng.below(17), rng.next())
    }
  })
}

test "decoding undoes encoding" (steps: List<Step>) { expect decodes_to(encode(steps), steps) }

test "a long stream decodes" {
  steps = random_steps(20_000)
  expect decodes_to(encode(steps), steps)
}

test "a carry runs through bytes that are full" {
  var output: List<u8> = [1, 2, 255, 255, 255, 255, 255]
  carry(edit output)
  expect output == [1, 3, 0, 0, 0, 0, 0]
}

test "a stream that keeps to either edge of the range decodes" {
  steps = List.filled(500, each(Step.bits(16, 0xffff), Step.bits(16, 0), Step.symbol(15)))
  expect decodes_to(encode(steps), steps)
}

test "a likely symbol costs far less than a bit" {
  expect encode(List.filled(8000, Step.symbol(3))).size < 32
}

test "no other stream decodes to the same values" {
  steps = random_steps(40)
  stream = encode(steps)
  for at in 0..stream.size {
    var changed = copy stream
    changed[at] ^= 1
    expect not (decodes_to(changed, steps) catch _ { false })
    expect decodes_to(stream[..at], steps) fails Damaged {}
  }

  expect decodes_to(stream + [0], steps) fails Damaged {}
}
