import random
import ./range_coder { Decoder, Encoder }

// Returns the size of the stream, having checked that it decodes.
fn packed_size(cases: [([u64; 2], u64)]) -> Size {
  var encoder = Encoder.new(), model = BestGuess.new<2>()
  for (guesses, value) in cases { expect model.code(edit encoder, guesses, value) == value }

  stream = encoder.finish()
  var decoder = Decoder.new(stream)
  model = BestGuess.new<2>()
  for (guesses, value) in cases { expect model.code(edit decoder, guesses, 0) == value }
  decoder.finish()
  stream.size
}

test "a value comes back, whatever was guessed" (cases: List<([u64; 2], u64)>) {
  _ = packed_size(cases)
}

test "guesses can be as wrong as possible, again and again" {
  _ = packed_size(List.filled(1000, ([u64(0), 1], u64(1) << 63)))
}

test "the closer guess is followed" {
  good = each(0, 1)
  var rng = random.new(1)
  cases = List.filled_by(1000, _ => {
    guesses = [rng.next(), rng.next()]
    (guesses, guesses[good] +% u64(rng.below(4)) -% 1)
  })

  expect packed_size(cases) < 300  // Two bits each would be 250.
}
