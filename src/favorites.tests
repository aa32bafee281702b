import random
import ./range_coder { Decoder, Encoder }

// Returns the size of the stream, having checked that it decodes.
fn packed_size(amounts: [u64]) -> Size {
  var encoder = Encoder.new(), model = Usual.new()
  for amount in amounts { expect model.code(edit encoder, amount) == amount }

  stream = encoder.finish()
  var decoder = Decoder.new(stream)
  model = Usual.new()
  for amount in amounts { expect model.code(edit decoder, 0) == amount }
  decoder.finish()
  stream.size
}

test "amounts come back, new or repeated" (amounts: List<u64>) {
  _ = packed_size(amounts + amounts)
}

test "four large amounts that keep coming up cost about two bits each" {
  var rng = random.new(1)
  amounts = List.filled_by(4, _ => rng.next())
  expect packed_size(List.filled_by(1000, _ => amounts[rng.below(4)])) < 320
}

test "values that come up once don't push out one that's in use" {
  var encoder = Encoder.new(), favorites = Favorites.new(u64(0))
  place = favorites.admit(7)
  for rare in 100..200 {
    if rare % 10 == 0 { expect favorites.code(edit encoder, 7) == place }
    _ = favorites.admit(u64(rare))
  }
}

test "there's room for a new value even if every place is in use" {
  var encoder = Encoder.new(), favorites = Favorites.new(u64(0))
  for value in 1..=place_count { _ = favorites.admit(u64(value)) }
  for value in 1..=place_count { expect favorites.code(edit encoder, u64(value)) is not none }
  expect favorites.at(favorites.admit(99)) == 99
}
