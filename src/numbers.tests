import ./range_coder { Decoder, Encoder }

fn encode_amounts(amounts: [u64]) -> List<u8> {
  var encoder = Encoder.new(), model = Amounts.new()
  for amount in amounts { expect model.code(edit encoder, amount) == amount }
  encoder.finish()
}

fn expect_round_trip(amounts: [u64]) {
  stream = encode_amounts(amounts)
  var decoder = Decoder.new(stream), model = Amounts.new()
  for amount in amounts { expect model.code(edit decoder, 0) == amount }
  decoder.finish()
}

test "amounts come back" (amounts: List<u64>) { expect_round_trip(amounts) }

test "amounts of every width come back" {
  expect_round_trip(List.filled_by(64, bit => u64(1) << bit))
  expect_round_trip(List.filled_by(64, bit => u64.max_value() >> bit))
  expect_round_trip(List.filled_by(64, bit => u64(0xb5a3_96c7_1e2d_48f1) >> bit))
}

test "amounts that only differ in their last four bits cost little more than those" {
  expect encode_amounts(List.filled_by(2000, i => u64(256 + i % 16))).size < 1030
}

test "labels come back" (labels: List<u16>, digits: Digits) {
  shortened = labels.map(label => label >> (16 - 4 * digits))
  var encoder = Encoder.new(), model = Labels.new(digits)
  for label in shortened { expect model.code(edit encoder, label) == label }

  stream = encoder.finish()
  var decoder = Decoder.new(stream)
  model = Labels.new(digits)
  for label in shortened { expect model.code(edit decoder, 0) == label }
  decoder.finish()
}
