fn expect_round_trip(blocks: [List<u8>]) {
  var packing = LineModel.new(), unpacking = LineModel.new()
  for text in blocks {
    expect unpacking.decode(packing.encode(text), text.size) == text
  }
}

test "any bytes come back, block after block" (blocks: List<List<u8>>) { expect_round_trip(blocks) }
