import random
import ./sample { Traffic }

// Returns the size of the streams, having checked that they decode.
fn packed_size(blocks: [List<u8>]) -> Size {
  var packing = LineModel.new(), unpacking = LineModel.new(), size = 0
  for text in blocks {
    stream = packing.encode(text)
    expect unpacking.decode(stream, text.size) == text
    size += stream.size
  }

  size
}

fn text_of(records: [Record]) -> List<u8> {
  var text = List<u8>()
  for record in records { record.write(edit text) }
  text
}

fn sample_records(count: Size) -> List<Record> {
  var traffic = Traffic.new(1)
  List.filled_by(count, _ => traffic.next())
}

fn bytes_per_record(records: [Record]) -> F64 {
  F64(packed_size([text_of(records)])) / F64(records.size)
}

test "any bytes come back, block after block" (blocks: List<List<u8>>) { _ = packed_size(blocks) }

test "any records come back, block after block" (blocks: List<List<Record>>) {
  _ = packed_size(blocks.map(records => text_of(records)))
}

test "sample traffic packs small" { expect bytes_per_record(sample_records(5000)) < 17.0 }

test "a stream of noise is refused, and doesn't crash the decoder" {
  text = text_of(sample_records(50))
  var rng = random.new(1), trained = LineModel.new()
  _ = trained.encode(text)
  for _ in 0..200 {
    var model = copy trained
    expect model.decode(rng.bytes(400), 4000) fails Damaged {}
  }
}
