import random
import ./sample { Traffic }

// Each has a key of its own, as when a file is packed and later unpacked.
fn new_model(capacity: WaitingCapacity = max_capacity) -> LineModel {
  LineModel.new(HashKey.random(), none, capacity)
}

// Returns the size of the streams, having checked that they decode.
fn packed_size(blocks: [List<u8>], capacity: WaitingCapacity = max_capacity) -> Size {
  var packing = new_model(capacity), unpacking = new_model(capacity), size = 0
  var tally = Tally {}
  for text in blocks {
    stream = packing.encode(text, edit tally)
    expect unpacking.decode(stream, text.size) == text
    size += stream.size
  }

  size
}

fn text_of(records: [Record]) -> List<u8> {
  var text = List<u8>()
  for record in records { record.write(edit text) }
  text
}

fn sample_records(count: Size) -> List<Record> {
  var traffic = Traffic.new(1)
  List.filled_by(count, _ => traffic.next())
}

fn bytes_per_record(records: [Record]) -> F64 {
  F64(packed_size([text_of(records)])) / F64(records.size)
}

test "any bytes come back, block after block" (blocks: List<List<u8>>) { _ = packed_size(blocks) }

test "any records come back, block after block" (blocks: List<List<Record>>) {
  _ = packed_size(blocks.map(records => text_of(records)))
}

test "sample traffic packs small" { expect bytes_per_record(sample_records(5000)) < 5.5 }

test "a stream of noise is refused, and doesn't crash the decoder" {
  text = text_of(sample_records(50))
  var rng = random.new(1), trained = new_model(), tally = Tally {}
  _ = trained.encode(text, edit tally)
  for _ in 0..200 {
    var model = copy trained
    expect model.decode(rng.bytes(400), 4000) fails Damaged {}
  }
}

// Only four flows are in play, so records often mirror each other.
test "requests and replies come back, however few can wait" (
  hosts: [Endpoint; 2],
  steps: List<(Bool, Bool, Record)>,
) {
  lines = steps.map(((from, to, record)) => {
    flow = Flow { source: hosts[Int(from)], destination: hosts[Int(to)] }
    text_of([Record { ..record, flow }])
  })

  _ = packed_size(lines, each(1, 2, 5))
}

test "forgetting requests costs space, and loses no record" {
  text = text_of(sample_records(1500))
  expect packed_size([text], 1) > packed_size([text], 4)
  expect packed_size([text], 4) > packed_size([text], 100)
}

test "an exact mirror costs next to nothing" {
  requests = sample_records(2000).filter(record => record.flow.destination.port == 443)
  pairs = requests.flat_map(request => [
    request,
    Record {
      ..request,
      flow: request.flow.mirror(),
      sent: request.received,
      received: request.sent,
    },
  ])

  expect packed_size([text_of(pairs)]) < packed_size([text_of(requests)]) + requests.size / 8
}

test "each service's typical sizes are learned" {
  requests = sample_records(4000).filter(record => record.flow.destination.port < 500)
  none_sent = requests.map(record => Record { ..record, sent: 0 })
  typical =
    requests.map(record => Record { ..record, sent: 1001 * u64(record.flow.destination.port) })

  // Telling the services apart a second time would take nearly two bits.
  expect bytes_per_record(typical) < bytes_per_record(none_sent) + 0.1
}

test "a forgotten request's reply counts as a request, and a reply can be in a later block" {
  var model = new_model(2), tally = Tally {}
  _ = model.encode("1,1,::1,1,::2,2,0,0\n1,1,::3,3,::4,4,0,0\n1,1,::5,5,::6,6,0,0\n", edit tally)
  _ = model.encode("2,2,::4,4,::3,3,0,0\n# a note\n2,2,::2,2,::1,1,0,0\n", edit tally)
  expect tally == Tally { records: 5, replies: 1, forgotten: 1, other_lines: 1 }
}

// Noise is mostly refused at its first symbol. Damage further in reaches every field's decoder.
test "a damaged stream never crashes the decoder, or gives the same text" (
  records: List<Record>,
  position: u16,
  flipped: u8,
) {
  text = text_of(sample_records(30) + records)
  var packing = new_model(), unpacking = new_model(), tally = Tally {}
  var stream = packing.encode(text, edit tally)
  stream[Int(position) % stream.size] ^= flipped
  is_same = (unpacking.decode(stream, text.size) == text) catch Damaged {} { false }
  expect is_same == (flipped == 0)
}
