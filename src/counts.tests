import random
import ./range_coder { Decoder, Encoder }
import ./sample { Traffic }

// Returns the size of the stream, having checked that it decodes.
fn packed_size(cases: [(Context, Record, u64)]) -> Size {
  var encoder = Encoder.new(), model = Counts.new()
  for (context, record, count) in cases {
    expect model.code(edit encoder, context, record, count) == count
  }

  stream = encoder.finish()
  var decoder = Decoder.new(stream)
  model = Counts.new()
  for (context, record, count) in cases {
    expect model.code(edit decoder, context, record, 0) == count
  }

  decoder.finish()
  stream.size
}

fn service_of(record: Record) -> u16 { min(record.flow.source.port, record.flow.destination.port) }

fn bytes_per_count(count_for: fn(Record) -> u64) -> F64 {
  var traffic = Traffic.new(1)
  cases = List.filled_by(4000, _ => {
    record = traffic.next()
    (Context { service: u8.wrap(service_of(record)), is_reply: false }, record, count_for(record))
  })

  F64(packed_size(cases)) / F64(cases.size)
}

test "any counts come back, whatever their records hold" (cases: List<(Context, Record, u64)>) {
  _ = packed_size(cases)
}

test "a number that's constant, or follows from the service, costs next to nothing" {
  expect bytes_per_count(_ => 123_456_789_012) < 0.02
  expect bytes_per_count(record => if service_of(record) is 53 | 123 { 17 } else { 6 }) < 0.03
}

test "a count of packets follows the bytes in either direction, whatever a packet holds" {
  packet = u64(each(512, 1400, 9000))
  expect bytes_per_count(record => 1 + record.sent / packet) < 0.25
  expect bytes_per_count(record => 1 + record.received / packet) < 0.25
}

test "a number with a few values costs little more than the choice" {
  var rng = random.new(1)
  expect bytes_per_count(_ => [u64(15169), 396_982, 714, 8075][rng.below(4)]) < 0.5
}

test "a random number costs little more than its bits" {
  var rng = random.new(1)
  expect bytes_per_count(_ => rng.next()) < 8.3
}
