import codec
import random
import ./range_coder { Decoder, Encoder }

// Returns the size of the stream, having checked that it decodes.
fn packed_size(cases: [(Context, List<u8>)]) -> Size {
  var encoder = Encoder.new(), model = Texts.new(), coded = List<u8>()
  for (context, field) in cases { model.code(edit encoder, context, field, edit coded) }
  expect coded == cases.flat_map(((_, field)) => field)

  stream = encoder.finish()
  var decoder = Decoder.new(stream)
  model = Texts.new()
  for (context, field) in cases {
    var decoded = List<u8>()
    model.code(edit decoder, context, [], edit decoded)
    expect decoded == field
  }

  decoder.finish()
  stream.size
}

// `field_for` is given one of eight services, which come in no order.
fn bytes_per_field(field_for: fn(u8) -> Text) -> F64 {
  var rng = random.new(1)
  cases = List.filled_by(4000, _ => {
    service = u8(rng.below(8))
    (Context { service, is_reply: rng.chance(0.5) }, field_for(service).into_bytes())
  })

  F64(packed_size(cases)) / F64(cases.size)
}

// A longer line isn't a record, so it has no fields.
type Field = List<u8> where it.size <= max_line_size

test "any fields come back, new or repeated" (drawn: List<(Context, Field)>) {
  cases = drawn.map(((context, field)) => (context, copy field[..]))
  _ = packed_size(cases + cases.reversed())
}

test "the longest fields come back, as the window fills again and again" {
  var rng = random.new(1)
  values = List.filled_by(12, at => rng.bytes(max_line_size - at % 3))
  _ = packed_size(List.filled_by(60, _ => {
    (Context { service: u8(rng.below(3)), is_reply: false }, values[rng.below(12)])
  }))
}

test "a field that follows from its service costs next to nothing" {
  expect bytes_per_field(service => "service {service}") < 0.06
}

test "a field with a few values costs little more than the choice" {
  var rng = random.new(2)
  expect bytes_per_field(_ => ["ACCEPT", "REJECT", "", "NO ROUTE"][rng.below(4)]) < 0.5
}

test "a random ID costs little more than its random bits" {
  var rng = random.new(2)
  expect bytes_per_field(_ => "id-{codec.hex(rng.bytes(4))}-{codec.hex(rng.bytes(4))}") < 8.3
}

test "a size that no field has is refused" {
  var encoder = Encoder.new(), model = Texts.new(), text = List<u8>()
  context = Context { service: 0, is_reply: false }
  too_long = List.filled(max_line_size + 1, u8(0))
  expect model.code(edit encoder, context, too_long, edit text) fails Damaged {}

  stream = encoder.finish()
  var decoder = Decoder.new(stream)
  model = Texts.new()
  expect model.code(edit decoder, context, [], edit text) fails Damaged {}
}
