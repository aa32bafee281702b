import ./range_coder { Decoder, Encoder }

// Returns the size of the stream in bits, having checked that it decodes. Two partners take turns.
fn packed_bits(ports: [u16]) -> Int {
  var encoder = Encoder.new(), model = Ports.new(), history = PortHistory.new()
  for at, port in ports {
    expect model.code(edit encoder, edit history, at % 2, 123, port) == port
  }

  stream = encoder.finish()
  var decoder = Decoder.new(stream)
  (model, history) = (Ports.new(), PortHistory.new())
  for at, port in ports {
    expect model.code(edit decoder, edit history, at % 2, 123, 0) == port
  }

  decoder.finish()
  8 * stream.size
}

test "any ports come back" (ports: List<u16>) { _ = packed_bits(ports) }

test "steps at the edge of each trend come back, even past the last port" {
  from = each(u16(0), 40000, 65535)
  step = each(u16(0), 1, 15, 16, max_step, max_step + 1)
  _ = packed_bits([from, from +% step, from, from -% step])
}

test "ports that climb steadily cost next to nothing" {
  step = each(1, 2)
  expect packed_bits(List.filled_by(2000, at => u16.wrap(64000 + step * at))) < 300
}

test "a partner's fixed port doesn't disturb the climb" {
  fixed = each(u16(123), 5060)
  expect packed_bits(List.filled_by(2000, at => if at % 2 == 0 {
    fixed
  } else {
    u16(40000 + at / 2)
  })) < 300
}
