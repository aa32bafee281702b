import addr { Addr }
import random
import ./directory { max_machines }
import ./range_coder { Decoder, Encoder }

// Returns the size of the stream in bits, having checked that it decodes.
fn packed_bits(flows: [Flow], capacity: DirectoryCapacity = max_machines) -> Int {
  var encoder = Encoder.new(), machines = Machines.new(capacity)
  for flow in flows { expect machines.code(edit encoder, flow) == flow }

  stream = encoder.finish()
  var decoder = Decoder.new(stream)
  machines = Machines.new(capacity)
  for flow in flows {
    expect machines.code(edit decoder, flow_between(0, 0, 0, 0)) == flow
  }

  decoder.finish()
  8 * stream.size
}

fn flow_between(source: Int, source_port: Int, destination: Int, port: Int) -> Flow {
  Flow {
    source: Endpoint { address: :v4(u32(source)), port: u16(source_port) },
    destination: Endpoint { address: :v4(u32(destination)), port: u16(port) },
  }
}

type Pick = Int where 0 <= it < 4

test "flows come back, even as machines take over each other's ids" (
  addresses: [Addr; 4],
  ports: [u16; 4],
  picks: List<[Pick; 4]>,
) {
  flows = picks.map(pick => Flow {
    source: Endpoint { address: addresses[pick[0]], port: ports[pick[1]] },
    destination: Endpoint { address: addresses[pick[2]], port: ports[pick[3]] },
  })

  _ = packed_bits(flows, each(1, 2, 3, max_machines))
}

test "each machine's usual partners are learned" {
  var rng = random.new(1)
  flows = List.filled_by(4000, _ => {
    source = rng.below(8)
    partner = 100 + 2 * source + rng.below(2)
    flow_between(source, 5000, partner, partner)
  })

  // The source takes three bits, and which of its two partners takes one.
  expect packed_bits(flows) < flows.size * 46 / 10
}
