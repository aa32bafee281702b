import addr { Addr }
import random
import ./chains { bucket_of }

// Each record has its own start, which tells it apart from others on the same flow.
fn record_between(from: Int, to: Int, start: Int) -> Record {
  flow = Flow {
    source: Endpoint { address: :v4(u32(from / 2)), port: u16(from % 2) },
    destination: Endpoint { address: :v4(u32(to / 2)), port: u16(to % 2) },
  }

  Record { start: u64(start), end: 0, flow, sent: 0, received: 0, line_end: :lf }
}

// Returns the start of the request that each record was paired with.
fn pairings(records: [Record], capacity: WaitingCapacity, key: HashKey? = none) -> List<u64?> {
  var waiting = Waiting.new(key else HashKey.random(), capacity), paired = List<u64?>()
  for record in records {
    if waiting.find_request(record.flow) is some(rank) {
      paired.push(waiting.answer(rank).start)
    } else {
      waiting.add(record)
      paired.push(none)
    }

    expect waiting.requests.size <= capacity and waiting.queue.size <= 2 * capacity
  }

  paired
}

// The same, from the spec's words.
fn plain_pairings(records: [Record], capacity: Int) -> List<u64?> {
  var requests = List<Record>(), paired = List<u64?>()
  for record in records {
    oldest = requests.find_where(request => {
      request.flow.source == record.flow.destination
        and request.flow.destination == record.flow.source
    })

    if oldest is some(at) {
      paired.push(requests.remove(at).start)
    } else {
      if requests.size == capacity { _ = requests.remove(0) }
      requests.push(record)
      paired.push(none)
    }
  }

  paired
}

fn records_of(ends: [(Int, Int)]) -> List<Record> {
  List.filled_by(ends.size, at => record_between(ends[at].0, ends[at].1, at))
}

test "replies take the oldest request first, and each request only once" {
  records = records_of([(1, 2), (1, 2), (2, 1), (2, 1), (2, 1)])
  expect pairings(records, 8) == [none, none, 0, 1, none]
}

test "a request is only forgotten when the table is full" {
  expect pairings(records_of([(1, 2), (3, 4), (4, 3), (5, 6), (2, 1)]), 2)[4] == 0
  expect pairings(records_of([(1, 2), (3, 4), (5, 6), (2, 1)]), 2)[3] is none
}

test "a record that mirrors itself isn't its own reply" {
  expect pairings(records_of([(1, 1), (1, 1), (1, 1)]), 8) == [none, 0, none]
}

type End = Int where 0 <= it < 4
type FewSlots = Int where 1 <= it <= 6

test "pairing matches the plain version" (ends: List<(End, End)>, capacity: FewSlots) {
  records = records_of(ends.map(((from, to)) => (Int(from), Int(to))))
  expect pairings(records, capacity) == plain_pairings(records, capacity)
}

test "pairing matches the plain version when different flows share a chain" {
  key = HashKey.random()
  var flows = List<(Int, Int)>(), from = 2
  while flows.size < 4 {
    if bucket_of(key.hash_of(record_between(from, 1, 0).flow)) == 7 { flows.push((from, 1)) }
    from += 1
  }

  var rng = random.new(1)
  records = records_of(List.filled_by(3000, _ => {
    (client, server) = flows[rng.below(4)]
    if rng.chance(0.55) { (client, server) } else { (server, client) }
  }))

  capacity = each(3, 10, 100)
  expect pairings(records, capacity, key) == plain_pairings(records, capacity)
}

test "flows with the very same hash aren't mixed up" {
  key = HashKey { factors: [0; 6] }
  (first, second) =
    (Endpoint { address: :v6(0, 0), port: 0 }, Endpoint { address: :v6(1 << 32, 0), port: 1 })
  base = record_between(1, 2, 0)
  request = Record { ..base, flow: Flow { ..base.flow, source: first } }
  other = Record { ..base, start: 1, flow: Flow { ..base.flow, source: second } }
  expect key.hash_of(request.flow) == key.hash_of(other.flow)

  reply = Record { ..base, start: 2, flow: other.flow.mirror() }
  expect pairings([request, other, reply, reply], 8, key) == [none, none, 1, none]
}

// Returns the chain that a record with this flow searches, and the one that it may then wait in.
fn Waiting.chains_of(self, flow: Flow) -> (Size, Size) {
  (bucket_of(@key.hash_of(flow.mirror())), bucket_of(@key.hash_of(flow)))
}

// Counts the flows in the chain that has the most of them.
fn Waiting.longest_chain(self, flows: [Flow]) -> Int {
  var lengths = Map<Size, Int>()
  for flow in flows { lengths.increment(@chains_of(flow).1) }
  lengths.values().max() else 0
}

// Flips bits of the port or the address, which are taken as one number with the port lowest.
fn flipped(endpoint: Endpoint, byte: Int, bits: u8) -> Endpoint {
  Endpoint { address, port } = endpoint
  if byte < 2 {
    return Endpoint { address, port: port ^ (u16(bits) << (8 * byte)) }
  }

  mask = u64(bits) << (8 * ((byte - 2) % 8))
  changed: Addr = match address {
    :v4(number) => :v4(number ^ (u32(bits) << (8 * ((byte - 2) % 4))))
    :v6(high, low) => if byte < 10 { :v6(high, low ^ mask) } else { :v6(high ^ mask, low) }
  }

  Endpoint { address: changed, port }
}

// Chance alone would put seven of them together less than once in 10^12 tries.
test "flows that differ in any one byte are spread over the chains" (base: Flow) {
  waiting = Waiting.new(HashKey.random(), 8)
  for byte in 0..18 {
    flows = List.filled_by(256, bits => {
      Flow { ..base, source: flipped(base.source, byte, u8(bits)) }
    })

    expect waiting.longest_chain(flows) < 7
  }
}

test "flows that were picked to crowd one table don't crowd the next" {
  (studied, next) = (Waiting.new(HashKey.random(), 8), Waiting.new(HashKey.random(), 8))
  var one_chain = List<Flow>(), from = 2
  while one_chain.size < 12 {
    flow = record_between(from, 1, 0).flow
    if studied.chains_of(flow).1 == 7 { one_chain.push(flow) }
    from += 1
  }

  expect next.longest_chain(one_chain) < 7
}

// Otherwise each request of a flood would pass all those before it.
test "a flow only searches its own chain if it's its own mirror" (drawn: Flow, bits: u32) {
  // The same number is a different address in each family.
  alike = Flow {
    source: Endpoint { address: :v4(bits), port: 0 },
    destination: Endpoint { address: :v6(0, bits), port: 0 },
  }

  flow = each(drawn, alike)
  (searched, own) = Waiting.new(HashKey.random(), 8).chains_of(flow)
  expect (searched == own) == (flow.source == flow.destination)
}
