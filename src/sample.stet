// Makes up an office's traffic, for trying the packer out. Times are in milliseconds since 1970.
import addr { Addr, Endpoint }
import random { Rng }
import ./record { Flow, Record }

// The sizes and the duration are medians. `spread` is the deviation of the sizes' logarithms.
table Service | port: u16 | weight: F64 | sent: F64 | received: F64 | spread: F64 | ms: F64 {
  https       | 443       | 45.0        | 1800.0    | 14000.0       | 1.2         | 400.0
  dns         | 53        | 35.0        | 70.0      | 140.0         | 0.2         | 4.0
  http        | 80        | 6.0         | 500.0     | 5000.0        | 1.0         | 150.0
  database    | 5432      | 6.0         | 350.0     | 900.0         | 0.5         | 12.0
  time        | 123       | 4.0         | 76.0      | 76.0          | 0.0         | 2.0
  mail        | 25        | 2.0         | 9000.0    | 600.0         | 0.9         | 900.0
  ssh         | 22        | 2.0         | 4000.0    | 20000.0       | 1.5         | 30000.0
}

const service_weights = Service.all.map(service => service.weight)
const client_count = 400
const partners_per_client = 10
const servers_per_service = 60
const first_client_port = 32768
const client_ports = 28232

data Partner { service: Service, address: Addr }
data Client { address: Addr, port: Int, partners: List<Partner> }

// `replies` are those that haven't started yet, the latest first.
pub type Traffic { rng: Rng, now: u64, clients: List<Client>, replies: List<Record> }

pub fn Traffic.new(seed: Int) -> Traffic {
  var rng = random.new(seed)
  clients = List.filled_by(client_count, index => Client {
    address: :v4(u32(0x0a01_0000 + index)),
    port: rng.below(client_ports),
    partners: List.filled_by(partners_per_client, _ => any_partner(edit rng)),
  })

  Traffic { rng, now: 1_800_000_000_000, clients, replies: [] }
}

// Returns the next record, in order of their starts.
pub fn Traffic.next(edit self) -> Record {
  if @replies.last() is some(reply) and reply.start <= @now {
    @replies.truncate(@replies.size - 1)
    return reply
  }

  is_probe = @rng.chance(0.01)
  request = if is_probe { @probe() } else { @request() }
  if not is_probe and @rng.chance(0.96) {
    reply = reply_to(request, edit @rng)
    @replies.insert(@replies.partition_point(other => other.start > reply.start), reply)
  }

  @now += around(4.0, 1.0, edit @rng)
  request
}

fn Traffic.request(edit self) -> Record {
  edit client = @clients[favoring_first(client_count, edit @rng)]
  usual = client.partners[favoring_first(partners_per_client, edit @rng)]
  Partner { service, address } = if @rng.chance(0.95) { usual } else { any_partner(edit @rng) }

  // Ports climb, and skip those that went to connections which the log didn't see.
  step = if @rng.chance(0.8) { 1 } else { @rng.between(2, 9) }
  if service is not :time { client.port = (client.port + step) % client_ports }
  port = if service is :time { service.port } else { u16(first_client_port + client.port) }

  Record {
    start: @now,
    end: @now + around(service.ms, 0.8, edit @rng),
    flow: Flow {
      source: Endpoint { address: client.address, port },
      destination: Endpoint { address, port: service.port },
    },
    sent: around(service.sent, service.spread, edit @rng),
    received: around(service.received, service.spread, edit @rng),
    line_end: :lf,
  }
}

// A stranger tries a port, and gets no answer.
fn Traffic.probe(edit self) -> Record {
  flow = Flow {
    source: Endpoint { address: :v4(u32.wrap(@rng.next())), port: u16(@rng.between(1024, 65535)) },
    destination: Endpoint {
      address: @clients[@rng.below(client_count)].address,
      port: u16(@rng.between(1, 1023)),
    },
  }

  Record { start: @now, end: @now, flow, sent: 40, received: 0, line_end: :lf }
}

// The server's view of the connection. It may have missed a packet, or sent one twice.
fn reply_to(request: Record, edit rng: Rng) -> Record {
  delay = min(around(8.0, 0.8, edit rng), request.end - request.start)
  Record {
    start: request.start + delay,
    end: request.end + u64(rng.below(3)),
    flow: request.flow.mirror(),
    sent: request.received + if rng.chance(0.05) { u64(rng.between(40, 1500)) } else { 0 },
    received: if rng.chance(0.03) { request.sent / 2 } else { request.sent },
    line_end: :lf,
  }
}

fn any_partner(edit rng: Rng) -> Partner {
  service = Service.all[rng.weighted(service_weights) else panic("the weights are positive")]
  server = favoring_first(servers_per_service, edit rng)
  Partner { service, address: :v4(u32(0xc612_0001 + 256 * Int(service) + server)) }
}

fn favoring_first(count: Int, edit rng: Rng) -> Int { rng.below(1 + rng.below(count)) }

fn around(median: F64, spread: F64, edit rng: Rng) -> u64 {
  amount = median * (spread * rng.normal()).exp()
  u64(amount.to_int() else panic("a normal number is never that far out"))
}
