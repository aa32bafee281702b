// Gives each busy service, known by its destination port, an id, and with it habits of its own. The
// quiet ones share id 0, so that a port scan can't push out what has been learned.

pub const max_services = 256

// A port earns an id by `busy_uses` requests within one period, and loses it after a period with
// none. A period is counted in requests.
const period = 16384
const busy_uses = 12

data Port { id: u8 = 0, uses: u8 = 0 }

// `free` has the ids that no port has, the lowest last. The ids below `opened` have been used.
pub type Services {
  ports: List<Port>,
  free: List<u8>,
  requests: Size,
  pub readonly opened: ProofOnly<Int>,
}
  claim @ports.size == 1 << 16 and @requests <= period and 1 <= @opened <= max_services
  claim every port in @ports { port.id < @opened }

  // The ids that have never been used come out last, and in order.
  claim @free.size >= max_services - @opened
  claim every at, id in @free {
    if at < max_services - @opened { id == max_services - 1 - at } else { 0 < id < @opened }
  }

  // No id is lost, and `free` can't grow beyond them.
  claim @free.size + @ports.count(port => port.id != 0) == max_services - 1

pub fn Services.new() -> Services {
  claim result.opened == 1

  free = List.filled_by(max_services - 1, index => u8(max_services - 1 - index))
  Services { ports: List.filled(1 << 16, Port {}), free, requests: 0, opened: proof_only(1) }
}

pub fn Services.id_of(self, port: u16) -> u8 { @ports[port].id }

// Counts a request, and returns the port's id if it has only now been given one.
pub fn Services.count(edit self, port: u16) -> u8? {
  claim never panics
  claim if result is some(id) { id <= old @opened }
  claim @opened == old @opened + Int(result is some(id) and id == old @opened)

  if @requests == period { @end_period() }
  @requests += 1

  edit entry = @ports[port]
  if entry.uses < busy_uses { entry.uses += 1 }
  if entry.id != 0 or entry.uses < busy_uses { return none }
  id = try @free.pop()
  entry.id = id
  @opened = proof_only(max(@opened, id + 1))
  id
}

fn Services.end_period(edit self) {
  claim never panics
  claim @requests == 0 and @opened == old @opened

  @requests = 0
  for edit entry in @ports {
    if entry.id != 0 and entry.uses == 0 { @free.push(replace(edit entry.id, 0)) }
    entry.uses = 0
  }
}
