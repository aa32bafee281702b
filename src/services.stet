// Gives each busy service, known by its destination port, a place for habits of its own. The quiet
// ones share place 0, so that a port scan can't push out what has been learned.

pub const max_places = 256

// A port earns a place by `busy_uses` requests within one period, and loses it after a period with
// none. A period is counted in requests.
const period = 16384
const busy_uses = 12

data Port { place: u8 = 0, uses: u8 = 0 }

// `free` has the places that no port has, the lowest last.
pub type Services { ports: List<Port>, free: List<u8>, requests: Size }

pub fn Services.new() -> Services {
  free = List.filled_by(max_places - 1, index => u8(max_places - 1 - index))
  Services { ports: List.filled(1 << 16, Port {}), free, requests: 0 }
}

pub fn Services.place_of(self, port: u16) -> u8 { @ports[port].place }

// Counts a request, and returns the port's place if it has only now been given one.
pub fn Services.count(edit self, port: u16) -> u8? {
  if @requests == period { @end_period() }
  @requests += 1

  edit entry = @ports[port]
  if entry.uses < busy_uses { entry.uses += 1 }
  if entry.place != 0 or entry.uses < busy_uses { return none }
  entry.place = try @free.pop()
  entry.place
}

fn Services.end_period(edit self) {
  @requests = 0
  for edit entry in @ports {
    if entry.place != 0 and entry.uses == 0 { @free.push(replace(edit entry.place, 0)) }
    entry.uses = 0
  }
}
