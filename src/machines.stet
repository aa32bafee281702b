// Codes a request's addresses and ports, by the habits of the machine that sent it.
import addr { Endpoint }
import ./directory { Directory, DirectoryCapacity, Named, Role }
import ./favorites { Favorites, Place }
import ./numbers { Labels }
import ./ports { PortHistory, Ports }
import ./range_coder { Coder }
import ./record { Flow }

// A partner is a machine's id and a port. If that id passes to another machine, the partner is only
// a poor guess from then on, and both ends still agree on what it means.
type Machine { partners: Favorites<u32>, ports: PortHistory }

fn Machine.new() -> Machine {
  Machine { partners: Favorites.new(u32(0)), ports: PortHistory.new() }
}

fn partner_key(id: u16, port: u16) -> u32 { (u32(id) << 16) | u32(port) }

// `machines` go by the ids that `directory` gives out.
pub type Machines {
  directory: Directory,
  machines: List<Machine>,
  sources: Role,
  destinations: Role,
  service_ports: Labels,
  source_ports: Ports,
}
  claim @machines.size == @directory.addresses().size and @service_ports.digits == 4

pub fn Machines.new(capacity: DirectoryCapacity) -> Machines {
  Machines {
    directory: Directory.new(capacity),
    machines: [],
    sources: Role.new(),
    destinations: Role.new(),
    service_ports: Labels.new(4),
    source_ports: Ports.new(),
  }
}

// Forgets every machine, but keeps the memory that they took.
pub fn Machines.restart(edit self, capacity: DirectoryCapacity) {
  claim identical(self, Machines.new(capacity))

  var machines = replace(edit @machines, [])
  machines.clear()
  self = Machines { ..Machines.new(capacity), machines }
}

pub simd fn Machines.code(edit self, edit coder: any Coder, flow: Flow) -> Flow {
  claim never panics
  claim if coder.is_encoder() { succeeds and result == flow }

  source = @directory.code(edit coder, edit @sources, flow.source.address)
  start_if_new(source, edit @machines)
  (destination, place) = @code_partner(edit coder, source.id, flow.destination)
  edit history = @machines[source.id].ports
  port = @source_ports.code(edit coder, edit history, place, destination.port, flow.source.port)
  Flow { source: Endpoint { address: source.address, port }, destination }
}

// Returns the destination, and the place that it now has among the source's partners.
inline fn Machines.code_partner(
  edit self,
  edit coder: any Coder,
  source: u16,
  destination: Endpoint,
) -> (Endpoint, Place) {
  proved require source < @machines.size
  claim never panics
  claim @machines.size >= old @machines.size
  claim if coder.is_encoder() { succeeds and result.0 == destination }

  found = if coder.is_encoder() { @directory.find(destination.address) } else { none }
  edit partners = @machines[source].partners
  if partners.code(edit coder, found.map(id => partner_key(id, destination.port))) is some(place) {
    key = partners.at(place)
    return (Endpoint { address: @directory.recall(u16(key >> 16)), port: u16.wrap(key) }, place)
  }

  named = @directory.code(edit coder, edit @destinations, destination.address)
  start_if_new(named, edit @machines)
  port = @service_ports.code(edit coder, destination.port)
  place = @machines[source].partners.admit(partner_key(named.id, port))
  (Endpoint { address: named.address, port }, place)
}

fn start_if_new(named: Named, edit machines: List<Machine>) {
  if not named.is_new { return }
  if named.id == machines.size {
    machines.push(Machine.new())
  } else {
    machines[named.id] = Machine.new()
  }
}
