// Numbers the machines that have been seen lately, so an address is only spelled out once.
import addr { Addr }
import ./favorites { Usual }
import ./numbers { Labels }
import ./odds { Odds }
import ./range_coder { Coder, Damaged }

pub const max_machines = 1 << 16
pub type DirectoryCapacity = Int where 1 <= it <= max_machines

// `is_used` says whether the machine has come up again since `hand` last passed it.
data DirectoryEntry { address: Addr, is_used: Bool }

pub type Directory {
  capacity: DirectoryCapacity,
  entries: List<DirectoryEntry>,
  ids: Map<Addr, u16>,
  hand: Size,
  ipv4_networks: Usual,
  ipv6_networks: Usual,
  ipv6_hosts: Usual,
}
  claim @entries.size <= @capacity and @hand < @capacity
  claim every address, id in @ids { id < @entries.size and @entries[id].address == address }

// The address that has each id.
pub spec fn Directory.addresses(self) -> [Addr] { @entries.map(entry => entry.address) }

// However many machines pass through, the directory's memory is bounded by its capacity.
pub proof fn stays_within_its_capacity(directory: Directory) {
  claim directory.entries.size <= directory.capacity and directory.ids.size <= directory.capacity

  ids_fit(directory.ids, directory.entries)
}

proof fn ids_fit(ids: Map<Addr, u16>, entries: [DirectoryEntry]) {
  require every address, id in ids { id < entries.size and entries[id].address == address }
  claim ids.size <= entries.size

  pigeonhole_in_range(ids.keys(), address => Int(ids.get(address) else 0), 0, entries.size)
}

pub fn Directory.new(capacity: DirectoryCapacity) -> Directory {
  claim result.addresses().is_empty()

  Directory {
    capacity,
    entries: [],
    ids: Map(),
    hand: 0,
    ipv4_networks: Usual.new(),
    ipv6_networks: Usual.new(),
    ipv6_hosts: Usual.new(),
  }
}

// How often each machine takes one part, such as that of the source.
pub type Role { mentions: Odds, ids: Labels, previous: u16 }
  claim @ids.digits == 4

pub fn Role.new() -> Role {
  Role { mentions: Odds.new(), ids: Labels.new(4), previous: 0 }
}

type Mention = again | known | new_ipv4 | new_ipv6

// If the machine is new, its id may have been another's until now.
pub data Named { id: u16, address: Addr, is_new: Bool }

pub fn Directory.find(self, address: Addr) -> u16? {
  claim if result is some(id) { @addresses().get(id) == address }

  @ids.get(address)
}

// Returns a known machine's address, and notes that it's still in use.
pub fn Directory.recall(edit self, id: u16) -> Addr {
  claim @addresses() == (old self).addresses()
  claim succeeds == (id < @addresses().size)
  claim if succeeds { result == @addresses()[id] }

  edit entry = @entries.get(id) else fail Damaged {}
  entry.is_used = true
  entry.address
}

pub simd fn Directory.code(
  edit self,
  edit coder: any Coder,
  edit role: Role,
  address: Addr,
) -> Named {
  spec before = (old self).addresses()
  claim never panics
  claim if coder.is_encoder() { succeeds and result.address == address }
  claim if fails { @addresses().size == before.size }
  claim if succeeds {
    result.id < @addresses().size
      and @addresses().size == before.size + Int(result.is_new and result.id == before.size)
  }

  found = if coder.is_encoder() { @find(address) } else { none }
  planned: Mention = match (found, address) {
    (some(id), _) => if id == role.previous { :again } else { :known }
    (none, :v4(_)) => :new_ipv4
    (none, :v6(_, _)) => :new_ipv6
  }

  mention = Mention.all.get(coder.symbol(edit role.mentions, Int(planned))) else fail Damaged {}
  role.previous = match mention {
    :again => role.previous
    :known => role.ids.code(edit coder, found else 0)
    :new_ipv4 => @enter(@code_ipv4(edit coder, address))
    :new_ipv6 => @enter(@code_ipv6(edit coder, address))
  }

  id = role.previous
  if mention is :again | :known { return Named { id, address: @recall(id), is_new: false } }
  Named { id, address: @entries[id].address, is_new: true }
}

// A new machine is often on the same network as other new ones.
simd fn Directory.code_ipv4(edit self, edit coder: any Coder, address: Addr) -> Addr {
  claim never panics
  claim @addresses() == (old self).addresses()
  claim if coder.is_encoder() and address is :v4(_) { succeeds and result == address }

  bits = if address is :v4(known) { u64(known) } else { 0 }
  network = @ipv4_networks.code(edit coder, bits >> 8)
  if network >> 24 != 0 { fail Damaged {} }
  :v4(u32((network << 8) | coder.bits(8, bits)))
}

simd fn Directory.code_ipv6(edit self, edit coder: any Coder, address: Addr) -> Addr {
  (network, host) = if address is :v6(high, low) { (high, low) } else { (u64(0), u64(0)) }
  :v6(@ipv6_networks.code(edit coder, network), @ipv6_hosts.code(edit coder, host))
}

// When the directory is full, a new machine takes the id of one that hasn't come up lately.
fn Directory.enter(edit self, address: Addr) -> u16 {
  spec before = (old self).addresses()
  claim never panics
  claim result <= before.size and @addresses().size == max(before.size, result + 1)
  claim @addresses()[result] == address

  entry = DirectoryEntry { address, is_used: false }
  var id = @entries.size
  if id < @capacity {
    @entries.push(entry)
  } else {
    while replace(edit @entries[@hand].is_used, false) {
      decreases @entries.count(other => other.is_used)

      @hand = (@hand + 1) % @capacity
    }

    id = @hand
    @hand = (@hand + 1) % @capacity
    _ = @ids.swap_remove(replace(edit @entries[id], entry).address)
  }

  @ids[address] = u16(id)
  u16(id)
}
