// The fixed table of requests that are waiting for a reply.
//
// A request is named by its rank, which is how many waiting requests are newer. Most replies come
// soon, so ranks are small, however many old requests were never answered.
import addr { Endpoint }
import splitmix
import ./chains { Chains }
import ./record { Flow, Record }

pub const max_capacity = 16384
pub type WaitingCapacity = Int where 1 <= it <= max_capacity

// A request stays in one slot. `queue[first..]` has the slots of the waiting requests, oldest
// first, and `free` has the others.
pub type Waiting {
  pub readonly capacity: WaitingCapacity,
  requests: List<Record>,
  free: List<u16>,
  queue: List<u16>,
  first: Size,
  key: HashKey,
  chains: Chains,
} where first <= queue.size
  claim @queue.size - @first <= @capacity
  claim every slot in @queue[@first..] { slot < @requests.size }
  claim every slot in @free { slot < @requests.size }

  // No request is waiting twice, and none is in a slot that could be given to another.
  claim every i in @first..@queue.size {
    every j in @first..i { @queue[i] != @queue[j] }
  }
  claim every i in 0..@free.size {
    every j in 0..i { @free[i] != @free[j] }
  }
  claim every i in @first..@queue.size {
    every slot in @free { @queue[i] != slot }
  }

  // The chains have just the waiting requests, under their hashes and in the queue's order.
  claim @chains.slot_count() == @requests.size
  claim every i in @first..@queue.size {
    @chains.has(@queue[i]) and @chains.hash_at(@queue[i]) == @key.hash_of(@requests[@queue[i]].flow)
  }
  claim every slot: u16 {
    if @chains.has(slot) { @queue[@first..].has(slot) }
  }
  claim every i in @first..@queue.size {
    every j in @first..i { @chains.turn(@queue[j]) < @chains.turn(@queue[i]) }
  }

  // The table's memory is bounded by its capacity.
  claim @requests.size == @queue.size - @first + @free.size and @requests.size <= @capacity
  claim @first < @capacity
  claim every method { @capacity == old @capacity }

// The waiting requests, oldest first.
pub spec fn Waiting.listed(self) -> [Record] { @queue[@first..].map(slot => @requests[slot]) }

pub fn Waiting.new(key: HashKey, capacity: WaitingCapacity) -> Waiting {
  claim result.listed().is_empty() and result.capacity == capacity

  Waiting { capacity, requests: [], free: [], queue: [], first: 0, key, chains: Chains.new() }
}

pub fn Waiting.size(self) -> Size { @queue.size - @first }

pub fn Waiting.is_full(self) -> Bool { @size() >= @capacity }

// Returns the rank of the oldest waiting request that this flow mirrors.
pub fn Waiting.find_request(self, reply: Flow) -> Size? {
  claim never panics
  claim terminates
  claim if result is some(rank) {
    rank < @size()
      and @listed()[@size() - 1 - rank].flow.source == reply.destination
      and @listed()[@size() - 1 - rank].flow.destination == reply.source
  }

  // It's only none if there's no match, and no older request matches.
  claim every at, request in @listed() {
    if request.flow.source == reply.destination and request.flow.destination == reply.source {
      result is some(rank) and @size() - 1 - rank <= at
    }
  }

  wanted = reply.mirror()
  slot = try @chains.find_oldest(@key.hash_of(wanted), other => @requests[other].flow == wanted)
  rank_of(slot, @queue[@first..])
}

simd fn rank_of(slot: u16, queue: [u16]) -> Size {
  proved require queue.has(slot)
  claim never panics
  claim result < queue.size and queue[queue.size - 1 - result] == slot

  var end = queue.size
  while end >= 32 {
    invariant every at in end..queue.size { queue[at] != slot }

    group = queue[end - 32..end]
    var matches = u32(0)
    for at in 0..32 {
      matches |= if group[at] == slot { u32(1) << at } else { 0 }
    }

    if matches != 0 { return queue.size - end + matches.leading_zeros() }
    end -= 32
  }

  queue.size - 1 - (queue[..end].find(slot) else panic("a linked slot is queued"))
}

// Takes a request out of the table, so that no other reply can have it.
pub fn Waiting.answer(edit self, rank: Size) -> Record {
  require rank < @size()

  spec before = (old self).listed()
  spec at = before.size - 1 - rank
  claim never panics
  claim result == before[at]
  claim @listed() == before[..at] + before[at + 1..]

  slot = @queue.remove(@queue.size - 1 - rank)
  @chains.unlink(slot)
  @free.push(slot)
  @requests[slot]
}

// If the table is full, this forgets the oldest request.
pub fn Waiting.add(edit self, request: Record) {
  spec before = (old self).listed()
  claim never panics
  claim @listed() == (if before.size < @capacity { before } else { before[1..] }) + [request]

  if @is_full() { @forget_oldest() }

  slot = @free.pop() else u16(@requests.size)
  if slot == @requests.size { @requests.push(request) } else { @requests[slot] = request }
  @chains.link(slot, @key.hash_of(request.flow))
  @queue.push(slot)
}

fn Waiting.forget_oldest(edit self) {
  require @size() > 0

  slot = @queue[@first]
  @first += 1
  @chains.unlink(slot)
  @free.push(slot)

  // Shifting the queue down only now and then keeps its cost per request constant.
  if @first >= @capacity {
    forgotten = replace(edit @first, 0)
    @queue.remove_range(0, forgotten)
  }
}

// Strangers choose the addresses in a log, and could crowd one chain if they knew the hash. So each
// run has a key of its own. It only affects speed, since any key finds the same requests.
pub type HashKey { factors: [u64; 6] }

pub fn HashKey.random() -> HashKey {
  bytes = Random.bytes(6 * 8)
  var factors = [u64(0); 6]
  for at, edit factor in factors { factor = bytes.load_le64(8 * at) }
  HashKey { factors }
}

// The hashes of a flow and its mirror only differ in the lowest bit. That keeps their chains side
// by side, and a flood of unanswered requests on one flow out of the chain that each of them
// searches.
inline fn HashKey.hash_of(self, flow: Flow) -> u32 {
  (source, destination) = (@hash_endpoint(flow.source), @hash_endpoint(flow.destination))
  both = splitmix.mix(splitmix.mix(min(source, destination)) ^ max(source, destination))
  (u32(both >> 33) << 1) | u32(source < destination)
}

// Each part has its own factor, and at most 32 bits. So whatever two endpoints differ in, their
// sums are equal for less than one key in 2^32.
inline fn HashKey.hash_endpoint(self, endpoint: Endpoint) -> u64 {
  port = @factors[0] *% u64(endpoint.port)
  match endpoint.address {
    :v4(bits) => port +% @factors[1] *% u64(bits)
    :v6(high, low) => {
      var sum = port +% @factors[5]
      for at, part in [high >> 32, high & 0xffff_ffff, low >> 32, low & 0xffff_ffff] {
        sum +%= @factors[1 + at] *% part
      }

      sum
    }
  }
}
