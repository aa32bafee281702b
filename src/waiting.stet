// The fixed table of requests that are waiting for a reply.
//
// A request is named by its rank, which is how many waiting requests are newer. Most replies come
// soon, so ranks are small, however many old requests were never answered.
import ./record { Flow, Record }

pub const max_capacity = 16384
pub type Capacity = Int where 1 <= it <= max_capacity

// A request stays in one slot. Those whose flows share a bucket are linked in order of age, so the
// first match in a chain is the oldest.
data Slot { request: Record, bucket: u16, older: u16?, newer: u16? }
data Chain { oldest: u16? = none, newest: u16? = none }

const bucket_bits = 15

// `queue[first..]` has the slots of the waiting requests, oldest first, and `free` has the others.
pub type Waiting {
  capacity: Capacity,
  slots: List<Slot>,
  free: List<u16>,
  queue: List<u16>,
  first: Size,
  chains: List<Chain>,
} where first <= queue.size

pub fn Waiting.new(capacity: Capacity) -> Waiting {
  chains = List.filled(1 << bucket_bits, Chain {})
  Waiting { capacity, slots: [], free: [], queue: [], first: 0, chains }
}

pub fn Waiting.size(self) -> Size { @queue.size - @first }

pub fn Waiting.is_full(self) -> Bool { @size() >= @capacity }

// Returns the rank of the oldest waiting request that this flow mirrors.
pub fn Waiting.find_request(self, reply: Flow) -> Size? {
  wanted = reply.mirror()
  var slot = try @chains[bucket_of(wanted)].oldest
  while @slots[slot].request.flow != wanted { slot = try @slots[slot].newer }

  at = @queue.find_last_where(queued => queued == slot) else panic("a linked slot is queued")
  @queue.size - 1 - at
}

// Takes a request out of the table, so that no other reply can have it.
pub fn Waiting.answer(edit self, rank: Size) -> Record {
  require rank < @size()

  slot = @queue.remove(@queue.size - 1 - rank)
  @release(slot)
  @slots[slot].request
}

// If the table is full, this forgets the oldest request.
pub fn Waiting.add(edit self, request: Record) {
  if @is_full() { @forget_oldest() }

  bucket = bucket_of(request.flow)
  older = @chains[bucket].newest
  filled = Slot { request, bucket, older, newer: none }
  slot = @free.pop() else u16(@slots.size)
  if slot == @slots.size { @slots.push(filled) } else { @slots[slot] = filled }

  if older is some(other) { @slots[other].newer = slot } else { @chains[bucket].oldest = slot }
  @chains[bucket].newest = slot
  @queue.push(slot)
}

fn Waiting.forget_oldest(edit self) {
  require @size() > 0

  @release(@queue[@first])
  @first += 1

  // Shifting the queue down only now and then keeps its cost per request constant.
  if @first >= @capacity {
    forgotten = replace(edit @first, 0)
    @queue.remove_range(0, forgotten)
  }
}

fn Waiting.release(edit self, slot: u16) {
  Slot { bucket, older, newer, .. } = @slots[slot]
  if older is some(other) { @slots[other].newer = newer } else { @chains[bucket].oldest = newer }
  if newer is some(other) { @slots[other].older = older } else { @chains[bucket].newest = older }
  @free.push(slot)
}

inline fn bucket_of(flow: Flow) -> u16 {
  var hash = (u64(flow.source.port) << 16) | u64(flow.destination.port)
  for address in [flow.source.address, flow.destination.address] {
    hash = match address {
      :v4(bits) => mix(hash, u64(bits))
      :v6(high, low) => mix(mix(hash, high), low)
    }
  }

  u16(hash >> (64 - bucket_bits))
}

inline fn mix(hash: u64, word: u64) -> u64 {
  (hash.rotate_left(32) ^ word) *% 0x9e37_79b9_7f4a_7c15
}
