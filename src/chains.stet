// Finds the oldest slot that has a hash.
//
// Slots whose hashes share a bucket are linked in order of age, so the first match in a chain is
// the oldest. The links have the whole hash, so that a search seldom has to look at what's in a
// slot, which may have dropped out of the cache.

data Link { hash: u32, older: u16?, newer: u16? }
data Chain { oldest: u16? = none, newest: u16? = none }

const bucket_count = 1 << 15

// When each slot was linked, counting from 1, or 0 if it isn't linked now. Only proofs keep these.
spec data Turns { of: List<Int>, next: Int }

pub type Chains { links: List<Link>, ends: List<Chain>, turns: ProofOnly<Turns> }
  claim @ends.size == bucket_count and @turns.of.size == @links.size <= 1 << 16
  claim @turns.next > 0 and every turn in @turns.of { 0 <= turn < @turns.next }
  claim every a in 0..@links.size {
    every b in 0..@links.size { a == b or @turns.of[a] == 0 or @turns.of[a] != @turns.of[b] }
  }

  // No link skips a slot of its bucket, or leads to any other.
  claim every slot, link in @links {
    if @turns.of[slot] > 0 {
      are_neighbors(@links, @turns, bucket_of(link.hash), link.older, u16(slot))
        and are_neighbors(@links, @turns, bucket_of(link.hash), u16(slot), link.newer)
    }
  }
  claim every bucket, chain in @ends {
    are_neighbors(@links, @turns, bucket, none, chain.oldest)
      and are_neighbors(@links, @turns, bucket, chain.newest, none)
  }

spec fn is_in(links: [Link], turns: Turns, bucket: Int, slot: Int) -> Bool {
  0 <= slot < links.size
    and slot < turns.of.size
    and turns.of[slot] > 0
    and bucket_of(links[slot].hash) == bucket
}

// `newer` comes straight after `older` in the bucket. None stands for the end of its chain.
spec fn are_neighbors(links: [Link], turns: Turns, bucket: Int, older: u16?, newer: u16?) -> Bool {
  if older is some(slot) and not is_in(links, turns, bucket, slot) { return false }
  if newer is some(slot) and not is_in(links, turns, bucket, slot) { return false }
  from = if older is some(slot) { turns.of[slot] } else { 0 }
  to = if newer is some(slot) { turns.of[slot] } else { turns.next }
  from < to and every slot in 0..links.size {
    not (is_in(links, turns, bucket, slot) and from < turns.of[slot] < to)
  }
}

// An older slot has a lower turn.
pub spec fn Chains.turn(self, slot: Int) -> Int { @turns.of.get(slot) else 0 }

pub spec fn Chains.has(self, slot: Int) -> Bool { @turn(slot) > 0 }

pub spec fn Chains.hash_at(self, slot: Int) -> u32? { @links.get(slot)?.hash }

pub fn Chains.new() -> Chains {
  claim result.slot_count() == 0

  ends = List.filled(bucket_count, Chain {})
  Chains { links: [], ends, turns: proof_only(Turns { of: [], next: 1 }) }
}

// Counts the slots that have ever been linked.
pub fn Chains.slot_count(self) -> Size { @links.size }

pub inline fn Chains.find_oldest(self, hash: u32, is_wanted: fn(u16) -> Bool) -> u16? {
  var slot = try @ends[bucket_of(hash)].oldest
  while @links[slot].hash != hash or not is_wanted(slot) {
    invariant is_in(@links, @turns, bucket_of(hash), slot)
    invariant every other: u16 {
      if @has(other) and @turn(other) < @turn(slot) {
        @hash_at(other) != hash or not is_wanted(other)
      }
    }

    decreases @turns.next - @turn(slot)

    slot = try @links[slot].newer
  }

  slot
}

// Makes a slot the newest.
pub inline fn Chains.link(edit self, slot: u16, hash: u32) {
  proved require slot <= @slot_count() and not @has(slot)
  claim @has(slot) and @hash_at(slot) == hash
  claim @slot_count() == max((old self).slot_count(), slot + 1)
  claim every other: u16 {
    if other != slot {
      @turn(other) == (old self).turn(other) < @turn(slot)
        and @hash_at(other) == (old self).hash_at(other)
    }
  }

  bucket = bucket_of(hash)
  older = @ends[bucket].newest
  link = Link { hash, older, newer: none }
  if slot == @links.size { @links.push(link) } else { @links[slot] = link }

  if older is some(other) { @links[other].newer = slot } else { @ends[bucket].oldest = slot }
  @ends[bucket].newest = slot
  @turns = proof_only(
    Turns {
      of: if slot == @turns.of.size {
        @turns.of + [@turns.next]
      } else {
        @turns.of.with_item_at(slot, @turns.next)
      },
      next: @turns.next + 1,
    }
  )
}

pub fn Chains.unlink(edit self, slot: u16) {
  proved require @has(slot)
  claim not @has(slot) and @slot_count() == (old self).slot_count()
  claim every other: u16 {
    if other != slot {
      @turn(other) == (old self).turn(other) and @hash_at(other) == (old self).hash_at(other)
    }
  }

  Link { hash, older, newer } = @links[slot]
  bucket = bucket_of(hash)
  if older is some(other) { @links[other].newer = newer } else { @ends[bucket].oldest = newer }
  if newer is some(other) { @links[other].older = older } else { @ends[bucket].newest = older }
  @turns = proof_only(Turns { ..@turns, of: @turns.of.with_item_at(slot, 0) })
}

pub inline fn bucket_of(hash: u32) -> Size { hash % bucket_count }
