// Learns how often each of 16 symbols comes up. Coding four bits at a time takes a quarter of the
// steps of a binary coder, and the table is small enough to update with a few vector instructions.

pub const total_bits = 15
pub const total = 1 << total_bits

// Each symbol always keeps one share of the total. The rest go by what has been seen.
const learned_total = total - 16

pub type Symbol = Int where 0 <= it < 16

// `below[s]` is the number of learned shares that belong to the symbols before s. The last entry
// never changes, and is there to save a branch.
pub type Odds { below: [u16; 17] = even, seen: u8 = 0 }
  claim @below[0] == 0 and @below[16] == learned_total
  claim every symbol in 0..16 { @below[symbol] <= @below[symbol + 1] }

// Whatever has been learned, every symbol can still be coded, and no two overlap.
pub proof fn every_symbol_has_its_own_shares(odds: Odds, symbol: Symbol) {
  claim 0 <= odds.start(symbol) < odds.end(symbol) <= total
  claim if symbol < 15 { odds.end(symbol) == odds.start(symbol + 1) }
}

const even = even_shares()

fn even_shares() -> [u16; 17] {
  var below = [u16(0); 17]
  for symbol, edit shares in below { shares = u16(symbol * learned_total / 16) }
  below
}

// How much of its past a table keeps at each update, in 65,536ths. It starts out as a plain average
// of all that it has seen, and ends up following the last few hundred symbols.
const retention = List.filled_by(256, seen => u16(65536 - 65536 / (seen + 4)))

pub fn Odds.new() -> Odds { Odds {} }

// A symbol owns the shares from its start up to its end.
pub inline fn Odds.start(self, symbol: Symbol) -> Int { Int(@below[symbol]) + symbol }

pub inline fn Odds.end(self, symbol: Symbol) -> Int { Int(@below[symbol + 1]) + symbol + 1 }

// Returns the symbol that owns a share.
pub inline fn Odds.owner(self, share: u16) -> Symbol {
  proved require share < total
  claim never panics
  claim @start(result) <= share < @end(result)

  var ends_above = u32(0)
  for symbol in 0..16 {
    ends_above |= if @below[symbol + 1] +% u16(symbol + 1) > share { u32(1) << symbol } else { 0 }
  }

  ends_above.trailing_zeros()
}

// Scales every symbol's shares down, and gives what that frees to the one that came up.
pub inline fn Odds.learn(edit self, symbol: Symbol) {
  kept = retention[@seen]
  freed = learned_total - scale(learned_total, kept)
  spec before = @below
  for other in 0..16 {
    invariant every later in other..17 { @below[later] == before[later] }
    invariant every done in 0..other {
      @below[done] == scale(before[done], kept) + if done > symbol { freed } else { 0 }
    }

    @below[other] = scale(@below[other], kept) +% (if u16(other) > u16(symbol) { freed } else { 0 })
  }

  prove every at in 0..16 { scale(before[at], kept) <= scale(before[at + 1], kept) }
  if @seen < 255 { @seen += 1 }
}

// For claims, which can't call a method that edits.
pub fn Odds.learned(self, symbol: Symbol) -> Odds {
  var odds = self
  odds.learn(symbol)
  odds
}

inline fn scale(shares: u16, kept: u16) -> u16 { u16((u32(shares) * u32(kept)) >> 16) }
