// Codes a number by how far it is from a guess.
import ./favorites { Usual }
import ./numbers { Amounts }
import ./odds { Odds }
import ./range_coder { Coder, Damaged }

// Learns how far off a guess tends to be. Differences wrap, so any value can follow any guess.
pub type Misses { kinds: Odds, above: Amounts, below: Amounts }

// The symbols before these are for a value that's just that much above the guess.
const far_above = 14
const below = 15

pub fn Misses.new() -> Misses {
  Misses { kinds: Odds.new(), above: Amounts.new(), below: Amounts.new() }
}

pub inline fn Misses.code(edit self, edit coder: any Coder, guess: u64, value: u64) -> u64 {
  claim never panics
  claim if coder.is_encoder() { succeeds and result == value }

  rise = value -% guess
  kind = coder.symbol(edit @kinds, if rise >> 63 == 1 { below } else { Int(min(rise, far_above)) })
  if kind == below { return guess -% @below.code(edit coder, guess -% value) }
  if kind == far_above { return guess +% @above.code(edit coder, rise) }
  guess +% u64(kind)
}

// Returns the distance between two numbers, the shorter way around.
pub inline fn distance(a: u64, b: u64) -> u64 { min(a -% b, b -% a) }

// Finds which of several guesses has lately been closest. Both ends can work that out, so the
// choice costs nothing to send. `errors` are running sums of the widths of each guess's misses.
pub type Ranking<n> { errors: [u16; n] }
  claim every error in @errors { error <= 64 * 8 * 64 + 63 }

pub fn Ranking.new<n>() -> Ranking<n> { Ranking { errors: [0; n] } }

pub inline fn Ranking.best(self, guesses: [u64; n]) -> u64 {
  var best = 0
  for index in 1..n {
    if @errors[index] < @errors[best] { best = index }
  }

  guesses[best]
}

pub inline fn Ranking.learn(edit self, guesses: [u64; n], value: u64) {
  for index, edit error in @errors {
    error = error - error / 64 + 8 * u16(distance(guesses[index], value).bit_width())
  }
}

// Follows the best of several guesses.
pub type BestGuess<n> { ranking: Ranking<n>, misses: Misses }

pub fn BestGuess.new<n>() -> BestGuess<n> {
  BestGuess { ranking: Ranking.new<n>(), misses: Misses.new() }
}

pub simd fn BestGuess.code(edit self, edit coder: any Coder, guesses: [u64; n], value: u64) -> u64 {
  claim never panics
  claim if coder.is_encoder() { succeeds and result == value }

  coded = @misses.code(edit coder, @ranking.best(guesses), value)
  @ranking.learn(guesses, coded)
  coded
}

// Codes a count that may be the same as its guess, or near it, or have nothing to do with it.
pub type Echo { likeness: Odds, near: Misses, unrelated: Usual }

type Likeness = same | near | unrelated

pub fn Echo.new() -> Echo {
  Echo { likeness: Odds.new(), near: Misses.new(), unrelated: Usual.new() }
}

pub inline fn Echo.code(edit self, edit coder: any Coder, guess: u64, count: u64) -> u64 {
  claim never panics
  claim if coder.is_encoder() { succeeds and result == count }

  symbol = coder.symbol(edit @likeness, Int(likeness_of(guess, count)))
  match Likeness.all.get(symbol) else fail Damaged {} {
    :same => guess
    :near => @near.code(edit coder, guess, count)
    :unrelated => @unrelated.code(edit coder, count)
  }
}

inline fn likeness_of(guess: u64, count: u64) -> Likeness {
  if count == guess {
    :same
  } else if distance(guess, count) < count / 4 {
    :near
  } else {
    :unrelated
  }
}
