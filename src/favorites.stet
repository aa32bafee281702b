// Codes values that tend to come up again, such as a machine's partners or a service's sizes.
import ./numbers { Amounts }
import ./odds { Odds }
import ./range_coder { Coder }

pub const place_count = 15
pub type Place = Int where 0 <= it < place_count

// The symbol for a value that has no place.
const absent = place_count

// A few values, and the odds of each. `used` has a bit for each place that has come up since `hand`
// last passed it.
pub type Favorites<T> { values: [T; place_count], odds: Odds, used: u16, hand: Place }

// Every place holds `zero` until a value is admitted to it.
pub fn Favorites.new<T: Plain>(zero: T) -> Favorites<T> {
  Favorites { values: [zero; place_count], odds: Odds.new(), used: 0, hand: 0 }
}

pub fn Favorites.at<T: Plain>(self, place: Place) -> T { @values[place] }

// Codes which place has the value, if any does.
pub inline fn Favorites.code<T: Plain + Equal>(
  edit self,
  edit coder: any Coder,
  value: T?,
) -> Place? {
  claim never panics
  claim every place: Place { @at(place) == (old self).at(place) }
  claim if coder.is_encoder() {
    succeeds and if result is some(place) { @at(place) == value }
  }

  found = if coder.is_encoder() and value is some(wanted) { @values.find(wanted) } else { none }
  place = try Place.of(coder.symbol(edit @odds, found else absent))
  @used |= u16(1) << place
  place
}

// Puts a value in the next place that hasn't been used lately, so rare values push out each other.
pub fn Favorites.admit<T: Plain + Equal>(edit self, value: T) -> Place {
  claim never panics
  claim every place: Place {
    @at(place) == if place == result { value } else { (old self).at(place) }
  }

  loop {
    place = @hand
    @hand = if place == place_count - 1 { 0 } else { place + 1 }
    bit = u16(1) << place
    if @used & bit == 0 {
      @values[place] = value
      return place
    }

    @used ^= bit
  }
}

// Learns both the exact amounts that keep coming up, and roughly how large the others are.
pub type Usual { favorites: Favorites<u64>, others: Amounts }

pub fn Usual.new() -> Usual {
  Usual { favorites: Favorites.new(u64(0)), others: Amounts.new() }
}

pub simd fn Usual.code(edit self, edit coder: any Coder, amount: u64) -> u64 {
  claim never panics
  claim if coder.is_encoder() { succeeds and result == amount }

  if @favorites.code(edit coder, amount) is some(place) { return @favorites.at(place) }

  coded = @others.code(edit coder, amount)
  _ = @favorites.admit(coded)
  coded
}
