// Counts times in ticks, which is how a Record has them, and codes what the ticks leave out.
//
// Ticks that are finer than a log's clock would end in zeros, which its models can't predict. So
// each time has a scale, which is how many decimals its ticks have. The encoder may choose any.
import ./guesses { distance }
import ./numbers { Amounts }
import ./odds { Odds, Symbol }
import ./range_coder { Coder, Damaged }
import ./times { Decimals, Style, Time, max_decimals, ten_to }

pub type Stamp { pub readonly time: Time, scale: Decimals, pub readonly ticks: u64 }
  claim @ticks == @time.whole * ten_to(@scale) + leading_digits(@time, @scale)

// It's none if there would be too many ticks.
fn Stamp.of(time: Time, scale: Decimals) -> Stamp? {
  whole = try time.whole.checked_mul(ten_to(scale))
  Stamp { time, scale, ticks: try whole.checked_add(leading_digits(time, scale)) }
}

// Takes a coarser scale if it has to.
fn Stamp.nearest(time: Time, wanted: Decimals) -> Stamp {
  claim result.time == time

  for scale in reverse 1..=wanted {
    if Stamp.of(time, scale) is some(stamp) { return stamp }
  }

  Stamp { time, scale: 0, ticks: time.whole }
}

// Returns the first `count` decimals, with zeros for any that aren't written.
inline fn leading_digits(time: Time, count: Decimals) -> u64 {
  if time.decimals <= count {
    time.fraction * ten_to(count - time.decimals)
  } else {
    time.fraction / ten_to(time.decimals - count)
  }
}

// Counts the decimals up to the last one that isn't 0.
inline fn needed_decimals(fraction: u64, decimals: Decimals) -> Decimals {
  var needed = decimals, left = fraction
  while needed > 0 and left % 10 == 0 {
    needed -= 1
    left /= 10
  }

  needed
}

// The scale that suits most of a block's times, and the ticks of one of them.
pub data Precision { scale: Decimals = 0, typical: u64 = 0 }

// A few times that are finer than the rest don't count, since every other would pay for them.
pub fn Precision.of(sampled: [Time]) -> Precision {
  var fine = sampled.filter_map(time => {
    if time.fraction == 0 { return none }
    Stamp.nearest(time, needed_decimals(time.fraction, time.decimals))
  })

  if 8 * fine.size <= sampled.size {
    // If whole numbers come in two units, only the smaller can count both.
    wholes = sampled.map(time => time.whole).sorted()
    return Precision { scale: 0, typical: wholes.get(7 * wholes.size / 8) else 0 }
  }

  fine.sort_by(stamp => (stamp.scale, stamp.ticks))
  middle = fine[fine.size / 2]
  Precision { scale: middle.scale, typical: middle.ticks }
}

// A whole number may be in any unit, such as milliseconds among dates. So a time takes another
// scale if that brings it close to the rest.
pub fn Precision.stamp(self, time: Time) -> Stamp {
  claim result.time == time

  usual = Stamp.nearest(time, @scale)
  if @is_typical(usual) { return usual }
  for scale in 0..=max_decimals {
    if Stamp.of(time, scale) is some(stamp) and @is_typical(stamp) { return stamp }
  }

  usual
}

inline fn Precision.is_typical(self, stamp: Stamp) -> Bool {
  distance(stamp.ticks, @typical) <= @typical / 64
}

// None stands for a field that isn't a time.
const styles: [Style?; 6] = [
  none,
  :number,
  :date(false, false),
  :date(false, true),
  :date(true, false),
  :date(true, true),
]

// How one column's times are written. `styles` go by the style before, and `scales` by the style.
// `decimals` go by the style and by how many the ticks need, as some logs leave off the last zeros.
pub type Forms {
  styles: [Odds; 16],
  previous_style: Symbol,
  scales: [Odds; 6],
  decimals: [[Odds; max_decimals + 1]; 6],
  finer_digits: Amounts,
}

pub fn Forms.new() -> Forms {
  Forms {
    styles: [Odds.new(); 16],
    previous_style: 0,
    scales: [Odds.new(); 6],
    decimals: [[Odds.new(); max_decimals + 1]; 6],
    finer_digits: Amounts.new(),
  }
}

// `ticks` have been coded already. Returns none for a field that isn't a time.
pub simd fn Forms.code(edit self, edit coder: any Coder, ticks: u64, stamp: Stamp?) -> Time? {
  claim never panics
  claim if coder.is_encoder() and (stamp is none or stamp?.ticks == ticks) {
    succeeds and result == stamp?.time
  }

  planned = styles.find(stamp?.time.style) else panic("every style is listed")
  symbol = coder.symbol(edit @styles[@previous_style], planned)
  @previous_style = symbol
  style = try (styles.get(symbol) else fail Damaged {})

  scale = code_decimals(edit coder, edit @scales[symbol], stamp?.scale else 0)
  (whole, leading) = (ticks / ten_to(scale), ticks % ten_to(scale))
  edit odds = @decimals[symbol][needed_decimals(leading, scale)]
  decimals = code_decimals(edit coder, edit odds, stamp?.time.decimals else 0)
  fraction = if decimals <= scale {
    leading / ten_to(scale - decimals)
  } else {
    unit = ten_to(decimals - scale)
    finer = @finer_digits.code(edit coder, (stamp?.time.fraction else 0) % unit)
    if finer >= unit { fail Damaged {} }
    leading * unit + finer
  }

  some(Time.of(style, whole, decimals, fraction) else fail Damaged {})
}

inline fn code_decimals(edit coder: any Coder, edit odds: Odds, count: Decimals) -> Decimals {
  Decimals.of(coder.symbol(edit odds, count)) else fail Damaged {}
}
