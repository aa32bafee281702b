// Codes the port that a machine sends from. Most machines count upward, one port per connection.
import ./favorites { Place, place_count }
import ./numbers { Amounts }
import ./odds { Odds }
import ./range_coder { Coder, Damaged }

type Trend =
  | climbed   // a little above the machine's counter
  | lagged    // a little below it, as when connections are logged as they end
  | repeated  // the one that was last used for this partner
  | matched   // the same as the destination's, as with NTP
  | jumped    // any other, as when the counter starts over

const max_step = 1024

// Smaller steps are symbols of their own. This one says that the step is coded as an amount.
const long_step = 0

data Use { port: u16 = 0, trend: Trend = :climbed }

// One machine's ports. `uses` go by the places of its partners.
pub type PortHistory { counter: u16, steps: Odds, uses: [Use; place_count] }

pub fn PortHistory.new() -> PortHistory {
  PortHistory { counter: 0, steps: Odds.new(), uses: [Use {}; place_count] }
}

// What all machines share. `trends` go by the trend of the last port for the same partner.
pub type Ports { trends: [Odds; 5], long_steps: Amounts, lags: Amounts, jumps: Amounts }

pub fn Ports.new() -> Ports {
  Ports {
    trends: [Odds.new(); 5],
    long_steps: Amounts.new(),
    lags: Amounts.new(),
    jumps: Amounts.new(),
  }
}

pub simd fn Ports.code(
  edit self,
  edit coder: any Coder,
  edit history: PortHistory,
  partner: Place,
  destination_port: u16,
  port: u16,
) -> u16 {
  claim never panics
  claim if coder.is_encoder() { succeeds and result == port }

  last = history.uses[partner]
  counter = history.counter
  planned = trend_of(port, counter, last.port, destination_port)
  symbol = coder.symbol(edit @trends[Int(last.trend)], Int(planned))
  trend = Trend.all.get(symbol) else fail Damaged {}
  coded = match trend {
    :climbed => counter +% @code_step(edit coder, edit history.steps, port -% counter)
    :lagged => counter -% code_u16(edit coder, edit @lags, counter -% port)
    :repeated => last.port
    :matched => destination_port
    :jumped => code_u16(edit coder, edit @jumps, port)
  }

  if trend is :climbed | :jumped { history.counter = coded }
  history.uses[partner] = Use { port: coded, trend }
  coded
}

inline fn trend_of(port: u16, counter: u16, last_port: u16, destination_port: u16) -> Trend {
  if port == destination_port { return :matched }
  if port == last_port { return :repeated }
  if counter -% port <= max_step { return :lagged }
  if port -% counter <= max_step { :climbed } else { :jumped }
}

inline fn Ports.code_step(edit self, edit coder: any Coder, edit steps: Odds, step: u16) -> u16 {
  symbol = coder.symbol(edit steps, if step < 16 { step } else { long_step })
  if symbol == long_step { code_u16(edit coder, edit @long_steps, step) } else { u16(symbol) }
}

fn code_u16(edit coder: any Coder, edit amounts: Amounts, value: u16) -> u16 {
  u16.of(amounts.code(edit coder, value)) else fail Damaged {}
}
