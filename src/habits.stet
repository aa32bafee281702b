// Codes a record's times and byte counts.
import ./favorites { Usual }
import ./guesses { BestGuess }
import ./range_coder { Coder }
import ./record { Flow, Record }

pub data Times { start: u64, end: u64 }

pub type RequestHabits { start: BestGuess<2>, end: BestGuess<2>, sent: Usual, received: Usual }

pub fn RequestHabits.new() -> RequestHabits {
  RequestHabits {
    start: BestGuess.new<2>(),
    end: BestGuess.new<2>(),
    sent: Usual.new(),
    received: Usual.new(),
  }
}

// `flow` has been coded already, and `previous` is the record before. A log may be in order of its
// starts or of its ends, so each time has a guess for either.
pub fn RequestHabits.code(
  edit self,
  edit coder: any Coder,
  previous: Times,
  flow: Flow,
  record: Record,
) -> Record {
  start = @start.code(edit coder, [previous.start, previous.end], record.start)
  end = @end.code(edit coder, [start, previous.end], record.end)
  sent = @sent.code(edit coder, record.sent)
  received = @received.code(edit coder, record.received)
  Record { start, end, flow, sent, received, line_end: record.line_end }
}
