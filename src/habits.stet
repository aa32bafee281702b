// Codes a record's times and byte counts, by the habits of its service.
import ./favorites { Usual }
import ./guesses { BestGuess, Echo }
import ./range_coder { Coder }
import ./record { Flow, Record, StartAndEnd }

// What's known about one service.
pub data ServiceHabits { requests: RequestHabits, replies: ReplyHabits }

pub fn ServiceHabits.new() -> ServiceHabits {
  ServiceHabits { requests: RequestHabits.new(), replies: ReplyHabits.new() }
}

pub type RequestHabits { start: BestGuess<2>, end: BestGuess<2>, sent: Usual, received: Usual }

pub fn RequestHabits.new() -> RequestHabits {
  RequestHabits {
    start: BestGuess.new<2>(),
    end: BestGuess.new<2>(),
    sent: Usual.new(),
    received: Usual.new(),
  }
}

// `flow` has been coded already, and `previous` is the record before. A log may be in order of its
// starts or of its ends, so each time has a guess for either.
pub simd fn RequestHabits.code(
  edit self,
  edit coder: any Coder,
  previous: StartAndEnd,
  flow: Flow,
  record: Record,
) -> Record {
  claim never panics
  claim if coder.is_encoder() { succeeds and result == Record { ..record, flow } }

  start = @start.code(edit coder, [previous.start, previous.end], record.start)
  end = @end.code(edit coder, [start, previous.end], record.end)
  sent = @sent.code(edit coder, record.sent)
  received = @received.code(edit coder, record.received)
  Record { start, end, flow, sent, received, line_end: record.line_end }
}

// The two ends' byte counts may agree, or differ by a few packets, or have nothing in common, as in
// a log where each record only counts its own direction.
pub type ReplyHabits { start: BestGuess<3>, end: BestGuess<4>, sent: Echo, received: Echo }

pub fn ReplyHabits.new() -> ReplyHabits {
  ReplyHabits {
    start: BestGuess.new<3>(),
    end: BestGuess.new<4>(),
    sent: Echo.new(),
    received: Echo.new(),
  }
}

// A reply's addresses and ports cost nothing, and the rest is guessed from its request.
pub simd fn ReplyHabits.code(
  edit self,
  edit coder: any Coder,
  previous: StartAndEnd,
  request: Record,
  record: Record,
) -> Record {
  claim never panics
  claim if coder.is_encoder() {
    succeeds and result == Record { ..record, flow: request.flow.mirror() }
  }

  start = @start.code(edit coder, [request.start, previous.start, previous.end], record.start)
  as_long = start +% request.end -% request.start
  end = @end.code(edit coder, [request.end, as_long, start, previous.end], record.end)
  sent = @sent.code(edit coder, request.received, record.sent)
  received = @received.code(edit coder, request.sent, record.received)
  Record { start, end, flow: request.flow.mirror(), sent, received, line_end: record.line_end }
}
