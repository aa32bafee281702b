// Codes a record by what the records before it have shown.
import addr { Addr, Endpoint }
import ./favorites { Usual }
import ./habits { ReplyHabits, RequestHabits, Times }
import ./numbers { Amounts, Labels }
import ./range_coder { Coder, Damaged }
import ./record { Flow, Record }
import ./waiting { Capacity, Waiting }

pub type Predictor {
  previous: Times,
  words: Usual,
  ports: Labels,
  requests: RequestHabits,
  replies: ReplyHabits,
  ranks: Amounts,
  pub readonly waiting: Waiting,
}

pub fn Predictor.new(capacity: Capacity) -> Predictor {
  Predictor {
    previous: Times { start: 0, end: 0 },
    words: Usual.new(),
    ports: Labels.new(4),
    requests: RequestHabits.new(),
    replies: ReplyHabits.new(),
    ranks: Amounts.new(),
    waiting: Waiting.new(capacity),
  }
}

// The line's end isn't coded here, and is returned as it was given.
pub fn Predictor.code_request(edit self, edit coder: any Coder, record: Record) -> Record {
  source = @code_endpoint(edit coder, record.flow.source)
  destination = @code_endpoint(edit coder, record.flow.destination)
  request = @requests.code(edit coder, @previous, Flow { source, destination }, record)
  @previous = Times { start: request.start, end: request.end }
  @waiting.add(request)
  request
}

// `rank` is that of the waiting request which the record mirrors.
pub fn Predictor.code_reply(
  edit self,
  edit coder: any Coder,
  rank: Size,
  record: Record,
) -> Record {
  coded_rank = @ranks.code(edit coder, u64(rank))
  if coded_rank >= u64(@waiting.size()) { fail Damaged {} }

  request = @waiting.answer(Int(coded_rank))
  reply = @replies.code(edit coder, @previous, request, record)
  @previous = Times { start: reply.start, end: reply.end }
  reply
}

fn Predictor.code_endpoint(edit self, edit coder: any Coder, endpoint: Endpoint) -> Endpoint {
  (is_ipv6, high, low) = match endpoint.address {
    :v4(bits) => (false, u64(0), u64(bits))
    :v6(high, low) => (true, high, low)
  }

  address: Addr = if coder.bits(1, u64(is_ipv6)) == 1 {
    :v6(@words.code(edit coder, high), @words.code(edit coder, low))
  } else {
    :v4(u32.of(@words.code(edit coder, low)) else fail Damaged {})
  }

  Endpoint { address, port: @ports.code(edit coder, endpoint.port) }
}
