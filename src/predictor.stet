// Codes a record by what the records before it have shown.
import ./directory { max_machines }
import ./habits { ServiceHabits }
import ./machines { Machines }
import ./numbers { Amounts }
import ./range_coder { Coder, Damaged }
import ./record { Record, StartAndEnd }
import ./services { Services }
import ./waiting { HashKey, Waiting, WaitingCapacity }

// `habits` go by the ids that `services` gives out.
pub type Predictor {
  pub readonly previous: StartAndEnd,
  machines: Machines,
  services: Services,
  habits: List<ServiceHabits>,
  ranks: Amounts,
  pub readonly waiting: Waiting,
}
  claim @habits.size == @services.opened

pub fn Predictor.new(key: HashKey, capacity: WaitingCapacity) -> Predictor {
  Predictor {
    previous: StartAndEnd { start: 0, end: 0 },
    machines: Machines.new(max_machines),
    services: Services.new(),
    habits: [ServiceHabits.new()],
    ranks: Amounts.new(),
    waiting: Waiting.new(key, capacity),
  }
}

// The two largest lists keep their memory, since growing them again would take more.
pub fn Predictor.restart(edit self, key: HashKey, capacity: WaitingCapacity) {
  claim identical(self, Predictor.new(key, capacity))

  @previous = StartAndEnd { start: 0, end: 0 }
  @machines.restart(max_machines)
  @services = Services.new()
  @habits.clear()
  @habits.push(ServiceHabits.new())
  @ranks = Amounts.new()
  @waiting = Waiting.new(key, capacity)
}

// Returns the id of the service that a request is sent to.
pub fn Predictor.service_of(self, port: u16) -> u8 { @services.id_of(port) }

// The line's end isn't coded here, and is returned as it was given.
pub simd fn Predictor.code_request(edit self, edit coder: any Coder, record: Record) -> Record {
  spec before = old @waiting.listed()
  claim never panics
  claim if coder.is_encoder() { succeeds and result == record }
  claim @waiting.capacity == old @waiting.capacity
  claim if succeeds {
    @waiting.listed()
      == (if before.size < @waiting.capacity { before } else { before[1..] }) + [result]
  }

  flow = @machines.code(edit coder, record.flow)
  if @services.count(flow.destination.port) is some(id) {
    if id == @habits.size {
      @habits.push(ServiceHabits.new())
    } else {
      @habits[id] = ServiceHabits.new()
    }
  }

  edit habits = @habits[@services.id_of(flow.destination.port)]
  request = habits.requests.code(edit coder, @previous, flow, record)
  @previous = StartAndEnd { start: request.start, end: request.end }
  @waiting.add(request)
  request
}

// `rank` is that of the waiting request which the record mirrors.
pub simd fn Predictor.code_reply(
  edit self,
  edit coder: any Coder,
  rank: Size,
  record: Record,
) -> Record {
  spec before = old @waiting.listed()
  spec at = before.size - 1 - rank
  claim never panics
  claim @waiting.capacity == old @waiting.capacity
  claim if coder.is_encoder() and at >= 0 and before[at].flow.mirror() == record.flow {
    succeeds and result == record and @waiting.listed() == before.without(at)
  }

  coded_rank = @ranks.code(edit coder, u64(rank))
  if coded_rank >= u64(@waiting.size()) { fail Damaged {} }

  request = @waiting.answer(Int(coded_rank))
  edit habits = @habits[@services.id_of(request.flow.destination.port)]
  reply = habits.replies.code(edit coder, @previous, request, record)
  @previous = StartAndEnd { start: reply.start, end: reply.end }
  reply
}
