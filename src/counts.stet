// Codes the whole numbers in an `other` column, such as a protocol's number or a count of packets.
import ./guesses { Echo, Ranking }
import ./range_coder { Coder }
import ./record { Record }
import ./texts { Context, context_count }

// `usual` has the last number for each context.
pub type Counts {
  usual: List<u64>,
  previous: u64,
  per_sent: Ratios,
  per_received: Ratios,
  ranking: Ranking<4>,
  echo: Echo,
}
  claim @usual.size == context_count

pub fn Counts.new() -> Counts {
  Counts {
    usual: List.filled(context_count, u64(0)),
    previous: 0,
    per_sent: Ratios.new(),
    per_received: Ratios.new(),
    ranking: Ranking.new<4>(),
    echo: Echo.new(),
  }
}

// `record` has been coded already.
pub simd fn Counts.code(
  edit self,
  edit coder: any Coder,
  context: Context,
  record: Record,
  count: u64,
) -> u64 {
  claim never panics
  claim if coder.is_encoder() { succeeds and result == count }

  guesses = [
    @usual[context.index()],
    @previous,
    @per_sent.guess(record.sent),
    @per_received.guess(record.received),
  ]

  coded = @echo.code(edit coder, @ranking.best(guesses), count)
  @ranking.learn(guesses, coded)
  @usual[context.index()] = coded
  @previous = coded
  @per_sent.learn(record.sent, coded)
  @per_received.learn(record.received, coded)
  coded
}

// Guesses a count that grows with a number of bytes, from the last record that had about as many.
type Ratios { latest: List<Ratio> }
  claim @latest.size == bucket_count

data Ratio { bytes: u64 = 0, count: u64 = 0 }

const bucket_count = 62 * 8

fn Ratios.new() -> Ratios { Ratios { latest: List.filled(bucket_count, Ratio {}) } }

// A product that wraps only makes a poor guess.
inline fn Ratios.guess(self, bytes: u64) -> u64 {
  near = @latest[bucket_of(bytes)]
  if near.bytes == 0 { near.count } else { (near.count *% bytes +% near.bytes / 2) / near.bytes }
}

inline fn Ratios.learn(edit self, bytes: u64, count: u64) {
  @latest[bucket_of(bytes)] = Ratio { bytes, count }
}

// There are eight buckets for each doubling.
inline fn bucket_of(bytes: u64) -> Size {
  claim result < bucket_count

  dropped = max(bytes.bit_width() - 4, 0)
  8 * dropped + Int(bytes >> dropped)
}
