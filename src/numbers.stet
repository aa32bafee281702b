// Codes numbers as a few symbols each.
import ./odds { Odds }
import ./range_coder { Coder, Damaged }

// Learns how large an amount tends to be, such as a duration or a count of bytes. It codes the
// amount's width in bits, then the four bits after its leading one, and then the rest unpredicted.
pub type Amounts { widths: [Odds; 5], leading_bits: [Odds; 32] }

// The symbol that says that the width is in a later table.
const wider = 15

pub fn Amounts.new() -> Amounts {
  Amounts { widths: [Odds.new(); 5], leading_bits: [Odds.new(); 32] }
}

pub simd fn Amounts.code(edit self, edit coder: any Coder, amount: u64) -> u64 {
  claim never panics
  claim if coder.is_encoder() { succeeds and result == amount }

  width = @code_width(edit coder, amount.bit_width())
  if width <= 1 { return u64(width) }

  learned = min(width - 1, 4)
  var left = width - 1 - learned
  mask = (u64(1) << learned) - 1
  leading = u64(coder.symbol(edit @leading_bits[min(width, 31)], Int((amount >> left) & mask)))
  if leading > mask { fail Damaged {} }

  var coded = mask + 1 + leading
  while left > 0 {
    invariant 0 <= left < width and coded < 1 << (width - left)
    invariant if coder.is_encoder() { coded == amount >> left }

    count = min(left, 16)
    left -= count
    coded = (coded << count) | coder.bits(count, amount >> left)
  }

  coded
}

type Width = Int where 0 <= it <= 64

inline fn Amounts.code_width(edit self, edit coder: any Coder, width: Width) -> Width {
  claim never panics
  claim if coder.is_encoder() { succeeds and result == width }

  var passed = 0
  for edit odds in @widths {
    symbol =
      coder.symbol(edit odds, if coder.is_encoder() { min(width - passed, wider) } else { 0 })
    passed += symbol
    if symbol != wider { break }
  }

  Width.of(passed) else fail Damaged {}
}

type Digits = Int where 1 <= it <= 4

// Learns how often each label comes up, where neighbors have nothing in common, as with ports. It's
// a tree with a level for each hexadecimal digit.
pub type Labels { pub readonly digits: Digits, nodes: List<Odds> }
  claim @nodes.size == ((1 << (4 * @digits)) - 1) / 15

pub fn Labels.new(digits: Digits) -> Labels {
  Labels { digits, nodes: List.filled(((1 << (4 * digits)) - 1) / 15, Odds.new()) }
}

pub simd fn Labels.code(edit self, edit coder: any Coder, label: u16) -> u16 {
  require Int(label) >> (4 * @digits) == 0
  claim never panics
  claim if coder.is_encoder() { succeeds and result == label }
  claim @digits == old @digits
  claim if succeeds { result < 1 << (4 * @digits) }

  var node = 0, coded = u16(0)
  for position in reverse 0..@digits {
    invariant coded < 1 << (4 * (@digits - position))
    invariant node == ((1 << (4 * (@digits - position))) - 1) / 15 + coded
    invariant if coder.is_encoder() { coded == Int(label) >> (4 * position) }

    digit = coder.symbol(edit @nodes[node], Int((label >> (4 * position)) & 15))
    node = 16 * node + 1 + digit
    coded = (coded << 4) | u16(digit)
  }

  coded
}
