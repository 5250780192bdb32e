// Checks the parity that a run left. This works from the matrix's bits, and not from a schedule or
// a program, so that it doesn't share their mistakes.
//
// It takes the outputs a few at a time. The inputs that go into just the same ones of those are
// added up once, and their sum is taken out of each. Right outputs are then left with nothing.
import ./lists { Lists }
import ./matrix { BitMatrix }
import ./packets { Ahead, Packet, add, packet_words, store }

// For each sum, the packets of a stripe that it's made of, and those that it's taken out of.
pub type Checker { inputs: Size, size: Size, sources: Lists, targets: Lists }

pub fn Checker.new(bits: BitMatrix) -> Checker {
  // Each output more in a group doubles its sums, which only pays if there are many inputs.
  group = (u64(bits.columns - 1).bit_width() - 4).clamp(1, 7)
  var sources = Lists.new(), targets = Lists.new()
  for first in 0..bits.rows.size by group {
    var patterns = List.filled(bits.columns, 0)
    for n, columns in bits.rows[first..].first_items(group) {
      for column in columns { patterns[column] ^= 1 << n }
    }

    var by_pattern = List.filled(1 << group, List<u32>())
    for column, pattern in patterns { by_pattern[pattern].push(u32(column)) }
    for pattern, columns in by_pattern {
      if pattern == 0 or columns.is_empty() { continue }
      for column in columns { sources.add(column) }
      for n in 0..group {
        if (pattern >> n) & 1 == 1 { targets.add(u32(bits.columns + first + n)) }
      }

      sources.finish()
      targets.finish()
    }
  }

  Checker { inputs: bits.columns, size: bits.columns + bits.rows.size, sources, targets }
}

// Whether every output of these stripes is the XOR of its row's inputs. It replaces them by noise.
pub simd fn Checker.take_parity(self, edit stripes: [u64], noise: Packet) -> Bool {
  work = @sources.total_size()
  var wrong_bits = [u64(0); 8]
  for first in 0..stripes.size by @size * packet_words {
    edit stripe = stripes[first..]
    var ahead = Ahead.new(@size, @size, work)
    for n in 0..@sources.count() {
      var sum = packets.zeros()
      for source in @sources.of(n) {
        add(edit sum, stripe, source)
        ahead.advance(stripe)
      }

      for target in @targets.of(n) {
        var rest = copy sum
        add(edit rest, stripe, target)
        store(edit stripe, target, rest)
      }
    }

    for output in @inputs..@size {
      var rest = packets.zeros()
      add(edit rest, stripe, output)
      packets.gather_ones(edit wrong_bits, rest)
      store(edit stripe, output, noise)
    }
  }

  wrong_bits == [u64(0); 8]
}
