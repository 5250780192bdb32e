// Checks the parity that a run left. This works from the matrix's bits, and not from a schedule or
// a program, so that it doesn't share their mistakes.
//
// It takes the outputs a few at a time. The inputs that go into just the same ones of those are
// added up once, and their sum is taken out of each. Right outputs are then left with nothing.
import parallel
import ./matrix { BitMatrix }
import ./packets { Ahead, Packet, add, lane, packet_words, store, word }

part proofs/parity

// Each stripe of these words has the right parity.
pub spec fn are_right(stripes: [u64], bits: BitMatrix) -> Bool {
  size = stripe_words(bits)
  size > 0
    and stripes.size % size == 0
    and every n in 0..stripes.size / size { is_right(stripe_of(stripes, n, size), bits) }
}

pub spec fn stripe_of(stripes: [u64], n: Int, size: Int) -> [u64] {
  (first, end) = (n * size, (n + 1) * size)
  if 0 <= first <= end <= stripes.size { stripes[first..end] } else { [] }
}

pub spec fn stripe_words(bits: BitMatrix) -> Int { (bits.columns + bits.rows.size) * packet_words }

// Each word of each output is the XOR of that word of its row's inputs.
pub spec fn is_right(stripe: [u64], bits: BitMatrix) -> Bool {
  every row in 0..bits.rows.size {
    every at in 0..packet_words {
      word(stripe, bits.columns + row, at) == xor_at(bits.rows[row], stripe, at)
    }
  }
}

pub spec fn xor_at(packets: [Int], stripe: [u64], at: Int) -> u64 {
  last = packets.last() else return 0
  xor_at(packets[..packets.size - 1], stripe, at) ^ word(stripe, last, at)
}

pub type Checker { pub readonly bits: read BitMatrix, sums: List<Sum> }
  claim cover(@sums, @bits, @bits.rows.size)

// The packets of a stripe that it's made of, and those that it's taken out of.
data Sum { sources: List<u32>, targets: List<u32> }

pub fn Checker.new(bits: BitMatrix) -> Checker {
  claim result.bits == bits

  // Each output more in a group doubles its sums, which only pays if there are many inputs.
  group = (u64(bits.columns - 1).bit_width() - 4).clamp(1, 7)
  var sums = List<Sum>(), first: Size = 0
  while first < bits.rows.size {
    count = min(group, bits.rows.size - first)
    add_group(edit sums, bits, first, count)
    first += count
  }

  Checker { bits, sums }
}

fn add_group(edit sums: List<Sum>, bits: BitMatrix, first: Size, count: Size) {
  require count <= 7, first + count <= bits.rows.size
  proved require cover(sums, bits, first)
  claim cover(sums, bits, first + count)

  patterns = patterns_of(bits.rows[first..first + count], bits.columns)
  by_pattern = columns_by_pattern(patterns, count)
  for pattern, sources in by_pattern {
    invariant every row in 0..bits.rows.size {
      every column in 0..bits.columns {
        is_odd(taken_from(sums, bits.columns + row), column)
          == (is_odd(bits.rows[row], column)
            and (row < first or (row < first + count and patterns[column] < pattern)))
      }
    }

    if pattern == 0 or sources.is_empty() { continue }
    sum = Sum { sources, targets: targets_of(u32(pattern), bits.columns + first, count) }
    sums.push(sum)
  }
}

// For each column, a bit for each of these rows that it goes into.
fn patterns_of(rows: [List<Size>], columns: Size) -> List<u32> {
  require rows.size <= 7
  claim result.size == columns and are_patterns(result, rows, rows.size, [])

  var patterns = List.filled(columns, u32(0))
  for n, row in rows {
    for at, column in row {
      invariant patterns.size == columns and are_patterns(patterns, rows, n, row[..at])

      patterns[column] ^= u32(1) << n
    }
  }

  patterns
}

fn columns_by_pattern(patterns: [u32], bits: Size) -> List<List<u32>> {
  require bits <= 7
  claim are_sorted_by_pattern(result, patterns)

  var by_pattern = List.filled(1 << bits, List<u32>())
  for column, pattern in patterns { by_pattern[pattern].push(u32(column)) }

  by_pattern
}

// The packets that a pattern's bits stand for.
fn targets_of(pattern: u32, first: Size, count: Size) -> List<u32> {
  require count <= 7
  claim are_targets(result, pattern, first, count)

  var targets = List<u32>()
  for n in 0..count {
    if (pattern >> n) & 1 == 1 { targets.push(u32(first + n)) }
  }

  targets
}

// Like `take_parity`, on all cores. A batch is some whole stripes.
pub fn Checker.take_in_batches(self, edit stripes: [u64], batch: Size, noise: Packet) -> Bool {
  require batch > 0, @bits.columns > 0
  claim if result { are_right(old stripes, @bits) }

  var verdicts = List.filled(stripes.size.ceil_div(batch), false)
  parallel.each_index(verdicts.size, n => {
    invariant every at in n * batch..stripes.size { stripes[at] == (old stripes)[at] }
    invariant every done in 0..n {
      if verdicts[done] { batch_is_right(old stripes, batch, done, @bits) }
    }

    verdicts[n] = @take_parity(edit stripes.chunk_up_to(n, batch), noise)
  })

  if verdicts.has(false) { return false }
  proof batches_are_right(old stripes, batch, verdicts.size, @bits)
  true
}

// Whether every output of these stripes is the XOR of its row's inputs. It replaces them by noise.
simd fn Checker.take_parity(self, edit stripes: [u64], noise: Packet) -> Bool {
  claim if result { are_right(old stripes, @bits) }

  size = (@bits.columns + @bits.rows.size) * packet_words
  if stripes.size % size != 0 { panic("the stripes are whole") }
  work = @sums.sum(sum => sum.sources.size)
  var wrong_bits = [u64(0); 8]
  for n in 0..stripes.size / size {
    invariant every at in n * size..stripes.size { stripes[at] == (old stripes)[at] }
    invariant if is_clear(wrong_bits) {
      every done in 0..n { is_right(stripe_of(old stripes, done, size), @bits) }
    }

    @take_stripe(edit stripes[n * size..], edit wrong_bits, noise, work)
  }

  wrong_bits == [u64(0); 8]
}

// The stripe is the start of `words`. The rest is only fetched.
inline fn Checker.take_stripe(
  self,
  edit words: [u64],
  edit wrong_bits: [u64; 8],
  noise: Packet,
  work: Size,
) {
  proved require stripe_words(@bits) <= words.size
  claim every n in stripe_words(@bits)..words.size { words[n] == (old words)[n] }
  claim if is_clear(wrong_bits) {
    is_clear(old wrong_bits) and is_right((old words)[..stripe_words(@bits)], @bits)
  }

  size = @bits.columns + @bits.rows.size
  spec start = (old words)[..stripe_words(@bits)]
  var ahead = Ahead.new(size, size, work)
  for n, sum in @sums {
    // The inputs stay as they were, and each output has lost just the sums so far.
    invariant only_outputs_differ(words, old words, @bits)
    invariant have_lost(words, start, @sums[..n], @bits)

    spec before = words
    total = add_up(sum.sources, words, edit ahead)
    take_out(total, sum.targets, edit words)
    proof one_more_taken(words, before, old words, @sums[..n + 1], total, @bits)
  }

  spec left = words
  take_outputs(edit words, @bits.columns, size, edit wrong_bits, noise)
  proof nothing_left_is_right(left, start, @sums, @bits)
}

inline fn add_up(sources: [u32], words: [u64], edit ahead: Ahead) -> Packet {
  claim every at in 0..packet_words { lane(result, at) == xor_at(sources, words, at) }

  var total = packets.zeros()
  for source in sources {
    add(edit total, words, source)
    ahead.advance(words)
  }

  total
}

inline fn take_out(total: Packet, targets: [u32], edit words: [u64]) {
  claim is_taken_out(words, old words, total, targets)

  for n, target in targets {
    invariant is_taken_out(words, old words, total, targets[..n])

    var rest = copy total
    add(edit rest, words, target)
    store(edit words, target, rest)
  }
}

// Notes any bits that are left in these packets, and replaces them by noise.
inline fn take_outputs(
  edit words: [u64],
  first: Size,
  end: Size,
  edit wrong_bits: [u64; 8],
  noise: Packet,
) {
  claim every n in end * packet_words..words.size { words[n] == (old words)[n] }
  claim if is_clear(wrong_bits) { is_clear(old wrong_bits) and are_zero(old words, first, end) }

  for output in first..end {
    invariant every n in min(output, end) * packet_words..words.size { words[n] == (old words)[n] }
    invariant if is_clear(wrong_bits) {
      is_clear(old wrong_bits) and are_zero(old words, first, output)
    }

    var rest = packets.zeros()
    add(edit rest, words, output)
    packets.gather_ones(edit wrong_bits, rest)
    store(edit words, output, noise)
  }
}
