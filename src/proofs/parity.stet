// What the checker's parts do. XOR cancels in pairs, so it's enough that each output has each of
// its row's inputs taken out of it an odd number of times, and each other input an even number.
part of parity

spec fn is_odd(items: [Int], item: Int) -> Bool { items.count_of(item) % 2 == 1 }

// All the inputs that these sums take out of an output.
spec fn taken_from(sums: [Sum], output: Int) -> [Int] {
  last = sums.last() else return []
  before = taken_from(sums[..sums.size - 1], output)
  if is_odd(last.targets, output) { before + last.sources } else { before }
}

// The sums are right for the first rows, and leave the others alone.
spec fn cover(sums: [Sum], bits: BitMatrix, rows: Int) -> Bool {
  are_in_range(sums, bits) and every row in 0..bits.rows.size {
    every column in 0..bits.columns {
      is_odd(taken_from(sums, bits.columns + row), column)
        == (row < rows and is_odd(bits.rows[row], column))
    }
  }
}

spec fn are_in_range(sums: [Sum], bits: BitMatrix) -> Bool {
  every sum in sums {
    (every source in sum.sources { source < bits.columns })
      and every target in sum.targets { bits.columns <= target < bits.columns + bits.rows.size }
  }
}

// The patterns have the bits of the first `done` rows, and of a part of the next one.
spec fn are_patterns(patterns: [u32], rows: [List<Size>], done: Int, next: [Int]) -> Bool {
  every column in 0..patterns.size {
    every n in 0..rows.size {
      has_bit32(patterns[column], n)
        == if n < done { is_odd(rows[n], column) } else { n == done and is_odd(next, column) }
    }
  }
}

spec fn are_sorted_by_pattern(lists: [List<u32>], patterns: [u32]) -> Bool {
  (every pattern in patterns { pattern < lists.size }) and every pattern in 0..lists.size {
    (every column in lists[pattern] { column < patterns.size }) and every column: Size {
      is_odd(lists[pattern], column) == (column < patterns.size and patterns[column] == pattern)
    }
  }
}

spec fn are_targets(targets: [u32], pattern: u32, first: Int, count: Int) -> Bool {
  (every target in targets { first <= target < first + count }) and every packet: Int {
    is_odd(targets, packet)
      == (first <= packet < first + count and has_bit32(pattern, packet - first))
  }
}

spec fn is_clear(found: [u64; 8]) -> Bool {
  every k in 0..8 { found[k] == 0 }
}

spec fn are_zero(words: [u64], first: Int, end: Int) -> Bool {
  every packet in first..end {
    every at in 0..packet_words { word(words, packet, at) == 0 }
  }
}

spec fn only_outputs_differ(words: [u64], start: [u64], bits: BitMatrix) -> Bool {
  words.size == start.size and every n in 0..words.size {
    bits.columns * packet_words <= n < stripe_words(bits) or words[n] == start[n]
  }
}

// Each output has had just these sums taken out of it.
spec fn have_lost(words: [u64], start: [u64], sums: [Sum], bits: BitMatrix) -> Bool {
  every output in bits.columns..bits.columns + bits.rows.size {
    every at in 0..packet_words {
      word(words, output, at)
        == word(start, output, at) ^ xor_at(taken_from(sums, output), start, at)
    }
  }
}

spec fn is_taken_out(words: [u64], before: [u64], total: Packet, targets: [u32]) -> Bool {
  words.size == before.size and every n in 0..words.size {
    words[n]
      == if is_odd(targets, n / packet_words) {
        before[n] ^ lane(total, n % packet_words)
      } else {
        before[n]
      }
  }
}

proof fn one_more_taken(
  words: [u64],
  before: [u64],
  original: [u64],
  sums: [Sum],
  total: Packet,
  bits: BitMatrix,
) {
  require sums.size > 0, are_in_range(sums, bits), stripe_words(bits) <= original.size
  require only_outputs_differ(before, original, bits)
  require have_lost(before, original[..stripe_words(bits)], sums[..sums.size - 1], bits)
  require every at in 0..packet_words {
    lane(total, at) == xor_at(sums[sums.size - 1].sources, before, at)
  }

  require is_taken_out(words, before, total, sums[sums.size - 1].targets)
  claim only_outputs_differ(words, original, bits)
  claim have_lost(words, original[..stripe_words(bits)], sums, bits)

  (start, last) = (original[..stripe_words(bits)], sums[sums.size - 1])
  prove every output in bits.columns..bits.columns + bits.rows.size {
    every at in 0..packet_words {
      word(words, output, at)
        == word(start, output, at) ^ xor_at(taken_from(sums, output), start, at)
    }
  } by {
    xors_regroup(
      word(start, output, at),
      xor_at(taken_from(sums[..sums.size - 1], output), start, at),
      lane(total, at),
    )
    xor_at_joined(taken_from(sums[..sums.size - 1], output), last.sources, start, at)
  }
}

proof fn nothing_left_is_right(left: [u64], start: [u64], sums: [Sum], bits: BitMatrix) {
  require cover(sums, bits, bits.rows.size), have_lost(left, start, sums, bits)
  claim if are_zero(left, bits.columns, bits.columns + bits.rows.size) { is_right(start, bits) }

  prove every row in 0..bits.rows.size {
    every at in 0..packet_words {
      xor_at(taken_from(sums, bits.columns + row), start, at) == xor_at(bits.rows[row], start, at)
    }
  } by {
    taken = taken_from(sums, bits.columns + row)
    takes_only_inputs(sums, bits, bits.columns + row)
    pairs_cancel(taken, bits.columns, start, at)
    pairs_cancel(bits.rows[row], bits.columns, start, at)
    same_odd_ones(taken, bits.rows[row], bits.columns, start, at)
  }
}

proof fn takes_only_inputs(sums: [Sum], bits: BitMatrix, output: Int) {
  require are_in_range(sums, bits)
  claim every source in taken_from(sums, output) { 0 <= source < bits.columns }

  if sums.size > 0 { takes_only_inputs(sums[..sums.size - 1], bits, output) }
}

proof fn xors_regroup(a: u64, b: u64, c: u64) {
  claim (a ^ b) ^ c == a ^ (b ^ c) and (a ^ b) ^ c == (a ^ c) ^ b and (a ^ b) ^ b == a
}

proof fn xor_at_joined(a: [Int], b: [Int], words: [u64], at: Int) {
  claim xor_at(a + b, words, at) == xor_at(a, words, at) ^ xor_at(b, words, at)

  if b.last() is some(last) {
    rest = b[..b.size - 1]
    xor_at_joined(a, rest, words, at)
    xors_regroup(xor_at(a, words, at), xor_at(rest, words, at), word(words, last, at))
  }
}

// The XOR of those of the first `count` packets that are listed an odd number of times.
spec fn xor_of_odd(sources: [Int], count: Int, words: [u64], at: Int) -> u64 {
  if count <= 0 { return 0 }
  before = xor_of_odd(sources, count - 1, words, at)
  if is_odd(sources, count - 1) { before ^ word(words, count - 1, at) } else { before }
}

proof fn pairs_cancel(sources: [Int], count: Int, words: [u64], at: Int) {
  require every source in sources { 0 <= source < count }
  decreases sources.size
  claim xor_at(sources, words, at) == xor_of_odd(sources, count, words, at)

  odd_ones_step(sources, count, words, at)
  if sources.size > 0 { pairs_cancel(sources[..sources.size - 1], count, words, at) }
}

proof fn odd_ones_step(sources: [Int], count: Int, words: [u64], at: Int) {
  decreases count
  claim xor_of_odd(sources, count, words, at)
    == if sources.last() is some(last) {
      xor_of_odd(sources[..sources.size - 1], count, words, at)
        ^ if 0 <= last < count { word(words, last, at) } else { 0 }
    } else {
      0
    }

  if count > 0 {
    odd_ones_step(sources, count - 1, words, at)
    if sources.last() is some(last) {
      rest = sources[..sources.size - 1]
      prove is_odd(sources, count - 1) == (is_odd(rest, count - 1) != (last == count - 1))
      xors_regroup(
        xor_of_odd(rest, count - 1, words, at),
        word(words, last, at),
        word(words, count - 1, at),
      )
    }
  }
}

proof fn same_odd_ones(a: [Int], b: [Int], count: Int, words: [u64], at: Int) {
  require every source in 0..count { is_odd(a, source) == is_odd(b, source) }
  decreases count
  claim xor_of_odd(a, count, words, at) == xor_of_odd(b, count, words, at)

  if count > 0 { same_odd_ones(a, b, count - 1, words, at) }
}

// Right stripes with more right stripes after them.
proof fn batches_join(words: [u64], middle: Int, end: Int, bits: BitMatrix) {
  require 0 <= middle <= end <= words.size
  require are_right(words[..middle], bits), are_right(words[middle..end], bits)
  claim are_right(words[..end], bits)

  size = stripe_words(bits)
  (count, more) = (middle / size, (end - middle) / size)
  prove every n in 0..count + more { is_right(stripe_of(words[..end], n, size), bits) } by {
    // Each stripe is in one part or the other.
    if n < count {
      stripe_of_part(words, 0, middle, end, n, size)
    } else {
      stripe_of_part(words, count, end, end, n - count, size)
    }
  }
}

proof fn stripe_of_part(words: [u64], skipped: Int, end: Int, limit: Int, n: Int, size: Int) {
  require size > 0, skipped >= 0, n >= 0, (skipped + n + 1) * size <= end <= limit <= words.size
  claim stripe_of(words[skipped * size..end], n, size)
    == stripe_of(words[..limit], skipped + n, size)
}

proof fn batches_are_right(words: [u64], batch: Int, count: Int, bits: BitMatrix) {
  require batch > 0,
    count >= 0,
    count == 0 or (count - 1) * batch <= words.size,
    stripe_words(bits) > 0
  require every n in 0..count { batch_is_right(words, batch, n, bits) }
  decreases count
  claim are_right(words[..min(count * batch, words.size)], bits)

  if count > 0 {
    batches_are_right(words, batch, count - 1, bits)
    batches_join(words, (count - 1) * batch, min(count * batch, words.size), bits)
  }
}

spec fn batch_is_right(words: [u64], batch: Int, n: Int, bits: BitMatrix) -> Bool {
  (first, end) = (n * batch, min(n * batch + batch, words.size))
  0 <= first <= end and are_right(words[first..end], bits)
}
