import random
import ./matrix { BitMatrix }
import ./slow_pairs
import ./samples { LargeSample, Sample }

fn extracted(inputs: Size, rows: [List<Size>]) -> Circuit {
  var rng = random.new(1)
  table = samples.packed(BitMatrix { columns: inputs, rows })
  extract_pairs(Reused { table }, edit rng).circuit()
}

test "the commonest pair goes first, and a temporary can be part of another" {
  found = extracted(5, [[0, 1, 2, 3], [0, 1, 2], [0, 1, 4]])
  expect found.temps.map(terms => terms.sorted()) == [[0, 1], [2, 5]]
  expect found.outputs == [[3, 6], [6], [4, 5]]
}

test "terms that are always together make one temporary" {
  found = extracted(5, [[0, 1, 2, 3], [0, 1, 2, 4]])
  expect found.temps.map(terms => terms.sorted()) == [[0, 1, 2]]
}

test "the rows keep their values, and no two have a pair in common" (sample: Sample) {
  bits = sample.matrix().to_bits()
  found = extracted(bits.columns, bits.rows)
  expect found.without_temps(_ => true).outputs.map(terms => terms.sorted()) == bits.rows
  expect found.use_counts()[bits.columns..].all(count => count >= 2)
  for row, terms in found.outputs {
    for other in found.outputs[..row] { expect terms.count(term => other.has(term)) <= 1 }
  }
}

fn expect_slow_pairs(bits: BitMatrix, seed: u32) {
  var rng = random.new(seed), slow_rng = random.new(seed)
  start = Circuit { inputs: bits.columns, outputs: bits.rows }
  expect extract_pairs(Reused { table: samples.packed(bits) }, edit rng).circuit()
    == slow_pairs.extract_pairs(start, edit slow_rng)
  expect rng.next() == slow_rng.next()
}

test "the pairs are the slow model's" (sample: Sample) {
  expect_slow_pairs(sample.matrix().to_bits(), sample.seed)
}

test "a large matrix's rows keep their values, and its pairs are the slow model's" (
  sample: LargeSample,
) {
  bits = sample.matrix().to_bits()
  found = extracted(bits.columns, bits.rows)
  expect found.without_temps(_ => true).outputs.map(terms => terms.sorted()) == bits.rows
  expect_slow_pairs(bits, sample.seed)
}

// These take several blocks, and counts of every width.
test "the pairs of wide, sparse and tall matrices are the slow model's" {
  (rows, columns, ones) =
    each((12, 1100, 300), (300, 1600, 3), (700, 500, 2), (1100, 6, 5), (200, 40, 20))
  var rng = random.new(1)
  all_columns = List.filled_by(columns, column => Size(column))
  picked = List.filled_by(rows, _ => rng.sample(all_columns, ones).sorted())
  expect_slow_pairs(BitMatrix { columns, rows: picked }, 1)
}

// A count needs one more bit at each power of two.
test "the pairs are the slow model's when a count just fits its bits, and when it just doesn't" {
  rows = (1 << each(2..=9)) - each(1, 0)
  shared: List<Size> = [0, 1, 2]
  expect_slow_pairs(BitMatrix { columns: 3, rows: List.filled(rows, shared) }, 1)
}

// Empty rows make lists the smaller form, as soon as the values fill a block.
test "the pairs are the slow model's when the rows are kept as lists" (
  sample: Sample,
  is_from_start: Bool,
) {
  bits = sample.matrix().to_bits()
  rows = bits.rows + List.filled(bits.rows.size * bits.columns, List<Size>())
  expect_slow_pairs(BitMatrix { columns: if is_from_start { 512 } else { 510 }, rows }, sample.seed)
}
