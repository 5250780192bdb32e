import random
import ./samples { Sample }

fn extracted(inputs: Size, rows: [List<Size>]) -> Circuit {
  var rng = random.new(1)
  extract_pairs(Circuit { inputs, outputs: rows }, edit rng)
}

test "the commonest pair goes first, and a temporary can be part of another" {
  found = extracted(5, [[0, 1, 2, 3], [0, 1, 2], [0, 1, 4]])
  expect found.temps.map(terms => terms.sorted()) == [[0, 1], [2, 5]]
  expect found.outputs == [[3, 6], [6], [4, 5]]
}

test "terms that are always together make one temporary" {
  found = extracted(5, [[0, 1, 2, 3], [0, 1, 2, 4]])
  expect found.temps.map(terms => terms.sorted()) == [[0, 1, 2]]
}

test "the rows keep their values, and no two have a pair in common" (sample: Sample) {
  bits = sample.matrix().to_bits()
  found = extracted(bits.columns, bits.rows)
  expect found.without_temps(_ => true).outputs.map(terms => terms.sorted()) == bits.rows
  expect found.use_counts()[bits.columns..].all(count => count >= 2)
  for row, terms in found.outputs {
    for other in found.outputs[..row] { expect terms.count(term => other.has(term)) <= 1 }
  }
}
