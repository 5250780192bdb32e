import random
import ./slow_scaling
import ./samples { LargeSample, Sample }

fn descended(given: Matrix, freedom: Freedom, seed: u32) -> Scaling {
  var rng = random.new(seed)
  Scaler.new(given, freedom).sparse_scaling(edit rng).scaling
}

fn total_ones(matrix: Matrix) -> Int {
  matrix.rows.sum(row => slow_scaling.ones(matrix.field, row))
}

test "the ones that are counted are those of the bits" (sample: Sample) {
  matrix = sample.matrix()
  expect total_ones(matrix) == matrix.to_bits().rows.sum(row => row.size)
}

fn expect_slow_scaling(given: Matrix, freedom: Freedom, seed: u32) {
  var rng = random.new(seed), slow_rng = random.new(seed)
  found = Scaler.new(given, freedom).sparse_scaling(edit rng)
  expect found.scaling == slow_scaling.sparse_scaling(given, freedom, edit slow_rng)
  expect found.entries == found.scaling.apply(given).rows.flatten()
  expect rng.next() == slow_rng.next()
}

test "the scaling is the slow model's" (sample: Sample, freedom: Freedom) {
  expect_slow_scaling(sample.matrix(), freedom, sample.seed)
}

test "the scaling of a large matrix is the slow model's" (sample: LargeSample, freedom: Freedom) {
  expect_slow_scaling(sample.matrix(), freedom, sample.seed)
}

test "a row of equal elements becomes a row of 1s, in a field of any size" {
  width = each(4, 8, 9, 16, 32)
  given = Matrix { field: Field.standard(width), columns: 3, rows: [[13, 13, 0]] }
  expect descended(given, each(Freedom.rows, Freedom.both), 1).apply(given).rows == [[1, 1, 0]]
}

test "only what may be scaled is" (sample: Sample) {
  given = sample.matrix()
  expect descended(given, :off, sample.seed).apply(given) == given
  by_rows = descended(given, :rows, sample.seed)
  expect by_rows.columns.all(factor => factor == 1)
  expect total_ones(by_rows.apply(given)) <= total_ones(given)
}

// Whether these two parity shards can repair the loss of these two data shards.
fn repairs(matrix: Matrix, a: Int, b: Int, x: Int, y: Int) -> Bool {
  matrix.field.multiply(matrix.rows[a][x], matrix.rows[b][y])
    != matrix.field.multiply(matrix.rows[a][y], matrix.rows[b][x])
}

test "the same losses of one shard or two can be repaired" (sample: Sample) {
  given = sample.matrix()
  scaled = descended(given, :both, sample.seed).apply(given)
  for a in 0..given.rows.size {
    for x in 0..given.columns {
      expect (scaled.rows[a][x] == 0) == (given.rows[a][x] == 0)
      for b in 0..a {
        for y in 0..x {
          expect repairs(scaled, a, b, x, y) == repairs(given, a, b, x, y)
        }
      }
    }
  }
}

test "dividing by a row leaves it with only 0s and 1s" (sample: LargeSample, pick: Size) {
  given = sample.matrix()
  row = pick % given.rows.size
  division = dividing_by_row(given, row)
  expect division.apply(given).rows[row] == given.rows[row].map(entry => min(entry, 1))
  expect division.makes_plain(given, row)
}
