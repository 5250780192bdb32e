import ./matrix { BitMatrix }
import ./slow_reuse
import ./samples { LargeSample, Sample }

const staircase = BitMatrix {
  columns: 5,
  rows: [[0, 1, 2, 3, 4], [0, 1, 2], [0, 1, 2, 3], [0, 1, 2]],
}

test "each row builds on the nearest one that's finished" {
  reused = reuse_outputs(samples.packed(staircase), 100)
  expect reused.table.lists().nested() == [[4], [0, 1, 2], [3], []]
  expect reused.reuses.map(reuse => (reuse.output, reuse.finished)) == [(3, 1), (2, 1), (0, 2)]
}

test "a lower limit leaves out the smaller savings" {
  expect reuse_outputs(samples.packed(staircase), 35).reuses == [Reuse { output: 3, finished: 1 }]
  expect reuse_outputs(samples.packed(staircase), 0).table.lists().nested() == staircase.rows
}

fn expect_slow_choices(bits: BitMatrix, limit: Percent) {
  (reused, slow) =
    (reuse_outputs(samples.packed(bits), limit), slow_reuse.reuse_outputs(bits, limit))
  expect reused.reuses == slow.reuses
  expect reused.table.lists().nested() == slow.outputs
}

test "the choices are the slow model's" (sample: Sample, limit: Percent) {
  expect_slow_choices(sample.matrix().to_bits(), limit)
}

test "the choices for a large matrix are the slow model's" (sample: LargeSample, limit: Percent) {
  expect_slow_choices(sample.matrix().to_bits(), limit)
}
