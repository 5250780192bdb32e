import ./matrix { BitMatrix }
import ./plain_reuse
import ./samples { LargeSample, Sample }

const staircase = BitMatrix {
  columns: 5,
  rows: [[0, 1, 2, 3, 4], [0, 1, 2], [0, 1, 2, 3], [0, 1, 2]],
}

test "each row builds on the nearest one that's finished" {
  reused = reuse_outputs(samples.packed(staircase), 100)
  expect reused.table.lists().nested() == [[4], [0, 1, 2], [3], []]
  expect reused.reuses.map(reuse => (reuse.output, reuse.finished)) == [(3, 1), (2, 1), (0, 2)]
}

test "a lower limit leaves out the smaller savings" {
  expect reuse_outputs(samples.packed(staircase), 35).reuses == [Reuse { output: 3, finished: 1 }]
  expect reuse_outputs(samples.packed(staircase), 0).table.lists().nested() == staircase.rows
}

fn expect_plain_choices(bits: BitMatrix, limit: Percent) {
  (reused, plain) =
    (reuse_outputs(samples.packed(bits), limit), plain_reuse.reuse_outputs(bits, limit))
  expect reused.reuses == plain.reuses
  expect reused.table.lists().nested() == plain.outputs
}

test "the choices are the plain version's" (sample: Sample, limit: Percent) {
  expect_plain_choices(sample.matrix().to_bits(), limit)
}

test "the choices for a large matrix are the plain version's" (
  sample: LargeSample,
  limit: Percent,
) {
  expect_plain_choices(sample.matrix().to_bits(), limit)
}
