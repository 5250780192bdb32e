const staircase = BitMatrix {
  columns: 5,
  rows: [[0, 1, 2, 3, 4], [0, 1, 2], [0, 1, 2, 3], [0, 1, 2]],
}

test "each row builds on the nearest one that's finished" {
  reused = reuse_outputs(staircase, 100)
  expect reused.outputs == [[4], [0, 1, 2], [3], []]
  expect reused.reuses.map(reuse => (reuse.output, reuse.finished)) == [(3, 1), (2, 1), (0, 2)]
}

test "a lower limit leaves out the smaller savings" {
  expect reuse_outputs(staircase, 35).reuses == [Reuse { output: 3, finished: 1 }]
  expect reuse_outputs(staircase, 0).outputs == staircase.rows
}
