import ./circuit { Reuse }

fn steps_of(plan: Schedule) -> List<(Size, List<Size>)> {
  plan.steps.map(step => (step.target, step.sources))
}

test "outputs take in a temporary before its buffer is used again" {
  // The terms 4 and 5 are temporaries. The buffers 4 and 5 are outputs, and 6 is scratch.
  plan = assign(Circuit { inputs: 4, temps: [[0, 1], [2, 4]], outputs: [[3, 4], [4, 5]] })
  expect plan.scratch == 1
  expect steps_of(plan) == [(6, [0, 1]), (4, [3, 6]), (5, [6]), (6, [6, 2]), (5, [5, 6])]
}

test "a temporary keeps its buffer until its last reader" {
  plan = assign(Circuit { inputs: 4, temps: [[0, 1], [2, 3], [4, 5]], outputs: [[6]] })
  expect plan.scratch == 2
  expect steps_of(plan) == [(5, [0, 1]), (6, [2, 3]), (5, [5, 6]), (4, [5])]
}

test "an output is finished before it's reused, and an empty one is cleared" {
  reuses = [Reuse { output: 0, finished: 1 }]
  plan = assign(Circuit { inputs: 3, outputs: [[2], [0, 1], []], reuses })
  expect steps_of(plan) == [(4, [0, 1]), (5, []), (3, [2, 4])]
}
