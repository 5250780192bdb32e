import ./schedule
import ./samples { Sample }

// Buffers 0 to 2 are inputs, 3 and 4 are outputs, and 5 is scratch.
fn accepts(steps: [(Size, List<Size>)]) -> Bool {
  plan = Schedule {
    inputs: 3,
    outputs: 2,
    scratch: 1,
    steps: steps.map(((target, sources)) => Step { target, sources }),
  }

  passes(plan, BitMatrix { columns: 3, rows: [[0, 1], [0, 1, 2]] })
}

test "right schedules pass, even if terms cancel" {
  expect accepts([(5, [0, 1]), (3, [5]), (4, [5, 2])])
  expect accepts([(4, [0, 1, 2]), (3, [4, 2])])
  expect accepts([(3, []), (3, [3, 0]), (3, [3, 1]), (4, [3, 2])])
}

test "wrong schedules don't" {
  expect not accepts([(3, [0, 1])])  // An output is never written.
  expect not accepts([(3, [3, 0, 1]), (4, [0, 1, 2])])  // This takes an output to start as zeros.
  expect not accepts([(3, [0, 1]), (4, [5, 2]), (5, [0, 1])])  // Scratch is read too early.
  expect not accepts([(5, [0, 1]), (3, [5]), (5, [2]), (4, [5, 2])])  // It's overwritten too early.
  expect not accepts([(0, [0, 1]), (3, [0]), (4, [0, 2])])  // An input is overwritten.
  expect not accepts([(6, [0, 1]), (3, [6]), (4, [6, 2])])  // This is a second scratch buffer.
  expect not accepts([(3, [0]), (3, [1, 3]), (4, [3, 2])])  // A step overwrites its own source.
}

test "a schedule for a matrix of another shape doesn't" {
  plan = schedule.direct(BitMatrix { columns: 2, rows: [[0], [1]] })
  expect not passes(plan, BitMatrix { columns: 3, rows: [[0], [1]] })
  expect not passes(plan, BitMatrix { columns: 2, rows: [[0]] })
}

test "the direct method passes, but not with one source more" (
  sample: Sample,
  at: u16,
  extra: u16,
) {
  bits = sample.matrix().to_bits()
  var plan = schedule.direct(bits)
  expect passes(plan, bits)
  plan.steps[Int(at) % plan.steps.size].sources.push(Int(extra) % plan.inputs)
  expect not passes(plan, bits)
}
