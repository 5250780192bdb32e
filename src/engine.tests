import ./optimizer { Search }
import ./samples { Sample }
import ./schedule

test "a run gives the plain version's parity, and leaves the data alone" (sample: Sample) {
  search = Search { scratch: 3, freedom: :off, tries: 1, seed: sample.seed }
  (bits, plan) = (sample.matrix().to_bits(), optimizer.optimize(sample.matrix(), search).plan)
  var rng = random.new(sample.seed)
  before = Memory.random(plan, 2, edit rng)
  var memory = copy before
  for method in [plan, schedule.direct(bits)] {
    memory.spoil_results(edit rng)
    expect not memory.has_parity(bits)
    memory.run(memory.compile(method))
    expect memory.has_parity(bits)
  }

  for stripe in 0..2 {
    first = memory.first_input(stripe)
    expect memory.packets[first..first + plan.inputs] == before.packets[first..first + plan.inputs]
  }
}

test "one wrong bit at the very end is noticed" {
  bits = samples.cauchy(4, 3, 2).to_bits()
  plan = schedule.direct(bits)
  var rng = random.new(1)
  var memory = Memory.random(plan, 3, edit rng)
  memory.run(memory.compile(plan))
  memory.packets[memory.packets.size - 1][rows - 1][7] ^= 1
  expect not memory.has_parity(bits)
}
