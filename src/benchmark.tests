import ./check
import ./optimizer { Search }
import ./samples { Sample }

test "taking the XORs one at a time changes neither them nor the result" (sample: Sample) {
  found =
    optimizer.optimize(sample.matrix(), Search { scratch: 2, freedom: :off, tries: 1, seed: 0 })
  split = found.plan.in_pairs()
  expect split.steps.all(step => step.sources.size <= 2)
  expect split.xors() == found.plan.xors()
  expect check.passes(split, found.matrix.to_bits())
}

test "the data is rounded up to whole stripes" {
  given = samples.cauchy(3, 2, 2)
  found = optimizer.optimize(given, Search { scratch: 2, freedom: :both, tries: 1, seed: 0 })
  stripe = 6 * engine.packet_bytes
  expect measure(given, found, stripe, 0).bytes == stripe
  expect measure(given, found, stripe + 1, 0).bytes == 2 * stripe
}
