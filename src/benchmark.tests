import ./optimizer { Search }
import ./samples

test "the data is rounded up to whole stripes" {
  given = samples.cauchy(3, 2, 2)
  found = optimizer.optimize(given, Search { scratch: 2, freedom: :both, tries: 1, seed: 0 })
  stripe = 6 * engine.packet_bytes
  expect measure(given, found, stripe, 0).bytes == stripe
  expect measure(given, found, stripe + 1, 0).bytes == 2 * stripe
}
