import ./field { Field }
import ./samples

fn shortest(given: Matrix, freedom: Freedom, scratch: Size) -> Schedule {
  optimize(given, Search { scratch, freedom, tries: 3, seed: 0 }).plan
}

// The rules would all hold of the direct method, so these say that the search achieves something.
test "each technique shortens a Cauchy code of 6 + 3 shards" {
  given = samples.cauchy(8, 6, 3)
  expect given.to_bits().direct_xors() == 518
  expect shortest(given, :off, 0).xors() <= 371
  expect shortest(given, :off, 1).xors() <= 245
  expect shortest(given, :off, 16).xors() <= 222
  expect shortest(given, :both, 16).xors() <= 180
}

test "few of a generous limit's buffers are used" {
  expect shortest(samples.cauchy(8, 10, 4), :off, 1000).scratch <= 10
}

test "a matrix that can't be improved is left as it is" {
  given = Matrix { field: Field.standard(8), columns: 3, rows: [[1, 1, 1], [0, 0, 0]] }
  found = optimize(given, Search { scratch: 4, freedom: :both, tries: 3, seed: 0 })
  expect found.scaling == Scaling.identity(given)
  expect found.plan == schedule.direct(given.to_bits())
}
