import ./samples

test "the default is 255 tries for a small matrix, and 3 for a large one" {
  expect default_tries(samples.cauchy(8, 10, 4)) == 255
  expect default_tries(samples.cauchy(8, 128, 128)) == 3
}
