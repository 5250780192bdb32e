import random
import ./field { Width }
import ./slow_scaling
import ./samples

fn expect_slow_choice(field: Field, line: [u32]) {
  var factor: Factor = 1
  _ = slow_scaling.improve(edit factor, field, line)
  ones = slow_scaling.ones(field, line.map(element => field.multiply(element, factor)))
  expect Chooser.new(field).best_factor(line) == (factor, ones)
}

test "counting side by side matches counting each product" (
  width: Width,
  is_standard: Bool,
  length: u8,
  seed: u32,
) {
  var rng = random.new(seed)
  field = samples.any_field(width, is_standard, edit rng)
  expect_slow_choice(field, List.filled_by(1 + length % 20, _ => u32(rng.below(field.order()))))
}

test "lines that fill the narrow sums, and lines that take several" {
  field = Field.standard(each(3, 8, 9))
  var rng = random.new(1)
  length = each(most_at_once, most_at_once + 1, 5 * most_at_once)
  expect_slow_choice(field, List.filled_by(length, _ => u32(rng.below(field.order()))))
}
