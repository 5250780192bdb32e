import random
import ./field { Width }
import ./matrix { Matrix }
import ./samples

test "the packed bits are the matrix's" (width: Width, is_standard: Bool, length: u8, seed: u32) {
  var rng = random.new(seed)
  (field, columns) = (samples.any_field(width, is_standard, edit rng), 1 + length % 40)
  rows = List.filled_by(2, _ => List.filled_by(columns, _ => u32(rng.below(field.order()))))
  expect expand(field, rows.flatten(), columns).lists().nested()
    == Matrix { field, columns, rows }.to_bits().rows
}

test "adding columns keeps the bits" {
  bits = samples.cauchy(8, 3, 2).to_bits()
  var table = samples.packed(bits)
  for _ in 0..4 * block_bits { table.add_column() }
  table.toggle(15, table.columns - 1)
  expect table.lists().nested() == bits.rows[..15] + [bits.rows[15] + [table.columns - 1]]
  expect table.ones(15) == bits.rows[15].size + 1
}
