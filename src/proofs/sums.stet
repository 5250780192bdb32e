// A row's parity is linear in the row.
part of sums

proof fn last_term(field: Field, row: [u32], values: [u32]) {
  require 0 < row.size <= values.size
  claim parity(field, row, values)
    == parity(field, row[..row.size - 1], values)
      ^ product(field, values[row.size - 1], row[row.size - 1])
}

proof fn moves_last(a: u32, b: u32, added: u32) {
  claim (a ^ added) ^ b == (a ^ b) ^ added and a ^ (b ^ added) == (a ^ b) ^ added
}

proof fn regroups(a: u32, b: u32, c: u32, d: u32) { claim (a ^ b) ^ (c ^ d) == (a ^ c) ^ (b ^ d) }

proof fn distributes_over_entries(field: Field, value: u32, a: u32, b: u32) {
  require is_element(field, value), is_element(field, a), is_element(field, b)
  claim product(field, value, a ^ b) == product(field, value, a) ^ product(field, value, b)

  // `distributes` is about the first factor, so each of the three products is turned around.
  commutes(field, value, b)
  commutes(field, value, a)
  commutes(field, value, a ^ b)
  distributes(field, a, b, value)
}

proof fn entry_adds(field: Field, was: [u32], now: [u32], at: Size, factor: u32, values: [u32]) {
  require now.size == was.size, was.size <= values.size, at < values.size
  require are_elements(field, was), are_elements(field, values), is_element(field, factor)
  require every j in 0..was.size {
    now[j] == if j == at { was[j] ^ factor } else { was[j] }
  }

  claim parity(field, now, values)
    == parity(field, was, values)
      ^ if at < was.size { product(field, values[at], factor) } else { 0 }

  if was.size > 0 {
    j = was.size - 1
    entry_adds(field, was[..j], now[..j], at, factor, values)
    distributes_over_entries(field, values[j], was[j], factor)
    last_term(field, was, values)
    last_term(field, now, values)
    moves_last(
      parity(field, was[..j], values),
      product(field, values[j], was[j]),
      product(field, values[at], factor),
    )
  }
}

proof fn multiple_adds(
  field: Field,
  was: [u32],
  now: [u32],
  row: [u32],
  factor: u32,
  values: [u32],
) {
  require now.size == was.size, row.size == was.size, was.size <= values.size
  require are_elements(field, was), are_elements(field, row), are_elements(field, values)
  require is_element(field, factor)
  require every j in 0..was.size { now[j] == was[j] ^ product(field, row[j], factor) }
  claim parity(field, now, values)
    == parity(field, was, values) ^ product(field, parity(field, row, values), factor)

  zero_absorbs(field, factor)
  if was.size > 0 {
    j = was.size - 1
    multiple_adds(field, was[..j], now[..j], row[..j], factor, values)
    distributes_over_entries(field, values[j], was[j], product(field, row[j], factor))
    associates(field, values[j], row[j], factor)
    distributes(field, parity(field, row[..j], values), product(field, values[j], row[j]), factor)
    last_term(field, was, values)
    last_term(field, now, values)
    last_term(field, row, values)
    regroups(
      parity(field, was[..j], values),
      product(field, parity(field, row[..j], values), factor),
      product(field, values[j], was[j]),
      product(field, product(field, values[j], row[j]), factor),
    )
  }
}
