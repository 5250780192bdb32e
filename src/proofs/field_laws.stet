// The laws of `product`. They show that it's multiplication, and the other proofs are built on
// them.
part of field

pub proof fn sum_is_element(field: Field, a: u32, b: u32) {
  require is_element(field, a), is_element(field, b)
  claim is_element(field, a ^ b)
}

pub proof fn doubling_distributes(field: Field, a: u32, b: u32) {
  claim doubled(field, a ^ b) == doubled(field, a) ^ doubled(field, b)
}

pub proof fn doubling_commutes(field: Field, a: u32, b: u32) {
  decreases b
  claim product(field, doubled(field, a), b) == doubled(field, product(field, a, b))

  if b != 0 {
    doubling_commutes(field, a, b >> 1)
    doubling_distributes(
      field,
      doubled(field, product(field, a, b >> 1)),
      if b & 1 == 1 { a } else { 0 },
    )
  }
}

pub proof fn distributes(field: Field, a: u32, b: u32, c: u32) {
  decreases c
  claim product(field, a ^ b, c) == product(field, a, c) ^ product(field, b, c)

  if c != 0 {
    distributes(field, a, b, c >> 1)
    doubling_distributes(field, product(field, a, c >> 1), product(field, b, c >> 1))
  }
}

pub proof fn zero_absorbs(field: Field, a: u32) {
  decreases a
  claim product(field, 0, a) == 0 and product(field, a, 0) == 0

  if a != 0 { zero_absorbs(field, a >> 1) }
}

pub proof fn one_is_neutral(field: Field, a: u32) {
  require is_element(field, a)
  decreases a
  claim product(field, 1, a) == a and product(field, a, 1) == a

  if a != 0 { one_is_neutral(field, a >> 1) }
}

pub proof fn factors_swap(field: Field, a: u32, b: u32, c: u32) {
  decreases c
  claim product(field, product(field, a, b), c) == product(field, product(field, a, c), b)

  zero_absorbs(field, b)
  if c != 0 {
    factors_swap(field, a, b, c >> 1)
    doubling_commutes(field, product(field, a, c >> 1), b)
    distributes(field, doubled(field, product(field, a, c >> 1)), if c & 1 == 1 { a } else { 0 }, b)
  }
}

pub proof fn commutes(field: Field, a: u32, b: u32) {
  require is_element(field, a), is_element(field, b)
  claim product(field, a, b) == product(field, b, a)

  one_is_neutral(field, a)
  one_is_neutral(field, b)
  factors_swap(field, 1, a, b)
}

pub proof fn associates(field: Field, a: u32, b: u32, c: u32) {
  require is_element(field, a), is_element(field, b), is_element(field, c)
  claim product(field, product(field, a, b), c) == product(field, a, product(field, b, c))

  factors_swap(field, b, a, c)
  commutes(field, a, product(field, b, c))
}

spec fn bits_from(b: u32, bit: Int) -> u32 {
  if 0 <= bit < 32 { b >> bit } else { 0 }
}

proof fn lowest_bit_splits(field: Field, a: u32, b: u32, bit: Int) {
  require 0 <= bit < 32
  claim product(field, a, bits_from(b, bit))
    == (a * ((b >> bit) & 1)) ^ product(field, doubled(field, a), bits_from(b, bit + 1))

  prove bits_from(b, bit + 1) == bits_from(b, bit) >> 1 by bits

  doubling_commutes(field, a, bits_from(b, bit + 1))
}
