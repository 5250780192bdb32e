import random
import ./samples

// Multiplies the two polynomials in full, and only then divides.
fn long_multiply(field: Field, a: u32, b: u32) -> u32 {
  var full = u64(0)
  for bit in 0..32 {
    if (b >> bit) & 1 == 1 { full ^= u64(a) << bit }
  }

  u32(remainder(full, field.polynomial))
}

test "the products and the inverse that the AES standard gives" {
  aes = Field.with_polynomial(8, 0x11b)
  expect aes.multiply(0x57, 0x83) == 0xc1
  expect aes.multiply(0x57, 0x13) == 0xfe
  expect aes.inverse(0x53) == 0xca
}

test "multiplying matches long multiplication" (width: Width, is_standard: Bool, x: u32, y: u32) {
  var rng = random.new(x)
  field = samples.any_field(width, is_standard, edit rng)
  (a, b) = (x >> (32 - width), u32(Int(y) % field.order()))
  expect field.multiply(a, b) == long_multiply(field, a, b)
  if b != 0 { expect field.multiply(b, field.inverse(b)) == 1 }
}

test "every standard polynomial makes a field" {
  for width in 1..=32 {
    field = Field.standard(width)
    expect Field.with_polynomial(width, field.polynomial) == field
  }
}

// Another irreducible one would pass every check, but give parity that Jerasure can't decode.
test "the standard polynomials are Jerasure's" {
  // In octal, as its galois.c has them. That leaves out the top bit for 1 and for 32 bits.
  octal = """
    1 7 13 23 45 103 211 435 1021 2011 4005 10123 20033 42103 100003 210013 400011 1000201 2000047
    4000011 10000005 20000003 40000041 100000207 200000011 400000107 1000000047 2000000011
    4000000005 10040000007 20000000011 20000007
    """
  words = octal.words().list()
  for width in 1..=32 {
    listed = words[width - 1].parse_digits(8) else panic("it's octal")
    expect Field.standard(width).polynomial == u64(listed | (1 << width))
  }
}

fn makes_a_field(width: Width, polynomial: Int) -> Bool {
  _ = Field.with_polynomial(width, u64(polynomial)) catch _ { return false }
  true
}

test "the number of polynomials accepted is the known number of irreducible ones" {
  for width, known in [0, 2, 1, 2, 3, 6, 9, 18, 30][1..] {
    expect List.filled_by(1024, n => n).count(n => makes_a_field(width + 1, n)) == known
  }
}

expect Field.with_polynomial(8, 0x1d) fails :wrong_degree
expect Field.with_polynomial(4, 0x15) fails :reducible
