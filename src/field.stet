// Arithmetic in GF(2^w). An element is a polynomial over GF(2), and its bit i is the coefficient of
// x^i. So adding is XOR, and multiplying is done modulo the field's polynomial.
part proofs/field_laws

pub const max_width = 32

pub type Width = Int where 1 <= it <= max_width

pub type Field { pub readonly width: Width, pub readonly polynomial: u64 }
  where polynomial >> width == 1

pub table BadPolynomial | message: LogLine {
  wrong_degree          | "its degree has to be the number of bits in an element"
  reducible             | "it has factors, so it doesn't make a field"
}

// The primitive polynomials that Jerasure uses, for each width from 1. ISA-L has the same for 8.
const standard_polynomials: List<u64> = [
  0x3, 0x7, 0xb, 0x13, 0x25, 0x43, 0x89, 0x11d,
  0x211, 0x409, 0x805, 0x1053, 0x201b, 0x4443, 0x8003, 0x1_100b,
  0x2_0009, 0x4_0081, 0x8_0027, 0x10_0009, 0x20_0005, 0x40_0003, 0x80_0021, 0x100_0087,
  0x200_0009, 0x400_0047, 0x800_0027, 0x1000_0009, 0x2000_0005, 0x4080_0007, 0x8000_0009,
  0x1_0040_0007,
]

pub fn Field.standard(width: Width) -> Field {
  Field { width, polynomial: standard_polynomials[width - 1] }
}

pub fn Field.with_polynomial(width: Width, polynomial: u64) -> Field {
  if polynomial.bit_width() != width + 1 { fail BadPolynomial.wrong_degree }

  // A polynomial that has factors has one of at most half its degree.
  for divisor in 2..(1 << (width / 2 + 1)) {
    if remainder(polynomial, u64(divisor)) == 0 { fail BadPolynomial.reducible }
  }

  Field { width, polynomial }
}

fn remainder(dividend: u64, divisor: u64) -> u64 {
  require divisor != 0

  var rest = dividend
  while rest.bit_width() >= divisor.bit_width() {
    rest ^= divisor << (rest.bit_width() - divisor.bit_width())
  }

  rest
}

// The number of elements, which are the numbers below it.
pub fn Field.order(self) -> Int { 1 << @width }

pub spec fn is_element(field: Field, number: u32) -> Bool { u64(number) >> field.width == 0 }

// The element times x: shift it, and take the polynomial away if that made it too long.
pub spec fn doubled(field: Field, element: u32) -> u32 {
  claim if is_element(field, element) { is_element(field, result) }

  shifted = u64(element) << 1
  u32.wrap(if has_bit(shifted, field.width) { shifted ^ field.polynomial } else { shifted })
}

// What the claims mean by a times b. It's Horner's rule, which isn't how the code multiplies.
pub spec fn product(field: Field, a: u32, b: u32) -> u32 {
  decreases b
  claim if is_element(field, a) { is_element(field, result) }

  if b == 0 { return 0 }
  doubled(field, product(field, a, b >> 1)) ^ if b & 1 == 1 { a } else { 0 }
}

pub fn Field.times_x(self, element: u32) -> u32 {
  claim if is_element(self, element) { result == doubled(self, element) }

  shifted = u64(element) << 1
  u32(shifted ^ (@polynomial * (shifted >> @width)))
}

pub fn Field.multiply(self, a: u32, b: u32) -> u32 {
  claim if is_element(self, a) and is_element(self, b) { result == product(self, a, b) }

  var sum = u32(0), shifted = a
  for bit in 0..@width {
    invariant if is_element(self, a) {
      is_element(self, shifted)
        and sum ^ product(self, shifted, bits_from(b, bit)) == product(self, a, b)
    }

    proof lowest_bit_splits(self, shifted, b, bit)
    sum ^= shifted * ((b >> bit) & 1)
    shifted = @times_x(shifted)
  }

  sum
}

// The inverse is the power 2^w - 2, which is the product of the powers 2, 4, … 2^(w - 1).
pub fn Field.inverse(self, element: u32) -> u32 {
  require element != 0
  claim if is_element(self, element) { is_element(self, result) }

  var power = u32(1), square = element
  for _ in 1..@width {
    invariant if is_element(self, element) { is_element(self, power) and is_element(self, square) }

    square = @multiply(square, square)
    power = @multiply(power, square)
  }

  power
}
