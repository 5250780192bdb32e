// Finds the factor that leaves a row or a column with the fewest ones in its bits.
import ./field { Field, is_element, max_width, product, zero_absorbs }
import ./scaling { Factor }

// In a field of up to this many elements, every factor is tried.
const small_order = 256

// An item for each factor of a small field.
type ByFactor = [u8; small_order]

// The lists have an item for each element of a small field, and are empty for a large one.
pub type Chooser {
  pub readonly field: Field,
  products: List<ByFactor> = [],
  ones: List<ByFactor> = [],
}
  claim @products.is_empty()
    or (@products.size == 1 << @field.width and has_products(@products, @field, @products.size))
  claim @ones.is_empty() == (@field.width > 8) and bars_outsiders(@ones, @field)

// The table is right for this many elements.
spec fn has_products(products: [ByFactor], field: Field, count: Int) -> Bool {
  0 <= count <= products.size <= small_order and every b in 0..count {
    every a in 0..products.size { products[b][a] == product(field, u32(a), u32(b)) }
  }
}

spec fn bars_outsiders(ones: [ByFactor], field: Field) -> Bool {
  every k in 0..small_order { k < 1 << field.width or is_barred(ones, k) }
}

spec fn is_barred(ones: [ByFactor], factor: Int) -> Bool {
  0 <= factor < small_order and every by_factor in ones { by_factor[factor] == too_many_ones }
}

// More ones than any element has. It stands where there's no factor, so that can't be chosen.
const too_many_ones: u8 = 255

pub fn Chooser.new(field: Field) -> Chooser {
  claim result.field == field

  order = field.order()
  if order > small_order { return Chooser { field } }

  prove every b in 0..order { product(field, 0, u32(b)) == 0 } by { zero_absorbs(field, u32(b)) }
  var products = List.filled(order, [u8(0); small_order])
  for element in 1..order {
    invariant every b in element..order { products[b][0] == 0 }

    for factor in 1..order {
      invariant products.size == order and has_products(products, field, element)
      invariant every a in 0..factor {
        products[element][a] == product(field, u32(a), u32(element))
      }

      prove u32(element) >> 1 == element / 2 and is_element(field, u32(factor))
      doubled = field.times_x(products[element / 2][factor])
      products[element][factor] = u8(doubled ^ u32(factor * (element % 2)))
    }
  }

  weights = List.filled_by(order, element => u8(count_ones(field, [u32(element)])))
  var ones = List.filled(order, [too_many_ones; small_order])
  for element in 0..order {
    invariant ones.size == order and bars_outsiders(ones, field)

    for factor in 1..order { ones[element][factor] = weights[products[element][factor]] }
  }

  Chooser { field, products, ones }
}

pub inline fn Chooser.multiply(self, a: u32, b: u32) -> u32 {
  claim if is_element(@field, a) and is_element(@field, b) { result == product(@field, a, b) }

  if @products.is_empty() { @field.multiply(a, b) } else { @products[b][a] }
}

// Returns the factor, and the ones that it leaves. It's 1 unless another leaves fewer.
pub fn Chooser.best_factor(self, line: [u32]) -> (Factor, Int) {
  claim is_element(@field, result.0)

  if @ones.is_empty() { return best_in_large_field(@field, line) }
  if line.size > most_at_once { return best_for_long_line(@ones, line) }

  sums = sum_ones(@ones, line)
  first_lowest(sums)
}

// The sums for this many elements fit in 16 bits.
const most_at_once = 256

simd fn sum_ones(ones: [ByFactor], elements: [u32]) -> [u16; small_order] {
  require elements.size <= most_at_once
  claim every k in 0..small_order {
    if is_barred(ones, k) { result[1] <= result[k] }
  }

  var sums = [u16(0); small_order]
  for n, element in elements {
    // This is why the sums need no test for overflow.
    invariant every k in 0..small_order { sums[k] <= 255 * n }

    by_factor = ones[element]
    for k in 0..small_order { sums[k] += by_factor[k] }
  }

  sums
}

simd fn first_lowest(sums: [u16; small_order]) -> (Factor, Int) {
  claim result.0 < small_order and (result.0 == 1 or sums[result.0] < sums[1])

  var lowest = u32.max_value()
  for k in 0..small_order {
    invariant if k > 0 { lowest >> 8 == sums[lowest & 255] } else { lowest == u32.max_value() }
    invariant if k > 1 { lowest <= (u32(sums[1]) << 8) | 1 }

    lowest = min(lowest, (u32(sums[k]) << 8) | u32(k))
  }

  (lowest & 255, lowest >> 8)
}

fn best_for_long_line(ones: [ByFactor], line: [u32]) -> (Factor, Int) {
  claim result.0 == 1 or (result.0 < small_order and not is_barred(ones, result.0))

  var totals = [0; small_order]
  for part in line.chunks(most_at_once) {
    invariant every k in 0..small_order {
      if is_barred(ones, k) { totals[1] <= totals[k] }
    }

    for k, sum in sum_ones(ones, part) { totals[k] += sum }
  }

  factor = totals.find_min_by(total => total) else panic("there's always a factor")
  (u32(factor), totals[factor])
}

// How many ones the bits of these elements have.
fn count_ones(field: Field, elements: [u32]) -> Int {
  var total = 0
  for element in elements {
    var multiple = element
    for _ in 0..field.width {
      total += multiple.count_ones()
      multiple = field.times_x(multiple)
    }
  }

  total
}

const lanes = 16
const powers = 16

// Each power takes a window of as many shifts as the field has bits, and the next starts one later.
const max_shifts = max_width + powers

type Lanes = [u32; lanes]

spec fn are_elements(field: Field, numbers: Lanes) -> Bool {
  every k in 0..lanes { is_element(field, numbers[k]) }
}

// In a large field, hardly any factor would gain much. So this tries those that turn one of the
// line's first 16 distinct elements into one of the 16 powers of x around 1, which are sparse.
fn best_in_large_field(field: Field, line: [u32]) -> (Factor, Int) {
  claim is_element(field, result.0)

  var targets = [u32(1); lanes], count = 0
  for element in line {
    if element == 0 or targets[..count].has(element) { continue }
    targets[count] = element
    count += 1
    if count == lanes { break }
  }

  bases = lowest_factors(field, targets)
  var totals = [[0; lanes]; max_shifts]
  for part in line.chunks(most_at_once) { add_ones_of_shifts(edit totals, field, part, bases) }

  // An element's bits are those of its first w shifts, so each power has a window of the totals.
  var best: Factor = 1, fewest = count_ones(field, line)
  for k in 0..count {
    var factor = bases[k], ones = totals[..field.width].sum(by_lane => by_lane[k])
    for power in 0..powers {
      if ones < fewest { (best, fewest) = (factor, ones) }
      ones += totals[power + field.width][k] - totals[power][k]
      factor = field.times_x(factor)
    }
  }

  (best, fewest)
}

// The factor that turns each element into the lowest of the powers. It's `Field.inverse` in lanes.
simd fn lowest_factors(field: Field, elements: Lanes) -> Lanes {
  claim are_elements(field, result)

  var square = multiply_lanes(field, elements, [u32(1) << (powers / 2); lanes])
  var multiple = [u32(1); lanes]
  for _ in 1..field.width {
    square = multiply_lanes(field, square, square)
    multiple = multiply_lanes(field, multiple, square)
  }

  multiple
}

inline fn multiply_lanes(field: Field, a: Lanes, b: Lanes) -> Lanes {
  claim if are_elements(field, a) { are_elements(field, result) }

  var multiple = [u32(0); lanes], shifted = a
  for bit in 0..field.width {
    invariant if are_elements(field, a) {
      are_elements(field, multiple) and are_elements(field, shifted)
    }

    prove every k in 0..lanes {
      if are_elements(field, a) { is_element(field, multiple[k] ^ shifted[k]) }
    }

    mask = u32(1) << bit
    for k in 0..lanes {
      multiple[k] ^= if b[k] & mask != 0 { shifted[k] } else { 0 }
    }

    shifted = shift_lanes(field, shifted)
  }

  multiple
}

// `Field.times_x` in lanes. The top bit is taken off first, so that 32 bits are enough.
inline fn shift_lanes(field: Field, elements: Lanes) -> Lanes {
  claim are_elements(field, result)

  top = u32(1) << (field.width - 1)
  carried = field.times_x(top)
  var shifted = elements
  for k in 0..lanes {
    doubled = (elements[k] & (top - 1)) << 1
    shifted[k] = doubled ^ if elements[k] >= top { carried } else { 0 }
  }

  shifted
}

// Adds the set bits of element * bases[k] * x^n to totals[n][k], for each element.
simd fn add_ones_of_shifts(
  edit totals: [[Int; lanes]; max_shifts],
  field: Field,
  elements: [u32],
  bases: Lanes,
) {
  require elements.size <= most_at_once

  var shifts = [bases; max_width], sums = [[u32(0); lanes]; max_shifts]
  for n in 1..field.width { shifts[n] = shift_lanes(field, shifts[n - 1]) }
  for element in elements {
    var multiple = [u32(0); lanes], bits = element
    while bits != 0 {
      shift = shifts[bits.trailing_zeros()]
      for k in 0..lanes { multiple[k] ^= shift[k] }
      bits &= bits - 1
    }

    for n in 0..field.width + powers {
      for k in 0..lanes { sums[n][k] += u32(multiple[k].count_ones()) }
      multiple = shift_lanes(field, multiple)
    }
  }

  for n in 0..field.width + powers {
    for k in 0..lanes { totals[n][k] += sums[n][k] }
  }
}
