// Finds the factor that leaves a row or a column with the fewest ones in its bits.
import ./field { Field }

pub type Factor = u32 where it != 0

// In a field of up to this many elements, every factor is tried.
const small_order = 256

// An item for each factor of a small field.
type ByFactor = [u8; small_order]

// The lists have an item for each element of a small field, and are empty for a large one.
pub type Chooser { field: Field, products: List<ByFactor> = [], ones: List<ByFactor> = [] }

// More ones than any element has. It stands where there's no factor, so that can't be chosen.
const too_many_ones: u8 = 255

pub fn Chooser.new(field: Field) -> Chooser {
  order = field.order()
  if order > small_order { return Chooser { field } }

  var products = List.filled(order, [u8(0); small_order])
  for element in 1..order {
    for factor in 1..order {
      doubled = field.times_x(products[element / 2][factor])
      products[element][factor] = u8(doubled ^ u32(factor * (element % 2)))
    }
  }

  weights = List.filled_by(order, element => u8(count_ones(field, [u32(element)])))
  var ones = List.filled(order, [too_many_ones; small_order])
  for element in 0..order {
    for factor in 1..order { ones[element][factor] = weights[products[element][factor]] }
  }

  Chooser { field, products, ones }
}

pub inline fn Chooser.multiply(self, a: u32, b: u32) -> u32 {
  if @products.is_empty() { @field.multiply(a, b) } else { @products[b][a] }
}

// Returns the factor, and the ones that it leaves. It's 1 unless another leaves fewer.
pub fn Chooser.best_factor(self, line: [u32]) -> (Factor, Int) {
  if @ones.is_empty() { return best_in_large_field(@field, line) }
  if line.size > most_at_once { return best_for_long_line(@ones, line) }

  sums = sum_ones(@ones, line)
  first_lowest(sums)
}

// The sums for this many elements fit in 16 bits.
const most_at_once = 256

simd fn sum_ones(ones: [ByFactor], elements: [u32]) -> [u16; small_order] {
  require elements.size <= most_at_once

  var sums = [u16(0); small_order]
  for n, element in elements {
    invariant every k in 0..small_order { sums[k] <= 255 * n }

    by_factor = ones[element]
    for k in 0..small_order { sums[k] += by_factor[k] }
  }

  sums
}

simd fn first_lowest(sums: [u16; small_order]) -> (Factor, Int) {
  var lowest = u32.max_value()
  for k in 0..small_order { lowest = min(lowest, (u32(sums[k]) << 8) | u32(k)) }
  (lowest & 255, lowest >> 8)
}

fn best_for_long_line(ones: [ByFactor], line: [u32]) -> (Factor, Int) {
  var totals = [0; small_order]
  for part in line.chunks(most_at_once) {
    for k, sum in sum_ones(ones, part) { totals[k] += sum }
  }

  factor = totals.find_min_by(total => total) else panic("there's always a factor")
  (u32(factor), totals[factor])
}

// How many ones the bits of these elements have.
fn count_ones(field: Field, elements: [u32]) -> Int {
  var total = 0
  for element in elements {
    var product = element
    for _ in 0..field.width {
      total += product.count_ones()
      product = field.times_x(product)
    }
  }

  total
}

const lanes = 16
const powers = 16

type Lanes = [u32; lanes]

// In a large field, hardly any factor would gain much. So this tries those that turn one of the
// line's first 16 distinct elements into one of the 16 powers of x around 1, which are sparse.
fn best_in_large_field(field: Field, line: [u32]) -> (Factor, Int) {
  var targets = [u32(1); lanes], count = 0
  for element in line {
    if element == 0 or targets[..count].has(element) { continue }
    targets[count] = element
    count += 1
    if count == lanes { break }
  }

  bases = lowest_factors(field, targets)
  var totals = [[0; lanes]; 48]
  for part in line.chunks(most_at_once) { add_ones_of_shifts(edit totals, field, part, bases) }

  // An element's bits are those of its first w shifts, so each power has a window of the totals.
  var best: Factor = 1, fewest = count_ones(field, line)
  for k in 0..count {
    var factor = bases[k], ones = totals[..field.width].sum(by_lane => by_lane[k])
    for power in 0..powers {
      if ones < fewest { (best, fewest) = (factor, ones) }
      ones += totals[power + field.width][k] - totals[power][k]
      factor = field.times_x(factor)
    }
  }

  (best, fewest)
}

// The factor that turns each element into the lowest of the powers. It's `Field.inverse` in lanes.
simd fn lowest_factors(field: Field, elements: Lanes) -> Lanes {
  var square = multiply_lanes(field, elements, [u32(1) << (powers / 2); lanes])
  var product = [u32(1); lanes]
  for _ in 1..field.width {
    square = multiply_lanes(field, square, square)
    product = multiply_lanes(field, product, square)
  }

  product
}

inline fn multiply_lanes(field: Field, a: Lanes, b: Lanes) -> Lanes {
  var product = [u32(0); lanes], shifted = a
  for bit in 0..field.width {
    mask = u32(1) << bit
    for k in 0..lanes {
      product[k] ^= if b[k] & mask != 0 { shifted[k] } else { 0 }
    }

    shifted = shift_lanes(field, shifted)
  }

  product
}

// `Field.times_x` in lanes. The top bit is taken off first, so that 32 bits are enough.
inline fn shift_lanes(field: Field, elements: Lanes) -> Lanes {
  top = u32(1) << (field.width - 1)
  carried = field.times_x(top)
  var shifted = elements
  for k in 0..lanes {
    doubled = (elements[k] & (top - 1)) << 1
    shifted[k] = doubled ^ if elements[k] >= top { carried } else { 0 }
  }

  shifted
}

// Adds the set bits of element * bases[k] * x^n to totals[n][k], for each element.
simd fn add_ones_of_shifts(
  edit totals: [[Int; lanes]; 48],
  field: Field,
  elements: [u32],
  bases: Lanes,
) {
  require elements.size <= most_at_once

  var shifts = [bases; 32], sums = [[u32(0); lanes]; 48]
  for n in 1..field.width { shifts[n] = shift_lanes(field, shifts[n - 1]) }
  for element in elements {
    var product = [u32(0); lanes], bits = element
    while bits != 0 {
      shift = shifts[bits.trailing_zeros()]
      for k in 0..lanes { product[k] ^= shift[k] }
      bits &= bits - 1
    }

    for n in 0..field.width + powers {
      for k in 0..lanes { sums[n][k] += u32(product[k].count_ones()) }
      product = shift_lanes(field, product)
    }
  }

  for n in 0..field.width + powers {
    for k in 0..lanes { totals[n][k] += sums[n][k] }
  }
}
