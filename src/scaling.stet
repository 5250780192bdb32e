// Looks for an equivalent matrix with fewer ones in its bits. Multiplying a row or a column by a
// nonzero element keeps the rank of every submatrix, so the code repairs the same losses.
import random { Rng }
import ./field { Field }
import ./matrix { Matrix }

pub type Freedom = both | rows | off

pub type Factor = u32 where it != 0

pub data Scaling { rows: List<Factor>, columns: List<Factor> }

pub fn Scaling.identity(given: Matrix) -> Scaling {
  Scaling { rows: List.filled(given.rows.size, 1), columns: List.filled(given.columns, 1) }
}

pub fn Scaling.apply(self, given: Matrix) -> Matrix {
  rows = List.filled_by(given.rows.size, i => {
    List.filled_by(given.columns, j => @entry(given, i, j))
  })

  Matrix { ..given, rows }
}

fn Scaling.entry(self, given: Matrix, i: Int, j: Int) -> u32 {
  given.field.multiply(given.field.multiply(given.rows[i][j], @rows[i]), @columns[j])
}

// How many ones the bits of these elements have.
pub fn ones(field: Field, elements: [u32]) -> Int {
  var total = 0
  for element in elements {
    var product = element
    for _ in 0..field.width {
      total += product.count_ones()
      product = field.times_x(product)
    }
  }

  total
}

const lanes = 16

// The same count once the elements are multiplied by each of these factors, side by side. The ones
// of e * f * x^c are wanted for each c, and that product is the XOR of f * x^(b + c) for each bit b
// of e. So one table of the factors' shifts serves every element.
simd fn ones_by_factor(field: Field, elements: [u32], factors: [u32; lanes]) -> [u64; lanes] {
  var shifts = [factors; 64], totals = [u64(0); lanes]
  for n in 1..2 * field.width {
    for k in 0..lanes { shifts[n][k] = field.times_x(shifts[n - 1][k]) }
  }

  for element in elements {
    for c in 0..field.width {
      var products = [u32(0); lanes], bits = element
      while bits != 0 {
        shift = shifts[bits.trailing_zeros() + c]
        for k in 0..lanes { products[k] ^= shift[k] }
        bits &= bits - 1
      }

      for k in 0..lanes { totals[k] += u64(products[k].count_ones()) }
    }
  }

  totals
}

// Gives each row and each column its best factor in turn, until none of them gains. That ends at a
// local minimum, which depends on the random factors that it starts from.
pub fn descend(given: Matrix, freedom: Freedom, edit rng: Rng) -> Scaling {
  field = given.field
  var scaling = Scaling.identity(given)
  if freedom is :off { return scaling }
  if freedom is :both {
    for edit factor in scaling.columns { factor = u32(rng.between(1, field.order() - 1)) }
  }

  loop {
    var has_gained = false
    for i in 0..given.rows.size {
      row = List.filled_by(given.columns, j => scaling.entry(given, i, j))
      if improve(edit scaling.rows[i], field, row) { has_gained = true }
    }

    if freedom is :both {
      for j in 0..given.columns {
        column = List.filled_by(given.rows.size, i => scaling.entry(given, i, j))
        if improve(edit scaling.columns[j], field, column) { has_gained = true }
      }
    }

    if not has_gained { return scaling }
  }
}

// Changes the factor of a row or a column if another gives it fewer ones, and says if it did.
fn improve(edit factor: Factor, field: Field, line: [u32]) -> Bool {
  var best: Factor = 1, fewest = ones(field, line)
  for group in candidates(field, line).chunks(lanes) {
    var factors = [u32(1); lanes]
    for k, candidate in group { factors[k] = candidate }
    for k, count in ones_by_factor(field, line, factors) {
      if count < fewest { (best, fewest) = (factors[k], Int(count)) }
    }
  }

  factor = field.multiply(factor, best)
  best != 1
}

const most_candidates = 256

// In a small field, every factor is tried. In a large one, hardly any of them would gain much, so
// this takes those that turn one of the line's elements into a power of x near 1, which is sparse.
fn candidates(field: Field, line: [u32]) -> List<Factor> {
  if field.order() <= most_candidates { return List.filled_by(field.order() - 1, n => u32(n + 1)) }

  powers = 16
  lowest = u32(1) << (powers / 2)
  var factors = List<Factor>()
  for element in Set.of(line.filter(each => each != 0))
      .keys()
      .first_items(most_candidates / powers) {
    var factor = field.inverse(field.multiply(element, lowest))
    for _ in 0..powers {
      factors.push(factor)
      factor = field.times_x(factor)
    }
  }

  factors
}
