// The slow model of scaling, which has to choose the same factors from the same random numbers.
import random { Rng }
import ./field { Field }
import ./matrix { Matrix }
import ./scaling { Factor, Freedom, Scaling }

pub fn sparse_scaling(given: Matrix, freedom: Freedom, edit rng: Rng) -> Scaling {
  found = List.filled_by(4, _ => descend(given, freedom, edit rng))
  found.min_by(factors => factors.apply(given).rows.sum(row => ones(given.field, row)))
    else panic("there's always a descent")
}

fn entry(scaling: Scaling, given: Matrix, i: Int, j: Int) -> u32 {
  given.field.multiply(given.field.multiply(given.rows[i][j], scaling.rows[i]), scaling.columns[j])
}

// How many ones the bits of these elements have.
pub fn ones(field: Field, elements: [u32]) -> Int {
  var total = 0
  for element in elements {
    var product = element
    for _ in 0..field.width {
      total += product.count_ones()
      product = field.times_x(product)
    }
  }

  total
}

// Gives each row and each column its best factor in turn, until none of them gains. That ends at a
// local minimum, which depends on the random factors that it starts from.
pub fn descend(given: Matrix, freedom: Freedom, edit rng: Rng) -> Scaling {
  field = given.field
  var scaling = Scaling.identity(given)
  if freedom is :off { return scaling }
  if freedom is :both {
    for edit factor in scaling.columns { factor = u32(rng.between(1, field.order() - 1)) }
  }

  loop {
    var has_gained = false
    for i in 0..given.rows.size {
      row = List.filled_by(given.columns, j => entry(scaling, given, i, j))
      if improve(edit scaling.rows[i], field, row) { has_gained = true }
    }

    if freedom is :both {
      for j in 0..given.columns {
        column = List.filled_by(given.rows.size, i => entry(scaling, given, i, j))
        if improve(edit scaling.columns[j], field, column) { has_gained = true }
      }
    }

    if not has_gained { return scaling }
  }
}

// Changes the factor of a row or a column if another gives it fewer ones, and says if it did.
pub fn improve(edit factor: Factor, field: Field, line: [u32]) -> Bool {
  var best: Factor = 1, fewest = ones(field, line)
  for candidate in candidates(field, line) {
    count = ones(field, line.map(element => field.multiply(element, candidate)))
    if count < fewest { (best, fewest) = (candidate, count) }
  }

  factor = field.multiply(factor, best)
  best != 1
}

const most_candidates = 256

// In a small field, every factor is tried. In a large one, hardly any of them would gain much, so
// this takes those that turn one of the line's elements into a power of x near 1, which is sparse.
fn candidates(field: Field, line: [u32]) -> List<Factor> {
  if field.order() <= most_candidates { return List.filled_by(field.order() - 1, n => u32(n + 1)) }

  powers = 16
  lowest = u32(1) << (powers / 2)
  var factors = List<Factor>()
  for element in Set.of(line.filter(each => each != 0))
      .keys()
      .first_items(most_candidates / powers) {
    var factor = field.inverse(field.multiply(element, lowest))
    for _ in 0..powers {
      factors.push(factor)
      factor = field.times_x(factor)
    }
  }

  factors
}
