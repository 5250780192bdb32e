// A matrix's factors, and the checks that decide whether they may be used. scaler proposes them.
// Multiplying a row or a column by a nonzero element keeps the rank of every submatrix, so the code
// repairs the same losses.
import ./field { Field, is_element }
import ./losses
import ./matrix { Matrix }
import ./rules

pub type Factor = u32 where it != 0

pub type Freedom = both | rows | off

pub data Scaling { rows: List<Factor>, columns: List<Factor> }

pub fn Scaling.identity(given: Matrix) -> Scaling {
  Scaling { rows: List.filled(given.rows.size, 1), columns: List.filled(given.columns, 1) }
}

// The search isn't proved, so this decides whether its factors may be used.
pub fn Scaling.is_allowed(self, given: Matrix, freedom: Freedom) -> Bool {
  claim result == (rules.fits(self, given) and rules.is_within(self, freedom))

  order = given.field.order()
  @rows.size == given.rows.size
    and @columns.size == given.columns
    and @rows.all(factor => if freedom is :off { factor == 1 } else { factor < order })
    and @columns.all(factor => if freedom is :both { factor < order } else { factor == 1 })
}

// Whether these are the factors that --plain asks for.
pub fn Scaling.makes_plain(self, given: Matrix, row: Size) -> Bool {
  claim if rules.fits(self, given) { result == rules.are_plain_factors(self, given, row) }

  for j, entry in given.rows[row] {
    factor = @columns[j]
    is_right = if entry == 0 { factor == 1 } else { given.field.multiply(entry, factor) == 1 }
    if not is_right { return false }
  }

  @rows[row] == 1
}

// Returns the scaling that undoes this one. Every factor has an inverse if the polynomial is
// irreducible, but that isn't proved, so each is tried.
pub fn Scaling.inverse(self, field: Field) -> Scaling? {
  proved require every factor in @rows + @columns { is_element(field, factor) }
  claim if result is some(undo) {
    losses.are_inverses(field, @rows, undo.rows)
      and losses.are_inverses(field, @columns, undo.columns)
  }

  Scaling { rows: try inverses(field, @rows), columns: try inverses(field, @columns) }
}

fn inverses(field: Field, factors: [Factor]) -> List<Factor>? {
  proved require every factor in factors { is_element(field, factor) }
  claim if result is some(found) { losses.are_inverses(field, factors, found) }

  var found = List<Factor>()
  for factor in factors {
    inverse = field.inverse(factor)
    if field.multiply(factor, inverse) != 1 { return none }
    found.push(inverse)
  }

  found
}

pub fn Scaling.apply(self, given: Matrix) -> Matrix {
  claim if rules.fits(self, given) { rules.is_scaled(result, given, self) }

  rows = List.filled_by(given.rows.size, i => {
    List.filled_by(given.columns, j => @entry(given, i, j))
  })

  Matrix { ..given, rows }
}

fn Scaling.entry(self, given: Matrix, i: Int, j: Int) -> u32 {
  given.field.multiply(given.field.multiply(given.rows[i][j], @rows[i]), @columns[j])
}
