// Proposes factors, by looking for an equivalent matrix with fewer ones in its bits. The checks in
// scaling decide whether they may be used.
import random { Rng }
import ./factors { Chooser }
import ./field { Field, associates, factors_swap, is_element, one_is_neutral, product }
import ./matrix { Matrix }
import ./rules
import ./scaling { Factor, Freedom, Scaling }

part proofs/scaler

// Divides each column by its entry in this row, unless that's zero.
pub fn dividing_by_row(given: Matrix, row: Size) -> Scaling {
  columns = given.rows[row].map(entry => {
    Factor(if entry == 0 { 1 } else { given.field.inverse(entry) })
  })

  Scaling { ..Scaling.identity(given), columns }
}

// The fewest ones don't always give the fewest XORs, so it pays to follow up many fair scalings.
const descents_per_try = 4

// What all the tries share.
pub type Scaler { pub readonly given: read Matrix, pub readonly freedom: Freedom, chooser: Chooser }
  claim @chooser.field == @given.field

pub fn Scaler.new(given: Matrix, freedom: Freedom) -> Scaler {
  Scaler { given, freedom, chooser: Chooser.new(given.field) }
}

// A scaling, with the entries that it gives, row by row.
pub data Scaled { scaling: Scaling, entries: List<u32> }

// The factors are allowed, and the entries are the ones that they give.
pub spec fn Scaled.is_sound(self, given: Matrix, freedom: Freedom) -> Bool {
  rules.fits(@scaling, given)
    and rules.is_within(@scaling, freedom)
    and @entries.size == given.rows.size * given.columns
    and every i in 0..given.rows.size {
      every j in 0..given.columns {
        entry_at(@entries, given.columns, i, j) == scaled_entry(given, @scaling, i, j)
      }
    }
}

spec fn entry_at(entries: [u32], columns: Int, i: Int, j: Int) -> u32 {
  entries.get(i * columns + j) else 0
}

spec fn scaled_entry(given: Matrix, scaling: Scaling, i: Int, j: Int) -> u32 {
  claim is_element(given.field, result)

  row = given.rows.get(i) else return 0
  by_row = product(given.field, row.get(j) else 0, scaling.rows.get(i) else 0)
  product(given.field, by_row, scaling.columns.get(j) else 0)
}

pub fn Scaler.unscaled(self) -> Scaled {
  claim result.is_sound(@given, :off)

  proof flatten_by_rows(@given.rows, @given.columns)

  Scaled { scaling: Scaling.identity(@given), entries: @given.rows.flatten() }
}

// The best of a few descents. Only the columns start at random, so without them one is enough.
pub fn Scaler.sparse_scaling(self, edit rng: Rng) -> Scaled {
  claim result.is_sound(@given, @freedom)

  if @freedom is :off { return @unscaled() }
  var best = @descend(edit rng)
  if @freedom is :rows { return best.scaled }
  for _ in 1..descents_per_try {
    other = @descend(edit rng)
    if other.ones < best.ones { best = other }
  }

  best.scaled
}

// Where a descent ends, and how many ones the bits of its entries have.
data Descent { scaled: Scaled, ones: Int }

type Side = rows | columns

spec fn may_scale(side: Side, freedom: Freedom) -> Bool {
  freedom is :both or (freedom is :rows and side is :rows)
}

// Gives each row and each column its best factor in turn, until none of them gains. That ends at a
// local minimum, which depends on the random factors that it starts from.
fn Scaler.descend(self, edit rng: Rng) -> Descent {
  proved require @freedom is not :off
  claim result.scaled.is_sound(@given, @freedom)

  var scaled = @unscaled()
  if @freedom is :both {
    for j in 0..@given.columns {
      @scale(edit scaled, :columns, j, u32(rng.between(1, @given.field.order() - 1)))
    }
  }

  var side = Side.rows, ones = @improve(edit scaled, side)
  while @freedom is :both {
    side = if side is :rows { :columns } else { :rows }
    left = @improve(edit scaled, side)

    // Once one side gains nothing, the other is as it was last left, which is at its best.
    if left == ones { break }
    ones = left
  }

  Descent { scaled, ones }
}

// Gives each line of one side its best factor, and returns how many ones that leaves.
fn Scaler.improve(self, edit scaled: Scaled, side: Side) -> Int {
  proved require scaled.is_sound(@given, @freedom) and may_scale(side, @freedom)
  claim scaled.is_sound(@given, @freedom)

  (rows, columns) = (@given.rows.size, @given.columns)
  (lines, length) = if side is :rows { (rows, columns) } else { (columns, rows) }
  var elements = List.filled(length, u32(0)), total = 0
  for line in 0..lines {
    (first, stride) = @locate(side, line)
    for n, edit element in elements { element = scaled.entries[first + n * stride] }
    (factor, ones) = @chooser.best_factor(elements)
    total += ones
    if factor != 1 { @scale(edit scaled, side, line, factor) }
  }

  total
}

fn Scaler.scale(self, edit scaled: Scaled, side: Side, line: Size, factor: Factor) {
  proved require scaled.is_sound(@given, @freedom) and may_scale(side, @freedom)
  proved require is_element(@given.field, factor)
  claim scaled.is_sound(@given, @freedom)

  edit total = if side is :rows { scaled.scaling.rows[line] } else { scaled.scaling.columns[line] }
  total = @chooser.multiply(total, factor)
  @scale_entries(edit scaled.entries, side, line, factor)
  prove every i in 0..@given.rows.size {
    every j in 0..@given.columns {
      entry_at(scaled.entries, @given.columns, i, j) == scaled_entry(@given, scaled.scaling, i, j)
    }
  } by {
    factor_moves_out(
      @given.field,
      @given.rows[i][j],
      (old scaled).scaling.rows[i],
      (old scaled).scaling.columns[j],
      factor,
    )
  }
}

inline fn Scaler.scale_entries(self, edit entries: [u32], side: Side, line: Size, factor: Factor) {
  proved require is_element(@given.field, factor)
  proved require line < if side is :rows { @given.rows.size } else { @given.columns }
  proved require every i in 0..@given.rows.size {
    every j in 0..@given.columns {
      is_element(@given.field, entry_at(entries, @given.columns, i, j))
    }
  }

  claim every i in 0..@given.rows.size {
    every j in 0..@given.columns {
      before = entry_at(old entries, @given.columns, i, j)
      is_in_line = line == if side is :rows { i } else { j }
      entry_at(entries, @given.columns, i, j)
        == if is_in_line { product(@given.field, before, factor) } else { before }
    }
  }

  (first, stride) = @locate(side, line)
  for n in 0..if side is :rows { @given.columns } else { @given.rows.size } {
    invariant every i in 0..@given.rows.size {
      every j in 0..@given.columns {
        before = entry_at(old entries, @given.columns, i, j)
        is_done = if side is :rows { i == line and j < n } else { j == line and i < n }
        entry_at(entries, @given.columns, i, j)
          == if is_done { product(@given.field, before, factor) } else { before }
      }
    }

    spec (row, column) = if side is :rows { (line, n) } else { (n, line) }
    prove entry_at(entries, @given.columns, row, column)
      == entry_at(old entries, @given.columns, row, column)
    edit entry = entries[first + n * stride]
    entry = @chooser.multiply(entry, factor)
  }
}

// Where a line's first entry is, and how far it is to each next one.
fn Scaler.locate(self, side: Side, line: Size) -> (Size, Size) {
  if side is :rows { (line * @given.columns, 1) } else { (line, @given.columns) }
}
