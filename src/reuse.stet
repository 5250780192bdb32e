// Reuses finished outputs. If two rows are nearly the same, one output is the other one XORed with
// the few inputs in which they differ.
import ./bit_table { BitTable }
import ./circuit { Reuse }

pub type Percent = Int where 0 <= it <= 100

// The table has each output's inputs, apart from the output that it reuses.
pub data Reused { table: BitTable, reuses: List<Reuse> = [] }

// A row only reuses an output if that leaves it under `limit` percent of its terms. A small saving
// can cost more than it gains, as it leaves fewer pairs in common with other rows.
//
// This is Prim's algorithm: the cheapest row is finished next, and may make the others cheaper.
pub simd fn reuse_outputs(bits: BitTable, limit: Percent) -> Reused {
  var reused = Reused { table: bits }
  if limit == 0 { return reused }

  var unfinished = List<Choice>()
  for row in 0..bits.rows {
    ones = bits.ones(row)
    unfinished.push(Choice { row, terms: ones, to_beat: (ones * limit).ceil_div(100) })
  }

  while unfinished.find_min_by(choice => choice.terms) is some(cheapest) {
    next = unfinished.swap_remove(cheapest)
    if next.base is some(base) {
      reused.table.toggle_row(next.row, bits.row(base))
      reused.reuses.push(Reuse { output: next.row, finished: base })
    }

    for edit choice in unfinished {
      terms = 1 + bits.distance(choice.row, next.row)
      if terms < choice.to_beat {
        choice = Choice { row: choice.row, terms, to_beat: terms, base: next.row }
      }
    }
  }

  reused
}

// The cheapest way that's been found to work out a row. Its base counts as one of its terms, and
// another base has to leave fewer than `to_beat`.
data Choice { row: Size, terms: Int, to_beat: Int, base: Size? = none }
