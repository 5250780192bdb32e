// Reuses finished outputs. If two rows are nearly the same, one output is the other one XORed with
// the few inputs in which they differ.
import ./bit_table { BitTable }
import ./circuit { Reuse }

pub type Percent = Int where 0 <= it <= 100

// The table has each output's inputs, apart from the output that it reuses.
pub data Reused { table: BitTable, reuses: List<Reuse> = [] }

// Each row is what's left of it plus the output that it reuses, which is finished by then.
pub spec fn Reused.is_sound(self, bits: BitTable) -> Bool {
  @table.has_shape_of(bits)
    and (every row in 0..bits.rows { is_reuser(@reuses, row) or is_sum(@table, bits, row, none) })
    and (every n in 0..@reuses.size {
      (output, finished) = (@reuses[n].output, @reuses[n].finished)
      output < bits.rows
        and finished < bits.rows
        and output != finished
        and is_sum(@table, bits, output, finished)
        and every later in n + 1..@reuses.size {
          @reuses[later].output != output and @reuses[later].output != finished
        }
    })
}

spec fn is_reuser(reuses: [Reuse], row: Int) -> Bool {
  any reuse in reuses { reuse.output == row }
}

spec fn is_sum(left: BitTable, bits: BitTable, row: Int, base: Size?) -> Bool {
  every block: Size {
    every k in 0..8 {
      added = if base is some(other) { bits.word(other, block, k) } else { 0 }
      left.word(row, block, k) == bits.word(row, block, k) ^ added
    }
  }
}

// A row only reuses an output if that leaves it under `limit` percent of its terms. A small saving
// can cost more than it gains, as it leaves fewer pairs in common with other rows.
//
// This is Prim's algorithm: the cheapest row is finished next, and may make the others cheaper.
pub simd fn reuse_outputs(bits: BitTable, limit: Percent) -> Reused {
  claim result.is_sound(bits)

  var reused = Reused { table: bits }
  if limit == 0 { return reused }

  var unfinished = List<Choice>()
  for row in 0..bits.rows {
    invariant unfinished.size == row

    ones = bits.ones(row)
    unfinished.push(Choice { row, terms: ones, to_beat: (ones * limit).ceil_div(100) })
  }

  while unfinished.find_min_by(choice => choice.terms) is some(cheapest) {
    invariant reused.is_sound(bits) and are_waiting(unfinished, reused.reuses, bits.rows)

    next = unfinished.swap_remove(cheapest)
    if next.base is some(base) {
      reused.table.toggle_row(next.row, bits, base)
      reused.reuses.push(Reuse { output: next.row, finished: base })
    }

    prove reused.is_sound(bits)
    for edit choice in unfinished {
      terms = 1 + bits.distance(choice.row, next.row)
      if terms < choice.to_beat {
        choice = Choice { row: choice.row, terms, to_beat: terms, base: next.row }
      }
    }
  }

  reused
}

// The cheapest way that's been found to work out a row. Its base counts as one of its terms, and
// another base has to leave fewer than `to_beat`.
data Choice { row: Size, terms: Int, to_beat: Int, base: Size? = none }

// These are different rows, which no reuse has named yet and none of them builds on.
spec fn are_waiting(choices: [Choice], reuses: [Reuse], rows: Int) -> Bool {
  every n in 0..choices.size {
    (row, base) = (choices[n].row, choices[n].base)
    row < rows
      and (base else 0) < rows
      and (every reuse in reuses { reuse.output != row and reuse.finished != row })
      and every m in 0..choices.size {
        (m == n or choices[m].row != row) and choices[m].base != row
      }
  }
}
