// The rules in NOTES.md, as the claims state them. Nothing here calls the program's code.
import ./check { after, bit_of, is_right, is_safe }
import ./encoding { holds, is_expansion, parity }
import ./field { Field, is_element, one_is_neutral, product }
import ./losses
import ./matrix { BitMatrix, Matrix }
import ./optimizer { Solution }
import ./scaling { Freedom, Scaling }
import ./schedule { Schedule }

part proofs/rules

// Rules 1 to 5, which every solution keeps.
pub spec fn keeps_rules(found: Solution, given: Matrix, scratch: Int, freedom: Freedom) -> Bool {
  gives_parity(found.plan, found.matrix)
    and costs_at_most_direct(found.plan, found.matrix)
    and costs_at_most_direct(found.plan, given)
    and keeps_to_buffers(found.plan, scratch)
    and is_scaled(found.matrix, given, found.scaling)
    and is_within(found.scaling, freedom)
    // The code is as safe as the given one, and with no scaling, stored parity stays valid.
    and losses.repairs_the_same(found.matrix, given)
    and (freedom is not :off or found.matrix == given)
}

// What --plain asks of a solution, on top of those.
pub spec fn has_plain_row(found: Solution, given: Matrix, row: Size) -> Bool {
  gives_plain_xor(found.plan, given, row)
    and are_plain_factors(found.scaling, given, row)
    and row < found.matrix.rows.size
    and is_plain_row(found.matrix.rows[row], given.rows[row])
}

// Rule 1. Any data ends with the matrix's parity, whatever the other buffers started with.
pub spec fn gives_parity(plan: Schedule, matrix: Matrix) -> Bool {
  (field, width) = (matrix.field, matrix.field.width)
  plan.inputs == matrix.columns * width
    and plan.outputs == matrix.rows.size * width
    and every start: List<Bool>, shards: List<u32> {
      if start.size == plan.inputs + plan.outputs + plan.scratch
          and shards.size == matrix.columns
          and holds(start, field, shards) {
        every i in 0..matrix.rows.size {
          every packet in 0..width {
            bit_of(after(plan.steps, start), plan.inputs + i * width + packet)
              == has_bit32(parity(field, matrix.rows[i], shards), packet)
          }
        }
      }
    }
}

// Rule 2. Each source of a step takes an XOR, apart from the first.
pub spec fn costs_at_most_direct(plan: Schedule, matrix: Matrix) -> Bool {
  plan.steps.sum(step => max(step.sources.size - 1, 0))
    <= encoding.direct_cost(matrix.field, matrix.rows)
}

// Rules 3 and 4. The steps write to no data, and use only the first `allowed` scratch buffers.
pub spec fn keeps_to_buffers(plan: Schedule, allowed: Int) -> Bool {
  plan.scratch <= allowed and every step in plan.steps {
    is_safe(step, plan.inputs, plan.inputs + plan.outputs + plan.scratch)
  }
}

// Rule 5. Each entry is the given one, times its row's factor and its column's.
pub spec fn is_scaled(printed: Matrix, given: Matrix, scaling: Scaling) -> Bool {
  field = given.field
  printed.field == field
    and printed.rows.size == given.rows.size
    and printed.columns == given.columns
    and fits(scaling, given)
    and every i in 0..given.rows.size {
      every j in 0..given.columns {
        printed.rows[i][j]
          == product(field, product(field, given.rows[i][j], scaling.rows[i]), scaling.columns[j])
      }
    }
}

// There's a nonzero element for each row and for each column.
pub spec fn fits(scaling: Scaling, given: Matrix) -> Bool {
  scaling.rows.size == given.rows.size
    and scaling.columns.size == given.columns
    and (every factor in scaling.rows { factor != 0 and is_element(given.field, factor) })
    and (every factor in scaling.columns { factor != 0 and is_element(given.field, factor) })
}

// What --scale doesn't allow has factors of 1.
pub spec fn is_within(scaling: Scaling, freedom: Freedom) -> Bool {
  (freedom is not :off or every factor in scaling.rows { factor == 1 })
    and (freedom is :both or every factor in scaling.columns { factor == 1 })
}

// Rule 8. For any data, the row's shard ends as the XOR of the data shards with nonzero entries.
pub spec fn gives_plain_xor(plan: Schedule, given: Matrix, row: Size) -> Bool {
  (field, width) = (given.field, given.field.width)
  row < given.rows.size and every start: List<Bool>, shards: List<u32> {
    every packet in 0..width {
      if start.size == plan.inputs + plan.outputs + plan.scratch
          and shards.size == given.columns
          and holds(start, field, shards) {
        bit_of(after(plan.steps, start), plan.inputs + row * width + packet)
          == has_bit32(plain_xor(given.rows[row], shards), packet)
      }
    }
  }
}

spec fn plain_xor(entries: [u32], shards: [u32]) -> u32 {
  entry = entries.last() else return 0
  shard = shards.get(entries.size - 1) else 0
  plain_xor(entries[..entries.size - 1], shards) ^ if entry == 0 { 0 } else { shard }
}

// With --plain, each nonzero entry of the row is printed as 1, and each zero stays 0.
pub spec fn is_plain_row(printed: [u32], given: [u32]) -> Bool {
  printed.size == given.size and every j in 0..given.size {
    printed[j] == if given[j] == 0 { 0 } else { 1 }
  }
}

// That row's factor is 1, and a column's is the inverse of its entry there, or 1 for a zero.
pub spec fn are_plain_factors(scaling: Scaling, given: Matrix, row: Size) -> Bool {
  row < given.rows.size
    and fits(scaling, given)
    and scaling.rows[row] == 1
    and every j in 0..given.columns {
      (entry, factor) = (given.rows[row][j], scaling.columns[j])
      if entry == 0 { factor == 1 } else { product(given.field, entry, factor) == 1 }
    }
}
