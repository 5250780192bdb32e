// The rules in NOTES.md, as the claims state them. Nothing here calls the program's code.
import ./check { after, bit_of, is_right, is_safe }
import ./encoding { holds, is_expansion, parity }
import ./field { Field, is_element, one_is_neutral, product }
import ./matrix { BitMatrix, Matrix }
import ./scaling { Freedom, Scaling }
import ./schedule { Schedule }

part proofs/rules

// Rule 1. Any data ends with the matrix's parity, whatever the other buffers started with.
pub spec fn gives_parity(plan: Schedule, matrix: Matrix) -> Bool {
  (field, width) = (matrix.field, matrix.field.width)
  plan.inputs == matrix.columns * width
    and plan.outputs == matrix.rows.size * width
    and every start: List<Bool>, shards: List<u32> {
      if start.size == plan.inputs + plan.outputs + plan.scratch
          and shards.size == matrix.columns
          and holds(start, field, shards) {
        every i in 0..matrix.rows.size {
          every packet in 0..width {
            bit_of(after(plan.steps, start), plan.inputs + i * width + packet)
              == has_bit32(parity(field, matrix.rows[i], shards), packet)
          }
        }
      }
    }
}

// Rule 2. Each source of a step takes an XOR, apart from the first.
pub spec fn costs_at_most_direct(plan: Schedule, matrix: Matrix) -> Bool {
  plan.steps.sum(step => max(step.sources.size - 1, 0))
    <= encoding.direct_cost(matrix.field, matrix.rows)
}

// Rules 3 and 4. The steps write to no data, and use only the first `allowed` scratch buffers.
pub spec fn keeps_to_buffers(plan: Schedule, allowed: Int) -> Bool {
  plan.scratch <= allowed and every step in plan.steps {
    is_safe(step, plan.inputs, plan.inputs + plan.outputs + plan.scratch)
  }
}

// Rule 5. Each entry is the given one, times its row's factor and its column's.
pub spec fn is_scaled(printed: Matrix, given: Matrix, scaling: Scaling) -> Bool {
  field = given.field
  printed.field == field
    and printed.rows.size == given.rows.size
    and printed.columns == given.columns
    and fits(scaling, given)
    and every i in 0..given.rows.size {
      every j in 0..given.columns {
        printed.rows[i][j]
          == product(field, product(field, given.rows[i][j], scaling.rows[i]), scaling.columns[j])
      }
    }
}

// There's a nonzero element for each row and for each column.
pub spec fn fits(scaling: Scaling, given: Matrix) -> Bool {
  scaling.rows.size == given.rows.size
    and scaling.columns.size == given.columns
    and (every factor in scaling.rows { factor != 0 and is_element(given.field, factor) })
    and (every factor in scaling.columns { factor != 0 and is_element(given.field, factor) })
}

// What --scale doesn't allow has factors of 1.
pub spec fn is_within(scaling: Scaling, freedom: Freedom) -> Bool {
  (freedom is not :off or every factor in scaling.rows { factor == 1 })
    and (freedom is :both or every factor in scaling.columns { factor == 1 })
}
