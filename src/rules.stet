// The rules in NOTES.md, as the claims state them. Nothing here calls the program's code.
import ./check { after, bit_of, is_right, is_safe }
import ./encoding { holds, is_expansion, parity }
import ./matrix { BitMatrix, Matrix }
import ./schedule { Schedule }

part proofs/rules

// Rule 1. Any data ends with the matrix's parity, whatever the other buffers started with.
pub spec fn gives_parity(plan: Schedule, matrix: Matrix) -> Bool {
  (field, width) = (matrix.field, matrix.field.width)
  plan.inputs == matrix.columns * width
    and plan.outputs == matrix.rows.size * width
    and every start: List<Bool>, shards: List<u32> {
      if start.size == plan.inputs + plan.outputs + plan.scratch
          and shards.size == matrix.columns
          and holds(start, field, shards) {
        every i in 0..matrix.rows.size {
          every packet in 0..width {
            bit_of(after(plan.steps, start), plan.inputs + i * width + packet)
              == has_bit32(parity(field, matrix.rows[i], shards), packet)
          }
        }
      }
    }
}

// Rule 2. Each source of a step takes an XOR, apart from the first.
pub spec fn costs_at_most_direct(plan: Schedule, matrix: Matrix) -> Bool {
  plan.steps.sum(step => max(step.sources.size - 1, 0))
    <= encoding.direct_cost(matrix.field, matrix.rows)
}

// Rules 3 and 4. The steps write to no data, and use only the first `allowed` scratch buffers.
pub spec fn keeps_to_buffers(plan: Schedule, allowed: Int) -> Bool {
  plan.scratch <= allowed and every step in plan.steps {
    is_safe(step, plan.inputs, plan.inputs + plan.outputs + plan.scratch)
  }
}
