// The rules of a repair in NOTES.md, as the claims state them. Nothing here calls the program's
// code.
import ./check { after }
import ./encoding { holds_at, parity }
import ./field { Field, is_element, product, sum_is_element, zero_absorbs }
import ./losses { is_data }
import ./matrix { Matrix }
import ./rules
import ./schedule { Schedule }
import ./shards { Request, Shard }

part proofs/repair_rules

// What a shard holds under the code, if the data shards hold these values.
pub spec fn held(code: Matrix, shard: Shard, values: [u32]) -> u32 {
  match shard {
    :data(j) => values.get(j) else 0
    :parity(i) => if i < code.rows.size { parity(code.field, code.rows[i], values) } else { 0 }
  }
}

pub spec fn all_held(code: Matrix, listed: [Shard], values: [u32]) -> List<u32> {
  claim result.size == listed.size
  claim every n in 0..listed.size { result[n] == held(code, listed[n], values) }

  listed.map(shard => held(code, shard, values))
}

pub spec fn survives(code: Matrix, lost: [Shard], shard: Shard) -> Bool {
  not lost.has(shard) and match shard {
    :data(j) => j < code.columns
    :parity(i) => i < code.rows.size
  }
}

// Rule 1. If the inputs start with what the shards that are read hold, the outputs end with what
// the wanted ones held. That's for any data, and whatever the other buffers started with.
pub spec fn gives_back(plan: Schedule, code: Matrix, reads: [Shard], wanted: [Shard]) -> Bool {
  field = code.field
  every start: List<Bool>, values: List<u32> {
    every i in 0..wanted.size {
      if start.size == plan.inputs + plan.outputs + plan.scratch
          and is_data(code, values)
          and encoding.holds(start, field, all_held(code, reads, values)) {
        holds_at(
          after(plan.steps, start),
          plan.inputs + i * field.width,
          field,
          held(code, wanted[i], values),
        )
      }
    }
  }
}

// Rule 4. Apart from scratch, the steps have only the packets of the survivors that are read, and
// then those of the wanted shards. They don't write to the survivors'.
pub spec fn keeps_to_shards(
  plan: Schedule,
  code: Matrix,
  reads: [Shard],
  request: Request,
) -> Bool {
  read_only = reads.size * code.field.width
  buffers = read_only + request.wanted.size * code.field.width + plan.scratch
  (every shard in reads { survives(code, request.lost, shard) })
    and (every shard in request.wanted { request.lost.has(shard) })
    and every step in plan.steps {
      read_only <= step.target < buffers and every source in step.sources { source < buffers }
    }
}

// Rule 7. A shard is determined if any two sets of data that give the same survivors agree on it.
pub spec fn is_determined(code: Matrix, lost: [Shard], shard: Shard) -> Bool {
  every a: List<u32>, b: List<u32> {
    if is_data(code, a) and is_data(code, b) and have_same_survivors(code, lost, a, b) {
      held(code, shard, a) == held(code, shard, b)
    }
  }
}

pub spec fn have_same_survivors(code: Matrix, lost: [Shard], a: [u32], b: [u32]) -> Bool {
  every shard: Shard {
    if survives(code, lost, shard) { held(code, shard, a) == held(code, shard, b) }
  }
}

// For any data, these multiples of the shards that are read add up to the shard.
pub spec fn adds_up(code: Matrix, reads: [Shard], row: [u32], shard: Shard) -> Bool {
  every values: List<u32> {
    if is_data(code, values) {
      parity(code.field, row, all_held(code, reads, values)) == held(code, shard, values)
    }
  }
}
