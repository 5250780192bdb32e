// A sequence of buffer XORs. Buffers are numbered with the inputs first, then the outputs, and then
// the scratch buffers.
import ./check { after, bit_of, is_right, xor_of }
import ./matrix { BitMatrix }

// Sets the target to the XOR of the sources. One source makes it a copy, and none fills it with
// zeros. A step that adds to what its target holds has the target as its first source.
pub data Step { target: Size, sources: List<Size> }

pub data Schedule { inputs: Size, outputs: Size, scratch: Size, steps: List<Step> }

pub fn Schedule.buffers(self) -> Int { @inputs + @outputs + @scratch }

pub fn Schedule.xors(self) -> Int { @steps.sum(step => max(step.sources.size - 1, 0)) }

// The direct method, which works out each output from the inputs alone.
pub fn direct(bits: BitMatrix) -> Schedule {
  claim is_right(result, bits)
  claim result.scratch == 0
  claim result.steps.sum(step => max(step.sources.size - 1, 0))
    == bits.rows.sum(row => max(row.size - 1, 0))

  var steps = List<Step>()
  for index, row in bits.rows {
    invariant is_direct(steps, bits.rows[..index], bits.columns)
    invariant steps.sum(step => max(step.sources.size - 1, 0))
      == bits.rows[..index].sum(done => max(done.size - 1, 0))

    steps.push(Step { target: bits.columns + index, sources: row })
  }

  prove every start: List<Bool> {
    if start.size == bits.columns + bits.rows.size {
      every row in 0..bits.rows.size {
        bit_of(after(steps, start), bits.columns + row) == xor_of(bits.rows[row], start)
      }
    }
  } by {
    direct_steps_compute(steps, bits.rows, bits.columns, start)
  }

  Schedule { inputs: bits.columns, outputs: bits.rows.size, scratch: 0, steps }
}

spec fn is_direct(steps: [Step], rows: [List<Size>], inputs: Int) -> Bool {
  steps.size == rows.size and every n in 0..steps.size {
    steps[n].target == inputs + n and steps[n].sources == rows[n]
  }
}

proof fn direct_steps_compute(steps: [Step], rows: [List<Size>], inputs: Size, start: [Bool]) {
  require is_direct(steps, rows, inputs), inputs + rows.size <= start.size
  require every row in rows {
    every column in row { column < inputs }
  }

  claim every input in 0..inputs { bit_of(after(steps, start), input) == bit_of(start, input) }
  claim every n in 0..rows.size {
    bit_of(after(steps, start), inputs + n) == xor_of(rows[n], start)
  }

  if steps.size > 0 {
    last = steps.size - 1
    direct_steps_compute(steps[..last], rows[..last], inputs, start)
    check.same_buffers_same_xor(rows[last], after(steps[..last], start), start)
  }
}
