// A sequence of buffer XORs. Buffers are numbered with the inputs first, then the outputs, and then
// the scratch buffers.
import ./matrix { BitMatrix }

// Sets the target to the XOR of the sources. One source makes it a copy, and none fills it with
// zeros. A step that adds to what its target holds has the target as its first source.
pub data Step { target: Size, sources: List<Size> }

pub data Schedule { inputs: Size, outputs: Size, scratch: Size, steps: List<Step> }

pub fn Schedule.buffers(self) -> Int { @inputs + @outputs + @scratch }

pub fn Schedule.xors(self) -> Int { @steps.sum(step => max(step.sources.size - 1, 0)) }

// The direct method, which works out each output from the inputs alone.
pub fn direct(bits: BitMatrix) -> Schedule {
  var steps = List<Step>()
  for index, row in bits.rows {
    steps.push(Step { target: bits.columns + index, sources: row })
  }

  Schedule { inputs: bits.columns, outputs: bits.rows.size, scratch: 0, steps }
}
