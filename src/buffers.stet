// Turns a circuit into steps on buffers, with its temporaries in the order that they're given.
//
// An output doesn't wait for all of its terms. It takes in a temporary whenever that one's buffer
// is wanted, so only later temporaries keep a temporary alive. Putting that off for as long as
// possible lets one step take in several, which saves a pass over the output.
import ./circuit { Circuit }
import ./schedule { Schedule, Step }

pub fn assign(circuit: Circuit) -> Schedule {
  last_readers = find_last_readers(circuit)
  var writer = Writer.new(circuit, most_alive(last_readers))
  for temp in 0..circuit.temps.size { writer.write_temp(temp, last_readers) }

  reusers = Set.of(circuit.reuses.map(reuse => reuse.output))
  for output in 0..circuit.outputs.size {
    if not reusers.has(output) { writer.update_output(output) }
  }

  for reuse in circuit.reuses {
    writer.outputs[reuse.output].ready.push(circuit.inputs + reuse.finished)
    writer.update_output(reuse.output)
  }

  writer.plan
}

// For each temporary, the last temporary that has it as a term, or else itself.
fn find_last_readers(circuit: Circuit) -> List<Size> {
  var last_readers = List<Size>()
  for reader, terms in circuit.temps {
    last_readers.push(reader)
    for term in terms {
      if circuit.temp_of(term) is some(temp) { last_readers[temp] = reader }
    }
  }

  last_readers
}

// A temporary can be written over a term that it's the last to read, so those two count as one.
fn most_alive(last_readers: [Size]) -> Size {
  var ending_at = List.filled(last_readers.size, 0), alive = 0, most = 0
  for temp, last_reader in last_readers {
    alive -= ending_at[temp]
    most = max(most, alive + 1)
    if last_reader > temp {
      alive += 1
      ending_at[last_reader] += 1
    }
  }

  most
}

type Writer {
  circuit: read Circuit,
  plan: Schedule,
  outputs: List<Output>,
  takers: List<List<Size>>,  // For each temporary, the outputs that have yet to take it in.
  holders: List<Size> = [],  // For each scratch buffer that's been used, the temporary in it.
}

// `ready` lists the buffers that it can take in now.
data Output { ready: List<Size>, is_started: Bool = false }

fn Writer.new(circuit: Circuit, scratch: Size) -> Writer {
  var takers = List.filled(circuit.temps.size, List<Size>())
  for output, terms in circuit.outputs {
    for term in terms {
      if circuit.temp_of(term) is some(temp) { takers[temp].push(output) }
    }
  }

  outputs =
    circuit.outputs.map(terms => Output { ready: terms.filter(term => term < circuit.inputs) })
  plan = Schedule { inputs: circuit.inputs, outputs: outputs.size, scratch, steps: [] }
  Writer { circuit, plan, outputs, takers }
}

fn Writer.first_scratch(self) -> Size { @plan.inputs + @plan.outputs }

fn Writer.buffer_of(self, term: Size) -> Size {
  temp = @circuit.temp_of(term) else return term
  slot = @holders.find(temp) else panic("a temporary was overwritten while it was still needed")
  @first_scratch() + slot
}

fn Writer.write_temp(edit self, temp: Size, last_readers: [Size]) {
  var sources = @circuit.temps[temp].map(term => @buffer_of(term))
  target = @first_scratch() + @take_slot(temp, last_readers)
  sources.sort_by(source => (source != target, source))
  @plan.steps.push(Step { target, sources })
  for output in @takers[temp] { @outputs[output].ready.push(target) }
}

// Finds the scratch buffer that takes the fewest steps to free, and gives it to this temporary.
fn Writer.take_slot(edit self, temp: Size, last_readers: [Size]) -> Size {
  if @holders.size < @plan.scratch {
    @holders.push(temp)
    return @holders.size - 1
  }

  slot = @holders.find_min_by(held => (last_readers[held] > temp, @takers[held].size, held))
    else panic("a circuit with a temporary has a scratch buffer")
  for output in copy @takers[@holders[slot]] { @update_output(output) }
  @holders[slot] = temp
  slot
}

// Adds a step in which the output takes in all that's ready for it.
fn Writer.update_output(edit self, output: Size) {
  target = @plan.inputs + output
  Output { ready, is_started } =
    replace(edit @outputs[output], Output { ready: [], is_started: true })
  if is_started and ready.is_empty() { return }

  for buffer in ready {
    if Size.of(buffer - @first_scratch()) is some(slot) {
      @takers[@holders[slot]].retain(taker => taker != output)
    }
  }

  var sources = ready.sorted()
  if is_started { sources.insert(0, target) }
  @plan.steps.push(Step { target, sources })
}
