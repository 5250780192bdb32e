// Turns a circuit into steps on buffers.
import ./circuit { Circuit }
import ./schedule { Schedule, Step }

pub fn assign(circuit: Circuit) -> Schedule {
  var steps = List<Step>()
  reusers = Set.of(circuit.reuses.map(reuse => reuse.output))
  for output, terms in circuit.outputs {
    if not reusers.has(output) {
      steps.push(Step { target: circuit.inputs + output, sources: terms })
    }
  }

  for reuse in circuit.reuses {
    sources = circuit.outputs[reuse.output] + [circuit.inputs + reuse.finished]
    steps.push(Step { target: circuit.inputs + reuse.output, sources })
  }

  Schedule { inputs: circuit.inputs, outputs: circuit.outputs.size, scratch: 0, steps }
}
