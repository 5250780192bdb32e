// Orders the temporaries so that few are alive at once. One is alive from when it's worked out
// until the last temporary that reads it, since outputs can take it in at any time (see buffers).
import random { Rng }
import ./circuit { Circuit }

// Only the readers of this many of the latest temporaries are considered for the next place, so
// that the time for each doesn't grow with the matrix.
const window = 64

pub fn arrange(circuit: Circuit, edit rng: Rng) -> Circuit {
  var walk = Walk.new(circuit)
  var starts = List.filled_by(circuit.temps.size, temp => Size(temp))
  rng.shuffle(edit starts)
  for start in starts {
    walk.build(start)
    while walk.best_reader(edit rng) is some(next) { walk.build(next) }
  }

  outputs = circuit.outputs.map(terms => terms.map(term => walk.new_term(term)))
  Circuit { inputs: circuit.inputs, temps: walk.placed, outputs, reuses: circuit.reuses }
}

type Walk {
  circuit: read Circuit,
  temps: List<Temp>,
  alive: List<Size> = [],
  placed: List<List<Size>> = [],  // The temporaries of the new circuit.
}

data Temp {
  needs: List<Size>,         // The temporaries among its terms.
  readers: List<Size> = [],  // The temporaries that need it, and haven't been placed.
  place: Size? = none,
}

fn Walk.new(circuit: Circuit) -> Walk {
  var temps = List<Temp>()
  for reader, terms in circuit.temps {
    needs = terms.filter_map(term => circuit.temp_of(term))
    for need in needs { temps[need].readers.push(reader) }
    temps.push(Temp { needs })
  }

  Walk { circuit, temps }
}

// A term's number in the new circuit.
fn Walk.new_term(self, term: Size) -> Size {
  temp = @circuit.temp_of(term) else return term
  place = @temps[temp].place else panic("a temporary is placed before it's read")
  @circuit.inputs + place
}

// Of the temporaries that read one that's alive, returns the one that would leave the fewest alive.
fn Walk.best_reader(self, edit rng: Rng) -> Size? {
  var best: Size? = none, lowest = F64.infinity()
  for temp in @alive.last_items(window) {
    for reader in @temps[temp].readers {
      growth = @growth(reader) + rng.float() * 0.1
      if growth < lowest { (best, lowest) = (reader, growth) }
    }
  }

  best
}

// Estimates how many more temporaries would be alive after building this one. Reading one that has
// n readers left counts as freeing 1/n of it.
fn Walk.growth(self, temp: Size) -> F64 {
  var growth = if @temps[temp].readers.is_empty() { 0.0 } else { 1.0 }
  for need in @temps[temp].needs {
    if @temps[need].place is none { growth += @growth(need) }
    growth -= 1.0 / F64(@temps[need].readers.size)
  }

  growth
}

// Places a temporary, after any that it needs.
fn Walk.build(edit self, temp: Size) {
  if @temps[temp].place is not none { return }
  needs = copy @temps[temp].needs
  for need in needs { @build(need) }

  @placed.push(@circuit.temps[temp].map(term => @new_term(term)))
  @temps[temp].place = @placed.size - 1
  for need in needs { @temps[need].readers.retain(reader => reader != temp) }
  @alive.push(temp)
  @alive.retain(other => not @temps[other].readers.is_empty())
}
