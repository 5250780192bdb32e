// The slow model of ordering, which has to give the same circuit from the same random numbers.
import random { Rng }
import ./circuit { Circuit }

// Only the readers of this many of the latest temporaries are considered for the next place, so
// that the time for each doesn't grow with the matrix.
const window = 64

pub fn arrange(circuit: Circuit, limit: Size, edit rng: Rng) -> Circuit {
  if limit == 0 { return circuit.without_temps(_ => true) }

  var walk = Walk.new(circuit, limit)
  var starts = List.filled_by(circuit.temps.size, temp => Size(temp))
  rng.shuffle(edit starts)
  for start in starts {
    walk.build(start)
    while walk.best_reader(edit rng) is some(next) { walk.build(next) }
  }

  outputs = circuit.outputs.map(terms => terms.map(term => walk.new_term(term)))
  arranged = Circuit { inputs: circuit.inputs, temps: walk.placed, outputs, reuses: circuit.reuses }

  // Some may have been given up before anything read them, or after just one reader. The latter
  // are only dropped if they're made of inputs, since moving those later keeps nothing else alive.
  counts = arranged.use_counts()
  arranged.without_temps(temp => {
    count = counts[arranged.inputs + temp]
    count == 0 or (count == 1 and arranged.temps[temp].all(term => term < arranged.inputs))
  })
}

type Walk {
  circuit: read Circuit,
  limit: Size,
  temps: List<Temp>,
  alive: List<Size> = [],         // The latest is last.
  placed: List<List<Size>> = [],  // The temporaries of the new circuit.
}

data Temp {
  needs: List<Size>,         // The temporaries among its terms.
  readers: List<Size> = [],  // The temporaries that need it, and haven't been placed.
  place: Size? = none,       // Where it was last worked out.
  is_alive: Bool = false,
}

fn Walk.new(circuit: Circuit, limit: Size) -> Walk {
  var temps = List<Temp>()
  for reader, terms in circuit.temps {
    needs = terms.filter_map(term => circuit.temp_of(term))
    for need in needs { temps[need].readers.push(reader) }
    temps.push(Temp { needs })
  }

  Walk { circuit, limit, temps }
}

// A term's number in the new circuit.
fn Walk.new_term(self, term: Size) -> Size {
  temp = @circuit.temp_of(term) else return term
  place = @temps[temp].place else panic("a temporary is placed before it's read")
  @circuit.inputs + place
}

// Of the temporaries that read one that's alive, returns the one that would leave the fewest alive.
fn Walk.best_reader(self, edit rng: Rng) -> Size? {
  var best: Size? = none, lowest = F64.infinity()
  for temp in @alive.last_items(window) {
    for reader in @temps[temp].readers {
      growth = @growth(reader) + rng.float() * 0.1
      if growth < lowest { (best, lowest) = (reader, growth) }
    }
  }

  best
}

// Estimates how many more temporaries would be alive after building this one. Reading one that has
// n readers left counts as freeing 1/n of it.
fn Walk.growth(self, temp: Size) -> F64 {
  var growth = if @temps[temp].readers.is_empty() { 0.0 } else { 1.0 }
  for need in @temps[temp].needs {
    if not @temps[need].is_alive { growth += @growth(need) }
    growth -= 1.0 / F64(max(@temps[need].readers.size, 1))
  }

  growth
}

// Places a temporary, after any that it needs.
fn Walk.build(edit self, temp: Size) {
  if @temps[temp].place is not none { return }
  needs = copy @temps[temp].needs
  for need in needs { @build(need) }
  for need in needs {
    is_worth_redoing = not @temps[need].is_alive and @temps[need].readers.size > 1
    if is_worth_redoing and @alive.size < @limit { @place(need) }
  }

  for need in needs { @temps[need].readers.retain(reader => reader != temp) }
  @place(temp)
}

// Works out a temporary. If there's no room for it, this gives up the one that's cheapest to redo.
fn Walk.place(edit self, temp: Size) {
  @placed.push(@available_terms(temp))
  @temps[temp].place = @placed.size - 1
  for other in @alive {
    if @temps[other].readers.is_empty() { @temps[other].is_alive = false }
  }

  @alive.retain(other => @temps[other].is_alive)
  if @alive.size == @limit {
    cheapest =
      @alive.find_min_by(other => @available_terms(other).size) else panic("the limit isn't 0")
    @temps[@alive.remove(cheapest)].is_alive = false
  }

  @temps[temp].is_alive = true
  @alive.push(temp)
}

// The terms of a temporary in the new circuit, with those that aren't alive spelled out.
fn Walk.available_terms(self, temp: Size) -> List<Size> {
  var terms = List<Size>()
  for term in @circuit.temps[temp] {
    if @circuit.temp_of(term) is some(need) and not @temps[need].is_alive {
      terms.append(@available_terms(need))
    } else {
      terms.push(@new_term(term))
    }
  }

  terms
}
