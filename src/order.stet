// Orders the temporaries so that few are alive at once. One is alive from when it's worked out
// until the last temporary that reads it, since outputs can take it in at any time (see buffers).
//
// If that's still over the limit, one is given up. Its remaining readers get its terms instead, or
// it's worked out again for them. Either way, the total stays within the cost with no pairs.
import random { Rng }
import ./circuit { Circuit }
import ./lists { Lists }
import ./pairs { Draft }

// Only the readers of this many of the latest temporaries are considered for the next place, so
// that the time for each doesn't grow with the matrix.
const window = 64

// A draft without its temporaries, and those that take their place.
pub type Arranged {
  draft: Draft,
  placed: Lists,
  last_values: List<u32>,  // For each of the draft's temporaries, its last number among those.
}

pub fn arrange(take draft: Draft, limit: Size, edit rng: Rng) -> Arranged {
  require limit > 0 or draft.temps.count() == 0

  var walk = Walk.new(draft, limit)
  var starts = List.filled_by(draft.temps.count(), temp => u32(temp))
  rng.shuffle(edit starts)
  for start in starts {
    if walk.temps[start].value != not_placed { continue }
    walk.build(start)
    while walk.best_reader(edit rng) is some(next) { walk.build(next) }
  }

  (placed, last_values) = (take walk.placed, walk.temps[..starts.size].map(temp => temp.value))
  Arranged { draft: Draft { ..draft, temps: Lists.new() }, placed, last_values }
}

// The XORs that its schedule will have. This is far quicker than making the schedule.
pub fn Arranged.xors(self) -> Int {
  inputs = @draft.inputs
  var is_used = List.filled(inputs + @placed.count(), false), total = @draft.output_xors
  for temp, value in @last_values { is_used[value] = @draft.rows_with.size_of(inputs + temp) > 0 }
  for place in reverse 0..@placed.count() {
    if not is_used[inputs + place] { continue }
    for term in @placed.of(place) { is_used[term] = true }
    total += @placed.size_of(place) - 1
  }

  total
}

pub fn Arranged.shrink_to_fit(edit self) {
  @draft.rows_with.shrink_to_fit()
  @placed.shrink_to_fit()
}

pub fn Arranged.circuit(self) -> Circuit {
  var arranged = Circuit { ..@draft.circuit(), temps: @placed.nested() }
  for edit terms in arranged.outputs {
    for edit term in terms {
      if term >= @draft.inputs { term = @last_values[term - @draft.inputs] }
    }
  }

  // Some may have been given up before anything read them, or after just one reader. The latter
  // are only dropped if they're made of inputs, since moving those later keeps nothing else alive.
  counts = arranged.use_counts()
  arranged.without_temps(temp => {
    count = counts[arranged.inputs + temp]
    count == 0 or (count == 1 and arranged.temps[temp].all(term => term < arranged.inputs))
  })
}

type Walk {
  draft: read Draft,
  limit: Size,
  temps: List<Temp>,
  needs: Lists,                 // For each temporary, the temporaries among its terms.
  readers: Lists,               // The temporaries that need it, and haven't been placed.
  alive: List<u32> = [],        // The latest is last.
  placed: Lists = Lists.new(),  // The temporaries of the new circuit.
}

// This is an input's number, so no temporary has it.
const not_placed: u32 = 0

data Temp {
  share: F64,             // How much of it one reader counts as freeing.
  first_needs: [u32; 2],  // Hardly any has more, and here they're quicker to reach than in `needs`.
  has_more_needs: Bool,
  has_readers: Bool,
  is_alive: Bool = false,
  value: u32 = not_placed,  // Its number in the new circuit, from when it was last worked out.
}

// This comes after the real temporaries, and stands in for a need that's missing.
const no_need = Temp {
  share: 0.0,
  first_needs: [0, 0],
  has_more_needs: false,
  has_readers: false,
  is_alive: true,
}

fn share_of(readers: Size) -> F64 { 1.0 / F64(max(readers, 1)) }

fn Walk.new(draft: Draft, limit: Size) -> Walk {
  var needs = Lists.new()
  for temp in 0..draft.temps.count() {
    for term in draft.temps.of(temp) {
      if term >= draft.inputs { needs.add(u32(term - draft.inputs)) }
    }

    needs.finish()
  }

  readers = needs.inverted(needs.count())
  missing = u32(needs.count())
  var temps = List<Temp>()
  temps.reserve_exact(needs.count() + 1)
  for temp in 0..needs.count() {
    own = needs.of(temp)
    temps.push(Temp {
      share: share_of(readers.size_of(temp)),
      first_needs: [own.get(0) else missing, own.get(1) else missing],
      has_more_needs: own.size > 2,
      has_readers: readers.size_of(temp) > 0,
    })
  }

  temps.push(no_need)
  Walk { draft, limit, temps, needs, readers }
}

// Of the temporaries that read one that's alive, returns the one that would leave the fewest alive.
fn Walk.best_reader(self, edit rng: Rng) -> u32? {
  var best = u32(0), lowest = F64.infinity()
  for temp in @alive.last_items(window) {
    for reader in @readers.of(temp) {
      growth = @growth(reader) + rng.float() * 0.1
      best = if growth < lowest { reader } else { best }
      lowest = if growth < lowest { growth } else { lowest }
    }
  }

  if lowest < F64.infinity() { best } else { none }
}

// Estimates how many more temporaries would be alive after building this one. Reading one that has
// n readers left counts as freeing 1/n of it.
inline fn Walk.growth(self, temp: u32) -> F64 {
  entry = @temps[temp]
  var growth = F64(Int(entry.has_readers))
  for need in entry.first_needs { growth = @add_need(growth, need) }
  if entry.has_more_needs {
    for need in @needs.of(temp)[2..] { growth = @add_need(growth, need) }
  }

  growth
}

inline fn Walk.add_need(self, growth: F64, need: u32) -> F64 {
  entry = @temps[need]
  (if entry.is_alive { growth } else { growth + @growth_to_redo(need) }) - entry.share
}

// This ends the inlining.
fn Walk.growth_to_redo(self, temp: u32) -> F64 { @growth(temp) }

// Places a temporary that hasn't been placed, after any that it needs.
fn Walk.build(edit self, temp: u32) {
  count = @needs.size_of(temp)
  for n in 0..count {
    need = @needs.of(temp)[n]
    if @temps[need].value == not_placed { @build(need) }
  }

  for n in 0..count {
    need = @needs.of(temp)[n]
    is_worth_redoing = not @temps[need].is_alive and @readers.size_of(need) > 1
    if is_worth_redoing and @alive.size < @limit { @place(need) }
  }

  for need in @needs.of(temp) {
    @readers.retain(need, reader => reader != temp)
    left = @readers.size_of(need)
    (@temps[need].share, @temps[need].has_readers) = (share_of(left), left > 0)
  }

  @place(temp)
}

// Works out a temporary. If there's no room for it, this gives up the one that's cheapest to redo.
fn Walk.place(edit self, temp: u32) {
  @add_available_terms(temp)
  @temps[temp].value = u32(@draft.inputs + @placed.count())
  @placed.finish()

  var kept: Size = 0
  for at in 0..@alive.size {
    other = @alive[at]
    @alive[kept] = other
    @temps[other].is_alive = @temps[other].has_readers
    kept += Int(@temps[other].is_alive)
  }

  @alive.truncate(kept)
  if @alive.size == @limit { @temps[@alive.remove(@cheapest_alive())].is_alive = false }
  @temps[temp].is_alive = true
  @alive.push(temp)
}

// Adds the terms of a temporary to the new circuit, with those that aren't alive spelled out.
fn Walk.add_available_terms(edit self, temp: u32) {
  for term in @draft.temps.of(temp) {
    if term < @draft.inputs {
      @placed.add(term)
    } else if @temps[term - @draft.inputs].is_alive {
      @placed.add(@temps[term - @draft.inputs].value)
    } else {
      @add_available_terms(u32(term - @draft.inputs))
    }
  }
}

// Where the first temporary with the fewest available terms is in `alive`.
fn Walk.cheapest_alive(self) -> Size {
  var cheapest: Size = 0, fewest = Int.max_value()
  for at, temp in @alive {
    if @draft.temps.size_of(temp) >= fewest { continue }
    terms = @count_available_terms(temp, fewest)
    if terms < fewest { (cheapest, fewest) = (at, terms) }
  }

  cheapest
}

// This stops counting once it has `enough`.
fn Walk.count_available_terms(self, temp: u32, enough: Int) -> Int {
  var count: Int = @draft.temps.size_of(temp)
  for need in @needs.of(temp) {
    if count >= enough { break }
    if not @temps[need].is_alive {
      count += @count_available_terms(need, enough - count + 1) - 1
    }
  }

  count
}
