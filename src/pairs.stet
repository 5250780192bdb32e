// Extracts common pairs, by Paar's method: the two terms that are together in the most rows become
// a temporary, which is a term like any other from then on. That repeats until no pair is shared.
import masks
import random { Rng }
import ./bit_table { BitTable }
import ./circuit { Circuit, Reuse }
import ./lists { Lists }
import ./partners { Finder }
import ./reuse { Reused }

// A circuit in the form that's quick to make, since most are only counted and dropped.
pub data Draft {
  inputs: Size,
  outputs: Size,
  temps: Lists,      // Each one's terms are inputs or earlier temporaries.
  rows_with: Lists,  // For each value, the outputs that have it as a term.
  reuses: List<Reuse>,
  output_xors: Int,  // What the outputs cost, once the temporaries are there.
}

// A copy isn't an XOR.
fn output_xors(rows: Lists, reuses: [Reuse]) -> Int {
  var total = reuses.count(reuse => rows.size_of(reuse.output) > 0)
  for row in 0..rows.count() { total += max(rows.size_of(row) - 1, 0) }
  total
}

pub fn Draft.circuit(self) -> Circuit {
  outputs = @rows_with.inverted(@outputs).nested()
  Circuit { inputs: @inputs, temps: @temps.nested(), outputs, reuses: @reuses }
}

pub fn without_pairs(start: Reused) -> Draft {
  (inputs, outputs) = (start.table.columns, start.table.rows)
  rows = start.table.lists()
  Draft {
    inputs,
    outputs,
    temps: Lists.new(),
    rows_with: rows.inverted(inputs),
    reuses: start.reuses,
    output_xors: output_xors(rows, start.reuses),
  }
}

// There are many ties, and `rng` breaks them, so another call may find a shorter circuit.
pub fn extract_pairs(take start: Reused, edit rng: Rng) -> Draft {
  var draft = without_pairs(start)
  var extractor = Extractor.new(take start.table, replace(edit draft.rows_with, Lists.new()))
  while extractor.bounds.max() is some(level) and level >= 2 { extractor.exhaust(level, edit rng) }
  extractor.skip_unused(edit rng)
  draft.temps = merged_pairs(draft.inputs, extractor.pairs, edit extractor.rows_with)
  draft.output_xors -= extractor.terms_saved
  Draft { ..draft, rows_with: take extractor.rows_with }
}

// No table of all pairs is kept, as it would grow with the square of the matrix. A pair's count can
// only fall, so a bound for each value is enough to tell which are worth counting again.
type Extractor {
  rows_with: Lists,
  finder: Finder,
  bounds: List<u32>,  // No pair with this value is in more rows than this.
  marks: List<u32>,   // For each row, the last extraction that had to look at it.
  pairs: List<(u32, u32)> = [],
  terms_saved: Int = 0,
  unused_draws: Int = 0,  // Random numbers that are owed, though they decide nothing.
}

fn Extractor.new(take table: BitTable, take rows_with: Lists) -> Extractor {
  bounds = List.filled_by(rows_with.count(), value => u32(rows_with.size_of(value)))
  marks = List.filled(table.rows, u32(0))
  finder = Finder.new(table, rows_with)
  Extractor { rows_with, finder, bounds, marks }
}

fn Extractor.skip_unused(edit self, edit rng: Rng) {
  var skipping = rng
  for _ in 0..replace(edit @unused_draws, 0) { _ = skipping.next() }
  rng = skipping
}

// Extracts every pair that's in `level` rows, given that none is in more. Values that are in few
// rows go first, since they have the fewest other chances of a partner.
fn Extractor.exhaust(edit self, level: u32, edit rng: Rng) {
  var waiting = positions_of(level, @bounds)
  @skip_unused(edit rng)
  rng.shuffle(edit waiting)
  waiting = longest_first(waiting, @rows_with)
  while waiting.pop() is some(value) {
    leaders = @finder.find(value, @rows_with.of(value), level)
    @unused_draws += leaders.passed
    @bounds[value] = u32(leaders.most)
    if leaders.most == level {
      waiting.push(value)
      waiting.push(@extract(value, @break_tie(edit rng)))
    }
  }
}

simd fn positions_of(wanted: u32, numbers: [u32]) -> List<u32> {
  var positions = List<u32>(), at: Size = 0
  while at + 64 <= numbers.size {
    var found = masks.bitmask_x64(k => numbers[at + k] == wanted)
    while found != 0 {
      positions.push(u32(at + found.trailing_zeros()))
      found &= found - 1
    }

    at += 64
  }

  for rest in at..numbers.size {
    if numbers[rest] == wanted { positions.push(u32(rest)) }
  }

  positions
}

// A stable counting sort of values by how many rows they're in.
fn longest_first(values: [u32], rows_with: Lists) -> List<u32> {
  var longest: Size = 0
  for value in values { longest = max(longest, rows_with.size_of(value)) }
  var starts = List.filled(longest + 1, Size(0)), total: Size = 0
  for value in values { starts[longest - rows_with.size_of(value)] += 1 }
  for edit start in starts { total += replace(edit start, total) }

  var sorted = List.filled(values.size, u32(0))
  for value in values {
    edit start = starts[longest - rows_with.size_of(value)]
    sorted[start] = value
    start += 1
  }

  sorted
}

// Of the partners that were just found, returns the one in the fewest rows. Each takes a random
// number, and the lowest decides between equals.
inline fn Extractor.break_tie(edit self, edit rng: Rng) -> u32 {
  var best = @finder.ties[0], fewest = Int.max_value(), equals = 0
  for term in @finder.ties {
    rows = @rows_with.size_of(term)
    equals = Int(rows <= fewest) + if rows < fewest { 0 } else { equals }
    best = if rows < fewest { term } else { best }
    fewest = min(fewest, rows)
  }

  if equals == 1 {
    @unused_draws += @finder.ties.size
    return best
  }

  @skip_unused(edit rng)
  var lowest = u64.max_value()
  for term in @finder.ties {
    draw = rng.next()
    rank = if @rows_with.size_of(term) == fewest { draw } else { u64.max_value() }
    best = if rank < lowest { term } else { best }
    lowest = min(lowest, rank)
  }

  best
}

// Makes a temporary of two values, puts it in each row that has both, and returns its number.
inline fn Extractor.extract(edit self, a: u32, b: u32) -> u32 {
  temp = u32(@rows_with.count())
  for row in @rows_with.of(b) { @marks[row] = temp }
  @rows_with.split(a, row => replace(edit @marks[row], 0) == temp)
  @rows_with.retain(b, row => @marks[row] == temp)
  @finder.substitute(a, b, @rows_with)
  @pairs.push((a, b))
  @terms_saved += @rows_with.size_of(temp)
  @bounds.push(u32(@rows_with.size_of(temp)))
  temp
}

// A pair that only went into a larger one saves nothing by having a buffer, so it's spelled out
// there. This returns the terms of the others, and leaves only their lists in `rows_with`.
fn merged_pairs(inputs: Size, pairs: [(u32, u32)], edit rows_with: Lists) -> Lists {
  var uses = List.filled_by(rows_with.count(), value => rows_with.size_of(value))
  for (a, b) in pairs {
    uses[a] += 1
    uses[b] += 1
  }

  var temps = Lists.new(), numbers = List.filled_by(inputs, input => u32(input))
  var pending = List<u32>()
  for temp, (a, b) in pairs {
    numbers.push(u32(inputs + temps.count()))
    if uses[inputs + temp] <= 1 { continue }
    pending.push(b)
    pending.push(a)
    while pending.pop() is some(term) {
      if term < inputs or uses[term] > 1 {
        temps.add(numbers[term])
      } else {
        pending.push(pairs[term - inputs].1)
        pending.push(pairs[term - inputs].0)
      }
    }

    temps.finish()
  }

  rows_with.retain_lists(value => value < inputs or uses[value] > 1)
  temps
}
