// The slow model of extracting pairs, which has to find the same ones from the same random
// numbers.
import random { Rng }
import ./circuit { Circuit }

// There are many ties, and `rng` breaks them, so another call may find a shorter circuit.
pub fn extract_pairs(take start: Circuit, edit rng: Rng) -> Circuit {
  require start.temps.is_empty()

  var extractor = Extractor.new(start)
  while extractor.bounds.max() is some(level) and level >= 2 { extractor.exhaust(level, edit rng) }

  // A pair that only went into a larger one saves nothing by having a buffer.
  paired = extractor.circuit
  counts = paired.use_counts()
  paired.without_temps(temp => counts[paired.inputs + temp] <= 1)
}

// Each list has an item for each value. No table of all pairs is kept, as it would grow with the
// square of the matrix. A pair's count can only fall, so a bound for each value is enough to tell
// which are worth counting again.
type Extractor {
  circuit: Circuit,
  rows_with: List<List<Size>>,
  bounds: List<Int>,     // No pair with this value is in more rows than this.
  tallies: List<u32>,    // These are all zero between calls of `best_partner`.
  partners: List<Size>,  // Room for `tally`, which needs one item more.
}

fn Extractor.new(take start: Circuit) -> Extractor {
  var rows_with = List.filled(start.inputs, List<Size>())
  for row, terms in start.outputs {
    for term in terms { rows_with[term].push(row) }
  }

  bounds = rows_with.map(rows => Int(rows.size))
  (tallies, partners) = (List.filled(start.inputs, u32(0)), List.filled(start.inputs + 1, Size(0)))
  Extractor { circuit: start, rows_with, bounds, tallies, partners }
}

// Extracts every pair that's in `level` rows, given that none is in more. Values that are in few
// rows go first, since they have the fewest other chances of a partner.
fn Extractor.exhaust(edit self, level: Int, edit rng: Rng) {
  var waiting = List<Size>()
  for value, bound in @bounds {
    if bound == level { waiting.push(value) }
  }

  rng.shuffle(edit waiting)
  waiting.sort_by_int(value => -@rows_with[value].size)
  while waiting.pop() is some(value) {
    (partner, shared) = @best_partner(value, edit rng)
    @bounds[value] = shared
    if shared == level {
      waiting.push(value)
      waiting.push(@extract(value, partner))
    }
  }
}

// Returns the term that shares the most rows with this value, and how many rows that is.
fn Extractor.best_partner(edit self, value: Size, edit rng: Rng) -> (Size, Int) {
  found = tally(@circuit.outputs, @rows_with[value], edit @tallies, edit @partners)
  @tallies[value] = 0
  var best = value, most = u32(1), best_rank = (Int.max_value(), u64(0))
  for term in @partners[..found] {
    shared = replace(edit @tallies[term], 0)
    if shared < max(most, 2) { continue }
    rank = (Int(@rows_with[term].size), rng.next())
    if shared > most or rank < best_rank { (best, most, best_rank) = (term, shared, rank) }
  }

  (best, Int(most))
}

// Counts the terms of these rows, lists each once in `seen`, and returns how many it listed. Every
// term is stored, and only a new one is kept, because a branch here would be hard to predict.
fn tally(terms_of: [List<Size>], rows: [Size], edit tallies: [u32], edit seen: [Size]) -> Size {
  var count: Size = 0
  for row in rows {
    for term in terms_of[row] {
      seen[count] = term
      count += Int(tallies[term] == 0)
      tallies[term] += 1
    }
  }

  count
}

// Makes a temporary of two values, puts it in each row that has both, and returns its number.
fn Extractor.extract(edit self, a: Size, b: Size) -> Size {
  temp = @rows_with.size
  both = @rows_with[a].filter(row => @rows_with[b].has(row))
  for row in both {
    @circuit.outputs[row].retain(term => term != a and term != b)
    @circuit.outputs[row].push(temp)
  }

  @rows_with[a].retain(row => not both.has(row))
  @rows_with[b].retain(row => not both.has(row))
  @circuit.temps.push([a, b])
  @bounds.push(both.size)
  @rows_with.push(both)
  @tallies.push(0)
  @partners.push(0)
  temp
}
