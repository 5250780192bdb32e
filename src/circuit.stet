// What gets XORed with what, before there are any buffers or steps. A term is the number of a
// value. The inputs are numbered first, and then the temporaries.

pub data Circuit {
  inputs: Size,
  temps: List<List<Size>> = [],  // Each one's terms are inputs or earlier temporaries.
  outputs: List<List<Size>>,     // Each one's terms, apart from the output that it reuses.
  reuses: List<Reuse> = [],      // These come last, and in this order.
}

// An output is completed by XORing in another one that's already finished.
pub data Reuse { output: Size, finished: Size }

// Which temporary a term is, or none if it's an input.
pub fn Circuit.temp_of(self, term: Size) -> Size? { Size.of(term - @inputs) }

// How often each value is a term of an output, or of a temporary that's itself used.
pub fn Circuit.use_counts(self) -> List<Int> {
  var counts = List.filled(@inputs + @temps.size, 0)
  for terms in @outputs {
    for term in terms { counts[term] += 1 }
  }

  for temp, terms in reverse @temps {
    if counts[@inputs + temp] == 0 { continue }
    for term in terms { counts[term] += 1 }
  }

  counts
}

// Replaces each of these temporaries by its terms, wherever it's used.
pub fn Circuit.without_temps(self, is_dropped: fn(Size) -> Bool) -> Circuit {
  var spelled = List.filled_by(@inputs, input => List.filled(1, Size(input)))
  var temps = List<List<Size>>()
  for temp, terms in @temps {
    expanded = terms.flat_map(term => spelled[term])
    if is_dropped(temp) {
      spelled.push(expanded)
    } else {
      spelled.push([@inputs + temps.size])
      temps.push(expanded)
    }
  }

  outputs = @outputs.map(terms => terms.flat_map(term => spelled[term]))
  Circuit { inputs: @inputs, temps, outputs, reuses: @reuses }
}
