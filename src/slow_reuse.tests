// The slow model of reusing outputs, which has to make the same choices.
import bitset { BitSet }
import ./circuit { Circuit, Reuse }
import ./matrix { BitMatrix }
import ./reuse { Percent }

pub fn reuse_outputs(bits: BitMatrix, limit: Percent) -> Circuit {
  rows = bits.rows.map(row => BitSet.of(row))
  var reused = Circuit { inputs: bits.columns, outputs: bits.rows, reuses: [] }
  var unfinished = List<Choice>()
  for row, columns in bits.rows { unfinished.push(Choice { row, terms: columns.size }) }

  while unfinished.find_min_by(choice => choice.terms) is some(cheapest) {
    next = unfinished.swap_remove(cheapest)
    if next.base is some(base) {
      var difference = copy rows[next.row]
      difference.toggle_all(rows[base])
      reused.outputs[next.row] = difference.list()
      reused.reuses.push(Reuse { output: next.row, finished: base })
    }

    for edit choice in unfinished {
      ones = bits.rows[choice.row].size
      terms =
        1 + ones + bits.rows[next.row].size - 2 * rows[choice.row].count_shared(rows[next.row])
      if terms < choice.terms and terms * 100 < ones * limit {
        choice = Choice { row: choice.row, terms, base: next.row }
      }
    }
  }

  reused
}

// The cheapest way that's been found to work out a row. Its base counts as one of its terms.
data Choice { row: Size, terms: Int, base: Size? = none }
