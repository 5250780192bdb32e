import ./field { Field }
import ./samples { Sample }
import ./scaler
import ./schedule
import ./slow_search

fn expect_as_by_hand(given: Matrix, row: Size, settings: Settings) {
  division = scaler.dividing_by_row(given, row)
  var by_hand = slow_search.solution(division.apply(given), Settings { ..settings, freedom: :rows })
  by_hand.scaling.columns = division.columns
  if by_hand.plan.xors() > given.to_bits().direct_xors() {
    expect optimize(given, row, settings) fails TooCostly { .. }
  } else {
    expect optimize(given, row, settings) == by_hand
  }
}

test "a plain row gives what dividing by hand and scaling the rows would" (
  sample: Sample,
  pick: Size,
  scratch: u8,
) {
  given = sample.matrix()
  row = pick % given.rows.size
  settings = Settings { scratch: scratch % 6, freedom: :both, tries: 2, seed: sample.seed }
  expect_as_by_hand(given, row, settings)
}

test "a plain row is refused only while it costs more than the direct method as given" {
  rows: List<List<u32>> = [[1, 2, 3], [1, 1, 0], [0, 1, 1], [1, 0, 1]]
  given = Matrix { field: Field.standard(2), columns: 3, rows }
  settings = Settings { scratch: 0, freedom: :both, tries: 255, seed: 0 }
  expect optimize(given, 0, settings) fails TooCostly { xors: 13, direct_xors: 12 }
  expect optimize(given, 0, Settings { ..settings, scratch: 16 }).plan.xors() == 11
  for row in 0..rows.size { expect_as_by_hand(given, row, settings) }

  tied = Matrix { ..given, rows: [[1, 1, 1]] }
  expect optimize(tied, 0, settings).plan == schedule.direct(tied.to_bits())
}

test "a right schedule is a fault if its row isn't plain, and a wrong one if it is" {
  given = samples.cauchy(4, 4, 3)
  settings = Settings { scratch: 2, freedom: :both, tries: 1, seed: 0 }
  var proposal = search.propose(given, Settings { ..settings, freedom: :rows })
  expect checked(given, 0, settings, proposal) fails Fault.bad_factors

  proposal.scaling = scaler.dividing_by_row(given, 0)
  expect checked(given, 0, settings, proposal) fails Fault.wrong_parity
}
