import ./field { Field }
import ./slow_order
import ./slow_pairs
import ./slow_reuse
import ./slow_scaling
import ./samples { LargeSample, Sample }
import ./schedule { Step }

fn shortest(given: Matrix, freedom: Freedom, scratch: Size) -> Schedule {
  found = optimize(given, Settings { scratch, freedom, tries: 3, seed: 0 })
  expect found.fault is none
  found.plan
}

// The rules would all hold of the direct method, so these say that the search achieves something.
test "each technique shortens a Cauchy code of 6 + 3 shards" {
  given = samples.cauchy(8, 6, 3)
  expect given.to_bits().direct_xors() == 518
  expect shortest(given, :off, 0).xors() <= 371
  expect shortest(given, :off, 1).xors() <= 245
  expect shortest(given, :off, 16).xors() <= 222
  expect shortest(given, :both, 16).xors() <= 180
}

test "few of a generous limit's buffers are used" {
  expect shortest(samples.cauchy(8, 10, 4), :off, 1000).scratch <= 10
}

test "a matrix that can't be improved is left as it is" {
  given = Matrix { field: Field.standard(8), columns: 3, rows: [[1, 1, 1], [0, 0, 0]] }
  found = optimize(given, Settings { scratch: 4, freedom: :both, tries: 3, seed: 0 })
  expect found.fault is none and found.scaling == Scaling.identity(given)
  expect found.plan == schedule.direct(given.to_bits())
}

test "a matrix with no columns has its outputs cleared" {
  given = Matrix { field: Field.standard(2), columns: 0, rows: [[]] }
  settings = Settings { scratch: 4, freedom: :off, tries: default_tries(given), seed: 0 }
  found = optimize(given, settings)
  expect found.fault is none
  expect found.plan.steps == [Step { target: 0, sources: [] }, Step { target: 1, sources: [] }]
}

test "the default is 255 tries for a small matrix, and 3 for a large one" {
  expect default_tries(samples.cauchy(8, 10, 4)) == 255
  expect default_tries(samples.cauchy(8, 128, 128)) == 3
}

// The whole search from the slow models, with a schedule made for every circuit.
fn slow_search(given: Matrix, settings: Settings) -> Solution {
  var found = List<Solution>()
  for index in 0..=settings.tries {
    var rng = random.stream(settings.seed, index)
    freedom = if index == 0 { Freedom.off } else { settings.freedom }
    factors = slow_scaling.sparse_scaling(given, freedom, edit rng)
    matrix = factors.apply(given)
    for limit in [100, 85, 0] {
      var circuit = slow_reuse.reuse_outputs(matrix.to_bits(), limit)
      if settings.scratch > 0 { circuit = slow_pairs.extract_pairs(circuit, edit rng) }
      plan = buffers.assign(slow_order.arrange(circuit, settings.scratch, edit rng))
      found.push(Solution { scaling: factors, matrix, plan })
    }
  }

  found.min_by(each => (each.plan.xors(), each.plan.scratch, each.plan.steps.size))
    else panic("there's always a try")
}

test "the solution is the slow search's" (sample: Sample, scratch: u8, freedom: Freedom) {
  settings = Settings { scratch: scratch % 6, freedom, tries: 2, seed: sample.seed }
  expect optimize(sample.matrix(), settings) == slow_search(sample.matrix(), settings)
}

test "the solution for a large matrix is the slow search's" (
  sample: LargeSample,
  scratch: u8,
  freedom: Freedom,
) {
  (given, settings) = (sample.matrix(), Settings { scratch, freedom, tries: 1, seed: sample.seed })
  expect optimize(given, settings) == slow_search(given, settings)
}

test "the solution for a real code is the slow search's" {
  given = each(samples.cauchy(8, 10, 4), samples.cauchy(16, 5, 3))
  settings = Settings { scratch: each(2, 100), freedom: :both, tries: 1, seed: 0 }
  expect optimize(given, settings) == slow_search(given, settings)
}

const small_settings = Settings { scratch: 2, freedom: :rows, tries: 1, seed: 0 }

type Slip = scaled_column | outside_field | other_factor | lost_step | more_scratch | wasted_xors

test "a search that slips gives the direct method, and says why" {
  given = samples.cauchy(4, 4, 3)
  var proposal = best_of_all(given, small_settings)
  expect decide(given, small_settings, proposal).fault is none

  slip = each(Slip.all)
  output = proposal.plan.inputs
  match slip {
    :scaled_column => proposal.scaling.columns[0] = 2
    :outside_field => proposal.scaling.rows[0] = 16
    :other_factor => proposal.scaling.rows[0] = proposal.scaling.rows[0] % 15 + 1
    :lost_step => _ = proposal.plan.steps.pop()
    :more_scratch => proposal.plan.scratch = 3
    :wasted_xors =>
      proposal.plan.steps.grow_by(50, Step { target: output, sources: [output, 0, 0] })
  }

  fault: Fault = match slip {
    :scaled_column | :outside_field => :bad_factors
    :other_factor | :lost_step => :wrong_parity
    :more_scratch => :too_much_scratch
    :wasted_xors => :too_many_xors
  }

  plan = schedule.direct(given.to_bits())
  expect decide(given, small_settings, proposal)
    == Solution { scaling: Scaling.identity(given), matrix: given, plan, fault }
}

fn expect_as_by_hand(given: Matrix, row: Size, settings: Settings) {
  division = scaler.dividing_by_row(given, row)
  var by_hand = slow_search(division.apply(given), Settings { ..settings, freedom: :rows })
  by_hand.scaling.columns = division.columns
  if by_hand.plan.xors() > given.to_bits().direct_xors() {
    expect optimize_with_plain_row(given, row, settings) fails TooCostly { .. }
  } else {
    expect optimize_with_plain_row(given, row, settings) == by_hand
  }
}

test "a plain row gives what dividing by hand and scaling the rows would" (
  sample: Sample,
  pick: Size,
  scratch: u8,
) {
  given = sample.matrix()
  row = pick % given.rows.size
  settings = Settings { scratch: scratch % 6, freedom: :both, tries: 2, seed: sample.seed }
  expect_as_by_hand(given, row, settings)
}

test "a plain row is refused only while it costs more than the direct method as given" {
  rows: List<List<u32>> = [[1, 2, 3], [1, 1, 0], [0, 1, 1], [1, 0, 1]]
  given = Matrix { field: Field.standard(2), columns: 3, rows }
  settings = Settings { scratch: 0, freedom: :both, tries: 255, seed: 0 }
  expect optimize_with_plain_row(given, 0, settings) fails TooCostly { xors: 13, direct_xors: 12 }
  expect optimize_with_plain_row(given, 0, Settings { ..settings, scratch: 16 }).plan.xors() == 11
  for row in 0..rows.size { expect_as_by_hand(given, row, settings) }

  tied = Matrix { ..given, rows: [[1, 1, 1]] }
  expect optimize_with_plain_row(tied, 0, settings).plan == schedule.direct(tied.to_bits())
}

test "a right schedule is a fault if its row isn't plain, and a wrong one if it is" {
  (given, settings) = (samples.cauchy(4, 4, 3), Settings { ..small_settings, freedom: :both })
  var proposal = best_of_all(given, small_settings)
  expect checked_with_plain_row(given, 0, settings, proposal) fails Fault.bad_factors

  proposal.scaling = scaler.dividing_by_row(given, 0)
  expect checked_with_plain_row(given, 0, settings, proposal) fails Fault.wrong_parity
}
