import ./field { Field }
import ./samples { LargeSample, Sample }
import ./scaling { Freedom }
import ./schedule { Step }
import ./slow_search

fn shortest(given: Matrix, freedom: Freedom, scratch: Size) -> Schedule {
  found = optimize(given, Settings { scratch, freedom, tries: 3, seed: 0 })
  expect found.fault is none
  found.plan
}

// The rules would all hold of the direct method, so these say that the search achieves something.
test "each technique shortens a Cauchy code of 6 + 3 shards" {
  given = samples.cauchy(8, 6, 3)
  expect given.to_bits().direct_xors() == 518
  expect shortest(given, :off, 0).xors() <= 371
  expect shortest(given, :off, 1).xors() <= 245
  expect shortest(given, :off, 16).xors() <= 222
  expect shortest(given, :both, 16).xors() <= 180
}

test "few of a generous limit's buffers are used" {
  expect shortest(samples.cauchy(8, 10, 4), :off, 1000).scratch <= 10
}

test "a matrix that can't be improved is left as it is" {
  given = Matrix { field: Field.standard(8), columns: 3, rows: [[1, 1, 1], [0, 0, 0]] }
  found = optimize(given, Settings { scratch: 4, freedom: :both, tries: 3, seed: 0 })
  expect found.fault is none and found.scaling == Scaling.identity(given)
  expect found.plan == schedule.direct(given.to_bits())
}

test "a matrix with no columns has its outputs cleared" {
  given = Matrix { field: Field.standard(2), columns: 0, rows: [[]] }
  settings = Settings { scratch: 4, freedom: :off, tries: search.default_tries(given), seed: 0 }
  found = optimize(given, settings)
  expect found.fault is none
  expect found.plan.steps == [Step { target: 0, sources: [] }, Step { target: 1, sources: [] }]
}

test "the solution is the slow search's" (sample: Sample, scratch: u8, freedom: Freedom) {
  settings = Settings { scratch: scratch % 6, freedom, tries: 2, seed: sample.seed }
  expect optimize(sample.matrix(), settings) == slow_search.solution(sample.matrix(), settings)
}

test "the solution for a large matrix is the slow search's" (
  sample: LargeSample,
  scratch: u8,
  freedom: Freedom,
) {
  (given, settings) = (sample.matrix(), Settings { scratch, freedom, tries: 1, seed: sample.seed })
  expect optimize(given, settings) == slow_search.solution(given, settings)
}

test "the solution for a real code is the slow search's" {
  given = each(samples.cauchy(8, 10, 4), samples.cauchy(16, 5, 3))
  settings = Settings { scratch: each(2, 100), freedom: :both, tries: 1, seed: 0 }
  expect optimize(given, settings) == slow_search.solution(given, settings)
}

const small_settings = Settings { scratch: 2, freedom: :rows, tries: 1, seed: 0 }

type Slip = scaled_column | outside_field | other_factor | lost_step | more_scratch | wasted_xors

test "a search that slips gives the direct method, and says why" {
  given = samples.cauchy(4, 4, 3)
  var proposal = search.propose(given, small_settings)
  expect decide(given, small_settings, proposal).fault is none

  slip = each(Slip.all)
  output = proposal.plan.inputs
  match slip {
    :scaled_column => proposal.scaling.columns[0] = 2
    :outside_field => proposal.scaling.rows[0] = 16
    :other_factor => proposal.scaling.rows[0] = proposal.scaling.rows[0] % 15 + 1
    :lost_step => _ = proposal.plan.steps.pop()
    :more_scratch => proposal.plan.scratch = 3
    :wasted_xors =>
      proposal.plan.steps.grow_by(50, Step { target: output, sources: [output, 0, 0] })
  }

  fault: Fault = match slip {
    :scaled_column | :outside_field => :bad_factors
    :other_factor | :lost_step => :wrong_parity
    :more_scratch => :too_much_scratch
    :wasted_xors => :too_many_xors
  }

  plan = schedule.direct(given.to_bits())
  expect decide(given, small_settings, proposal)
    == Solution { scaling: Scaling.identity(given), matrix: given, plan, fault }
}
