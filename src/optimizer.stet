// Decides whether the search's proposal may be printed, and falls back on the direct method if it
// may not. The search isn't proved, but this is.
import ./check
import ./losses
import ./matrix { Matrix }
import ./rules
import ./scaling { Scaling }
import ./schedule { Schedule }
import ./search { Proposal, Settings }

// The matrix is the scaled one, which is what the schedule computes. If the search had a fault,
// this is the direct method on the given matrix.
pub data Solution { scaling: Scaling, matrix: Matrix, plan: Schedule, fault: Fault? = none }

pub table Fault    | message: LogLine {
  bad_factors      | "its factors aren't allowed"
  too_much_scratch | "its schedule has too many scratch buffers"
  wrong_parity     | "its schedule doesn't compute the matrix"
  too_many_xors    | "its schedule is longer than the direct method"
}

pub fn optimize(given: Matrix, settings: Settings) -> Solution {
  claim rules.keeps_rules(result, given, settings.scratch, settings.freedom)

  // With nothing to read, all there is to do is to clear the outputs.
  if given.columns == 0 { return direct(given, none) }
  decide(given, settings, search.propose(given, settings))
}

// Whatever the search proposes, the answer keeps the rules.
fn decide(given: Matrix, settings: Settings, take proposal: Proposal) -> Solution {
  claim rules.keeps_rules(result, given, settings.scratch, settings.freedom)
  claim result.fault is not none or result.plan == (old proposal).plan

  checked(given, settings, proposal) catch fault { direct(given, fault) }
}

pub fn checked(given: Matrix, settings: Settings, take proposal: Proposal) -> Solution {
  claim if succeeds {
    rules.keeps_rules(result, given, settings.scratch, settings.freedom)
  }

  claim if succeeds { result.plan == (old proposal).plan }

  Proposal { scaling, plan } = take proposal
  if not scaling.is_allowed(given, settings.freedom) { fail Fault.bad_factors }
  undo = scaling.inverse(given.field) else fail Fault.bad_factors
  matrix = scaling.apply(given)
  bits = matrix.to_bits()
  if plan.scratch > settings.scratch { fail Fault.too_much_scratch }
  if not check.passes(plan, bits) { fail Fault.wrong_parity }
  if plan.xors() > min(bits.direct_xors(), given.to_bits().direct_xors()) {
    fail Fault.too_many_xors
  }

  proof rules.right_bits_give_parity(plan, bits, matrix)
  proof rules.ones_change_nothing(matrix, given, scaling)
  proof losses.scaling_keeps_repairs(matrix, given, scaling, undo)
  Solution { scaling, matrix, plan }
}

// The direct method on the given matrix, which is proved and so needs no check.
fn direct(given: Matrix, fault: Fault?) -> Solution {
  claim rules.keeps_rules(result, given, 0, :off) and result.fault == fault

  (bits, scaling) = (given.to_bits(), Scaling.identity(given))
  plan = schedule.direct(bits)
  proof rules.right_bits_give_parity(plan, bits, given)
  proof rules.ones_scale_to_itself(given, scaling)
  Solution { scaling, matrix: given, plan, fault }
}
