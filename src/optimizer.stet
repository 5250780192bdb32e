// Searches for a short schedule, and only returns one that has been checked.
import parallel
import random { Rng }
import ./bit_table
import ./buffers
import ./check
import ./encoding
import ./losses
import ./matrix { Matrix }
import ./order { Arranged }
import ./pairs
import ./reuse { Percent }
import ./rules
import ./scaler { Scaler }
import ./scaling { Freedom, Scaling }
import ./schedule { Schedule }

pub type Tries = Int where 1 <= it <= 1_000_000_000

pub data Settings { scratch: Size, freedom: Freedom, tries: Tries, seed: u64 }

// The matrix is the scaled one, which is what the schedule computes. If the search had a fault,
// this is the direct method on the given matrix.
pub data Solution { scaling: Scaling, matrix: Matrix, plan: Schedule, fault: Fault? = none }

pub table Fault    | message: LogLine {
  bad_factors      | "its factors aren't allowed"
  too_much_scratch | "its schedule has too many scratch buffers"
  wrong_parity     | "its schedule doesn't compute the matrix"
  too_many_xors    | "its schedule is longer than the direct method"
}

// The shortest schedule that was found has more XORs than the direct method on the given matrix.
pub data TooCostly { xors: Int, direct_xors: Int }

// What the search found, before it's checked.
data Proposal { scaling: Scaling, plan: Schedule }

// No one of these is best for every matrix.
const reuse_limits: List<Percent> = [100, 85, 0]

// As many as take well under a second, unless the matrix is large.
pub fn default_tries(given: Matrix) -> Tries {
  bits = given.rows.size * given.columns * given.field.width * given.field.width
  ((1 << 20) / max(bits, 1)).clamp(3, 255)
}

pub spec fn keeps_rules(found: Solution, given: Matrix, scratch: Int, freedom: Freedom) -> Bool {
  rules.gives_parity(found.plan, found.matrix)
    and rules.costs_at_most_direct(found.plan, found.matrix)
    and rules.costs_at_most_direct(found.plan, given)
    and rules.keeps_to_buffers(found.plan, scratch)
    and rules.is_scaled(found.matrix, given, found.scaling)
    and rules.is_within(found.scaling, freedom)
    // The code is as safe as the given one, and with no scaling, stored parity stays valid.
    and losses.repairs_the_same(found.matrix, given)
    and (freedom is not :off or found.matrix == given)
}

pub spec fn has_plain_row(found: Solution, given: Matrix, row: Size) -> Bool {
  rules.gives_plain_xor(found.plan, given, row)
    and rules.are_plain_factors(found.scaling, given, row)
    and row < found.matrix.rows.size
    and rules.is_plain_row(found.matrix.rows[row], given.rows[row])
}

pub fn optimize(given: Matrix, settings: Settings) -> Solution {
  claim keeps_rules(result, given, settings.scratch, settings.freedom)

  // With nothing to read, all there is to do is to clear the outputs.
  if given.columns == 0 { return direct(given, none) }
  decide(given, settings, best_of_all(given, settings))
}

// Makes this row's shard a plain XOR. The direct method on the given matrix wouldn't, so there's
// nothing to fall back on, and this fails with the Fault instead.
pub fn optimize_with_plain_row(given: Matrix, row: Size, settings: Settings) -> Solution {
  require row < given.rows.size, settings.freedom is :both
  claim if succeeds {
    keeps_rules(result, given, settings.scratch, settings.freedom)
  }

  claim if succeeds { has_plain_row(result, given, row) }
  claim if fails TooCostly(cost) {
    cost.xors > cost.direct_xors
      and cost.direct_xors == encoding.direct_cost(given.field, given.rows)
  }

  division = scaler.dividing_by_row(given, row)

  // No factor makes a row of 0s and 1s any sparser, so the search leaves that row's at 1.
  var proposal = best_of_all(division.apply(given), Settings { ..settings, freedom: :rows })
  proposal.scaling.columns = division.columns
  checked_with_plain_row(given, row, settings, proposal)
}

fn checked_with_plain_row(
  given: Matrix,
  row: Size,
  settings: Settings,
  take proposal: Proposal,
) -> Solution {
  claim if succeeds {
    keeps_rules(result, given, settings.scratch, settings.freedom)
  }

  claim if succeeds { has_plain_row(result, given, row) }
  claim (fails TooCostly(_)) == not rules.costs_at_most_direct((old proposal).plan, given)

  // This is no fault of the search, as dividing the columns can make the other rows denser.
  (xors, direct_xors) = (proposal.plan.xors(), given.to_bits().direct_xors())
  if xors > direct_xors { fail TooCostly { xors, direct_xors } }

  found = checked(given, settings, proposal)
  if not found.scaling.makes_plain(given, row) { fail Fault.bad_factors }
  proof rules.plain_factors_give_xor(found.plan, found.matrix, given, found.scaling, row)
  found
}

// Whatever the search proposes, the answer keeps the rules.
fn decide(given: Matrix, settings: Settings, take proposal: Proposal) -> Solution {
  claim keeps_rules(result, given, settings.scratch, settings.freedom)
  claim result.fault is not none or result.plan == (old proposal).plan

  checked(given, settings, proposal) catch fault { direct(given, fault) }
}

fn checked(given: Matrix, settings: Settings, take proposal: Proposal) -> Solution {
  claim if succeeds {
    keeps_rules(result, given, settings.scratch, settings.freedom)
  }

  claim if succeeds { result.plan == (old proposal).plan }

  Proposal { scaling, plan } = take proposal
  if not scaling.is_allowed(given, settings.freedom) { fail Fault.bad_factors }
  undo = scaling.inverse(given.field) else fail Fault.bad_factors
  matrix = scaling.apply(given)
  bits = matrix.to_bits()
  if plan.scratch > settings.scratch { fail Fault.too_much_scratch }
  if not check.passes(plan, bits) { fail Fault.wrong_parity }
  if plan.xors() > min(bits.direct_xors(), given.to_bits().direct_xors()) {
    fail Fault.too_many_xors
  }

  proof rules.right_bits_give_parity(plan, bits, matrix)
  proof rules.ones_change_nothing(matrix, given, scaling)
  proof losses.scaling_keeps_repairs(matrix, given, scaling, undo)
  Solution { scaling, matrix, plan }
}

// The direct method on the given matrix, which is proved and so needs no check.
fn direct(given: Matrix, fault: Fault?) -> Solution {
  claim keeps_rules(result, given, 0, :off) and result.fault == fault

  (bits, scaling) = (given.to_bits(), Scaling.identity(given))
  plan = schedule.direct(bits)
  proof rules.right_bits_give_parity(plan, bits, given)
  proof rules.ones_scale_to_itself(given, scaling)
  Solution { scaling, matrix: given, plan, fault }
}

// Making a schedule takes as long as finding its circuit, so that's put off until it's needed.
data Candidate { scaling: Scaling, arranged: Arranged, xors: Int, plan: Schedule? = none }

// What decides between candidates that have the same number of XORs.
fn Candidate.tie_break(edit self) -> (Size, Size) {
  if @plan is none { @plan = buffers.assign(@arranged.circuit()) }
  plan = @plan else panic("it was just made")
  (plan.scratch, plan.steps.size)
}

// Each try has its own generator, and the earliest wins a tie, so the number of cores doesn't
// affect the result.
fn best_of_all(given: Matrix, settings: Settings) -> Proposal {
  nothing: Candidate? = none
  scaler = Scaler.new(given, settings.freedom)
  var found = parallel.fold(
    settings.tries + 1,
    64,
    nothing,
    (edit best, index) => try_once(given, scaler, settings, index, edit best),
    (edit best, take later) => {
      if take later is some(candidate) { keep_better(edit best, candidate) }
    },
  ) else panic("there's always a try")

  plan = take found.plan else buffers.assign(found.arranged.circuit())
  Proposal { scaling: found.scaling, plan }
}

// Try 0 is an extra one that leaves the matrix as it is, so a scaling has to beat that one try.
fn try_once(given: Matrix, scaler: Scaler, settings: Settings, index: Int, edit best: Candidate?) {
  var rng = random.stream(settings.seed, index)
  scaled = if index == 0 { scaler.unscaled() } else { scaler.sparse_scaling(edit rng) }
  bits = bit_table.expand(given.field, scaled.entries, given.columns)
  for limit in reuse_limits {
    reused = reuse.reuse_outputs(bits, limit)
    draft = if settings.scratch > 0 {
      pairs.extract_pairs(reused, edit rng)
    } else {
      pairs.without_pairs(reused)
    }

    arranged = order.arrange(draft, settings.scratch, edit rng)
    xors = arranged.xors()
    keep_better(edit best, Candidate { scaling: scaled.scaling, arranged, xors })
  }
}

fn keep_better(edit best: Candidate?, take other: Candidate) {
  if edit best is some(known) {
    if known.xors < other.xors { return }
    if known.xors == other.xors and known.tie_break() <= other.tie_break() { return }
  }

  other.arranged.shrink_to_fit()
  best = other
}
