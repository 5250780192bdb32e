// Searches for a short schedule, and only returns one that has been checked.
import parallel
import random { Rng }
import ./bit_table
import ./buffers
import ./check
import ./matrix { Matrix }
import ./order
import ./pairs
import ./reuse { Percent }
import ./scaling { Freedom, Scaler, Scaling }
import ./schedule { Schedule }

pub type Tries = Int where 1 <= it <= 1_000_000_000

pub data Search { scratch: Size, freedom: Freedom, tries: Tries, seed: u64 }

// The matrix is the scaled one, which is what the schedule computes.
pub data Solution { scaling: Scaling, matrix: Matrix, plan: Schedule }

// No one of these is best for every matrix.
const reuse_limits: List<Percent> = [100, 85, 0]

// As many as take well under a second, unless the matrix is large.
pub fn default_tries(given: Matrix) -> Tries {
  bits = given.rows.size * given.columns * given.field.width * given.field.width
  ((1 << 20) / bits).clamp(3, 255)
}

pub fn optimize(given: Matrix, search: Search) -> Solution {
  claim check.is_right(result.plan, result.matrix.to_bits())
  claim result.plan.xors() <= result.matrix.to_bits().direct_xors()
  claim result.plan.xors() <= given.to_bits().direct_xors()
  claim result.plan.scratch <= search.scratch

  best = best_of_all(given, search)
  (plan, bits) = (best.plan, best.matrix.to_bits())
  if not check.passes(plan, bits) { panic("the schedule doesn't compute the matrix") }
  if plan.scratch > search.scratch { panic("the schedule has too many scratch buffers") }
  if plan.xors() > min(bits.direct_xors(), given.to_bits().direct_xors()) {
    panic("the schedule is longer than the direct method")
  }

  best
}

// Each try has its own generator, and the earliest wins a tie, so the number of cores doesn't
// affect the result.
fn best_of_all(given: Matrix, search: Search) -> Solution {
  nothing: Solution? = none
  scaler = Scaler.new(given, search.freedom)
  found = parallel.fold(
    search.tries + 1,
    64,
    nothing,
    (edit best, index) => try_once(given, scaler, search, index, edit best),
    (edit best, take later) => {
      if take later is some(solution) { keep_better(edit best, solution) }
    },
  )

  found else panic("there's always a try")
}

// Try 0 is an extra one that leaves the matrix as it is, so that scaling can't make things worse.
fn try_once(given: Matrix, scaler: Scaler, search: Search, index: Int, edit best: Solution?) {
  var rng = random.stream(search.seed, index)
  scaled = if index == 0 { scaler.unscaled() } else { scaler.sparse_scaling(edit rng) }
  (factors, matrix) = (scaled.scaling, scaled.scaling.apply(given))
  bits = bit_table.expand(given.field, scaled.entries, given.columns)
  for limit in reuse_limits {
    reused = reuse.reuse_outputs(bits, limit)
    draft = if search.scratch > 0 {
      pairs.extract_pairs(reused, edit rng)
    } else {
      pairs.without_pairs(reused)
    }

    circuit = draft.circuit()
    plan = buffers.assign(order.arrange(circuit, search.scratch, edit rng))
    keep_better(edit best, Solution { scaling: factors, matrix, plan })
  }
}

fn keep_better(edit best: Solution?, take other: Solution) {
  if best is some(known) and cost(known.plan) <= cost(other.plan) { return }
  best = other
}

fn cost(plan: Schedule) -> (Int, Size, Size) { (plan.xors(), plan.scratch, plan.steps.size) }
