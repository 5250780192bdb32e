// Proposes factors and a short schedule. Nothing relies on its answer until the checks in optimizer
// have passed it.
import parallel
import random
import ./bit_table
import ./buffers
import ./matrix { Matrix }
import ./order { Arranged }
import ./pairs
import ./reuse { Percent }
import ./scaler { Scaler }
import ./scaling { Freedom, Scaling }
import ./schedule { Schedule }

pub type Tries = Int where 1 <= it <= 1_000_000_000

pub data Settings { scratch: Size, freedom: Freedom, tries: Tries, seed: u64 }

// What the search found, before it's checked.
pub data Proposal { scaling: Scaling, plan: Schedule }

// No one of these is best for every matrix.
const reuse_limits: List<Percent> = [100, 85, 0]

// As many as take well under a second, unless the matrix is large.
pub fn default_tries(given: Matrix) -> Tries {
  bits = given.rows.size * given.columns * given.field.width * given.field.width
  ((1 << 20) / max(bits, 1)).clamp(3, 255)
}

// Each try has its own generator, and the earliest wins a tie, so the number of cores doesn't
// affect the result.
pub fn propose(given: Matrix, settings: Settings) -> Proposal {
  nothing: Candidate? = none
  scaler = Scaler.new(given, settings.freedom)
  var found = parallel.fold(
    settings.tries + 1,
    64,
    nothing,
    (edit best, index) => try_once(given, scaler, settings, index, edit best),
    (edit best, take later) => {
      if take later is some(candidate) { keep_better(edit best, candidate) }
    },
  ) else panic("there's always a try")

  plan = take found.plan else buffers.assign(found.arranged.circuit())
  Proposal { scaling: found.scaling, plan }
}

// For --plain, this divides the columns by the row's entries, and only searches the rows' factors.
pub fn propose_with_plain_row(given: Matrix, row: Size, settings: Settings) -> Proposal {
  division = scaler.dividing_by_row(given, row)

  // No factor makes a row of 0s and 1s any sparser, so the search leaves that row's at 1.
  var proposal = propose(division.apply(given), Settings { ..settings, freedom: :rows })
  proposal.scaling.columns = division.columns
  proposal
}

// Making a schedule takes as long as finding its circuit, so that's put off until it's needed.
data Candidate { scaling: Scaling, arranged: Arranged, xors: Int, plan: Schedule? = none }

// What decides between candidates that have the same number of XORs.
fn Candidate.tie_break(edit self) -> (Size, Size) {
  if @plan is none { @plan = buffers.assign(@arranged.circuit()) }
  plan = @plan else panic("it was just made")
  (plan.scratch, plan.steps.size)
}

// Try 0 is an extra one that leaves the matrix as it is, so a scaling has to beat that one try.
fn try_once(given: Matrix, scaler: Scaler, settings: Settings, index: Int, edit best: Candidate?) {
  var rng = random.stream(settings.seed, index)
  scaled = if index == 0 { scaler.unscaled() } else { scaler.sparse_scaling(edit rng) }
  bits = bit_table.expand(given.field, scaled.entries, given.columns)
  for limit in reuse_limits {
    reused = reuse.reuse_outputs(bits, limit)
    draft = if settings.scratch > 0 {
      pairs.extract_pairs(reused, edit rng)
    } else {
      pairs.without_pairs(reused)
    }

    arranged = order.arrange(draft, settings.scratch, edit rng)
    xors = arranged.xors()
    keep_better(edit best, Candidate { scaling: scaled.scaling, arranged, xors })
  }
}

fn keep_better(edit best: Candidate?, take other: Candidate) {
  if edit best is some(known) {
    if known.xors < other.xors { return }
    if known.xors == other.xors and known.tie_break() <= other.tie_break() { return }
  }

  other.arranged.shrink_to_fit()
  best = other
}
