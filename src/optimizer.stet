// Searches for a short schedule, and only returns one that has been checked.
import random
import ./buffers
import ./check
import ./matrix { Matrix }
import ./order
import ./pairs
import ./reuse
import ./schedule { Schedule }

pub fn optimize(given: Matrix, scratch: Size) -> Schedule {
  claim check.is_right(result, given.to_bits())
  claim result.xors() <= given.to_bits().direct_xors()
  claim result.scratch <= scratch

  bits = given.to_bits()
  var rng = random.new(0)
  paired = pairs.extract_pairs(reuse.reuse_outputs(bits, 100), edit rng)
  plan = buffers.assign(order.arrange(paired, scratch, edit rng))
  if not check.passes(plan, bits) { panic("the schedule doesn't compute the matrix") }
  if plan.xors() > bits.direct_xors() { panic("the schedule is longer than the direct method") }
  if plan.scratch > scratch { panic("the schedule has too many scratch buffers") }
  plan
}
