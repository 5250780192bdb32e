// Decides whether the search's proposal for --plain may be printed. It has to pass optimizer's
// checks, and make the row's shard a plain XOR. The direct method on the given matrix wouldn't do
// that, so there's nothing to fall back on, and this fails with the Fault instead.
import ./encoding
import ./matrix { Matrix }
import ./optimizer { Fault, Solution }
import ./rules
import ./search { Proposal, Settings }

// The shortest schedule that was found has more XORs than the direct method on the given matrix.
pub data TooCostly { xors: Int, direct_xors: Int }

pub fn optimize(given: Matrix, row: Size, settings: Settings) -> Solution {
  require row < given.rows.size, settings.freedom is :both
  claim if succeeds {
    rules.keeps_rules(result, given, settings.scratch, settings.freedom)
  }

  claim if succeeds { rules.has_plain_row(result, given, row) }
  claim if fails TooCostly(cost) {
    cost.xors > cost.direct_xors
      and cost.direct_xors == encoding.direct_cost(given.field, given.rows)
  }

  checked(given, row, settings, search.propose_with_plain_row(given, row, settings))
}

fn checked(given: Matrix, row: Size, settings: Settings, take proposal: Proposal) -> Solution {
  claim if succeeds {
    rules.keeps_rules(result, given, settings.scratch, settings.freedom)
  }

  claim if succeeds { rules.has_plain_row(result, given, row) }
  claim (fails TooCostly(_)) == not rules.costs_at_most_direct((old proposal).plan, given)

  // This is no fault of the search, as dividing the columns can make the other rows denser.
  (xors, direct_xors) = (proposal.plan.xors(), given.to_bits().direct_xors())
  if xors > direct_xors { fail TooCostly { xors, direct_xors } }

  found = optimizer.checked(given, settings, proposal)
  if not found.scaling.makes_plain(given, row) { fail Fault.bad_factors }
  proof rules.plain_factors_give_xor(found.plan, found.matrix, given, found.scaling, row)
  found
}
