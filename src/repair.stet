// Finds a short schedule that rebuilds lost shards.
import ./basis { Basis, Recipe }
import ./choices
import ./matrix { Matrix }
import ./optimizer { Solution }
import ./repair_check
import ./repair_rules
import ./rules
import ./search { Settings, Tries }
import ./shards { Request, Shard }

// The schedule's inputs are the shards that the recipe reads, and its outputs those it rebuilds.
pub data Repair { recipe: Recipe, found: Solution }

// The wanted shards that the survivors don't determine.
pub data BeyondRepair { undetermined: List<Shard> } where undetermined.size > 0

pub spec fn keeps_rules(repair: Repair, code: Matrix, request: Request, scratch: Int) -> Bool {
  (recipe, found) = (repair.recipe, repair.found)
  recipe.rebuilds == request.wanted
    and recipe.matrix.field == code.field
    and repair_rules.gives_back(found.plan, code, recipe.reads, request.wanted)
    and repair_rules.keeps_to_shards(found.plan, code, recipe.reads, request)
    and rules.keeps_rules(found, recipe.matrix, scratch, :off)
}

pub spec fn are_beyond_repair(named: [Shard], code: Matrix, request: Request) -> Bool {
  every shard in named {
    request.wanted.has(shard) and not repair_rules.is_determined(code, request.lost, shard)
  }
}

// If `tries` is none, each choice gets the default for its matrix.
pub fn plan(code: Matrix, request: Request, scratch: Size, tries: Tries?, seed: u64) -> Repair {
  claim if succeeds { keeps_rules(result, code, request, scratch) }
  claim if fails BeyondRepair(e) { are_beyond_repair(e.undetermined, code, request) }

  // Another choice doesn't hide a fault in the search.
  claim if succeeds and result.found.fault is none {
    every optimizer.optimize(_, _) returned solution { solution.fault is none }
  }

  var best: Repair? = none
  for recipe in choices.shortlist(code, request) {
    count = tries else search.default_tries(recipe.matrix)
    next =
      search_for(recipe, code, request, Settings { scratch, freedom: :off, tries: count, seed })
    if next.found.fault is not none { return next }
    if best is some(known) and known.found.plan.xors() <= next.found.plan.xors() { continue }
    best = next
  }

  best else fail BeyondRepair { undetermined: undetermined(code, request) }
}

fn search_for(recipe: Recipe, code: Matrix, request: Request, settings: Settings) -> Repair {
  proved require settings.freedom is :off
  claim keeps_rules(result, code, request, settings.scratch)

  if not repair_check.passes(recipe, code, request) {
    panic("a repair matrix doesn't fit the code")
  }

  found = optimizer.optimize(recipe.matrix, settings)
  proof repair_rules.right_rows_give_back(
    found.plan, code, recipe.reads, request.wanted, recipe.matrix,
  )
  Repair { recipe, found }
}

fn undetermined(code: Matrix, request: Request) -> List<Shard> {
  claim are_beyond_repair(result, code, request)

  survivors = Basis.new(code, request.lost_data(), request.surviving_parity(code))
  var named = List<Shard>()
  for shard in request.wanted {
    hidden = survivors.hidden_data(shard) else continue
    if not repair_check.shows_undetermined(hidden, code, request.lost, shard) {
      panic("a shard seems beyond repair, but the data that should show it doesn't")
    }

    named.push(shard)
  }

  named
}
