// Finds a short schedule that rebuilds lost shards.
import ./basis { Basis, Recipe }
import ./choices
import ./matrix { Matrix }
import ./optimizer { Search, Solution, Tries }
import ./shards { Request, Shard }

// The schedule's inputs are the shards that the recipe reads, and its outputs those it rebuilds.
pub data Repair { recipe: Recipe, found: Solution }

// The wanted shards that the survivors don't determine.
pub data BeyondRepair { undetermined: List<Shard> } where undetermined.size > 0

// If `tries` is none, each choice gets the default for its matrix.
pub fn plan(code: Matrix, request: Request, scratch: Size, tries: Tries?, seed: u64) -> Repair {
  var best: Repair? = none
  for recipe in choices.shortlist(code, request) {
    count = tries else optimizer.default_tries(recipe.matrix)
    found = optimizer.optimize(recipe.matrix, Search { scratch, freedom: :off, tries: count, seed })

    // Another choice mustn't hide a fault in the search.
    if found.fault is not none { return Repair { recipe, found } }
    if best is some(known) and known.found.plan.xors() <= found.plan.xors() { continue }
    best = Repair { recipe, found }
  }

  best else fail BeyondRepair { undetermined: undetermined(code, request) }
}

fn undetermined(code: Matrix, request: Request) -> List<Shard> {
  survivors = Basis.new(code, request.lost_data(), request.surviving_parity(code))
  request.wanted.filter(shard => survivors.hidden_data(shard) is not none)
}
