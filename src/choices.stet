// Decides which survivors a repair might read. A choice is a set of surviving parity shards that,
// with the surviving data, determines every wanted shard, and has no member to spare.
import parallel
import ./basis { Basis, Recipe }
import ./matrix { Matrix }
import ./shards { Request }

const most_searched = 8

// With more surviving parity shards than this, there can be too many sets to try them all.
const most_compared = 12

// The recipes that are worth searching, by rank. There are none if the loss is beyond repair.
pub fn shortlist(code: Matrix, request: Request) -> List<Recipe> {
  (lost_data, survivors) = (request.lost_data(), request.surviving_parity(code))
  any_choice = Basis.new(code, lost_data, survivors).recipe(request.wanted) else return []
  if request.lost.size > 1 and survivors.size > most_compared { return [any_choice] }

  // A set that's larger than the lost data has a member to spare.
  ranks = parallel.map(subsets(survivors, lost_data.size), parity => {
    rank(try Basis.new(code, lost_data, parity).recipe(request.wanted), parity)
  })

  // The few that are kept are worked out again, so that all the others needn't stay in memory.
  leaders(ranks.filter_map(each => each)).map(leader => {
    Basis.new(code, lost_data, leader.parity).recipe(request.wanted) else panic("it was ranked")
  })
}

// Each set of up to `most` of these numbers, in the order that they're given in.
fn subsets(numbers: [Size], most: Size) -> List<List<Size>> {
  var sets: List<List<Size>> = [[]]
  if most == 0 { return sets }
  for at, last in numbers {
    for earlier in subsets(numbers[..at], most - 1) { sets.push(earlier + [last]) }
  }

  sets
}

// The fields are compared in this order.
data Rank { reads: Size, direct_xors: Int, parity: List<Size> }

Rank is Ordered

// Returns none if the recipe does without one of the parity shards that it was offered.
fn rank(recipe: Recipe, parity: [Size]) -> Rank? {
  if recipe.reads.count(shard => shard is :parity(_)) < parity.size { return none }
  Rank { reads: recipe.reads.size, direct_xors: recipe.matrix.to_bits().direct_xors(), parity }
}

fn leaders(take ranks: List<Rank>) -> List<Rank> {
  ranks.sort()
  ranks.first_items(most_searched).filter(each => each.reads == ranks[0].reads)
}
