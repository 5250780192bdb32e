// The choices, straight from their definition. It tries every factor for every parity shard, with
// no elimination, so it only suits tiny fields.
import ./basis { Recipe }
import ./matrix { Matrix }
import ./samples
import ./shards { Request, Shard }

pub fn shortlist(code: Matrix, request: Request) -> List<Recipe> {
  var sets: List<List<Size>> = [[]]
  for number in 0..code.rows.size {
    if not request.lost.has(:parity(number)) { sets += sets.map(set => set + [Size(number)]) }
  }

  var choices = List<Recipe>()
  for set in sets.sorted() {
    found = recipe(code, request, set) else continue
    if set.all(spare => recipe(code, request, set.filter(other => other != spare)) is none) {
      choices.push(found)
    }
  }

  choices
    .filter(choice => choices.all(other => choice.reads.size <= other.reads.size))
    .sorted_by(choice => choice.matrix.to_bits().direct_xors())
    .first_items(8)
}

fn recipe(code: Matrix, request: Request, parity: [Size]) -> Recipe? {
  var sums = List<List<u32>>()
  for shard in request.wanted { sums.push(try sum_for(code, request.lost, parity, shard)) }

  offered = samples.all_shards(code)[..code.columns] + parity.map(number => Shard.parity(number))
  var reads = List<Shard>(), rows = List.filled(sums.size, List<u32>())
  for column, shard in offered {
    if sums.all(sum => sum[column] == 0) { continue }
    reads.push(shard)
    for i, sum in sums { rows[i].push(sum[column]) }
  }

  matrix = Matrix { field: code.field, columns: reads.size, rows }
  Recipe { rebuilds: request.wanted, reads, matrix }
}

// A factor for each data shard and then for each of these parity shards, with zeros for lost data.
fn sum_for(code: Matrix, lost: [Shard], parity: [Size], shard: Shard) -> List<u32>? {
  field = code.field
  for digits in 0..field.order().pow(parity.size) {
    factors = List.filled_by(parity.size, n => u32((digits >> (n * field.width)) % field.order()))
    rest = List.filled_by(code.columns, j => {
      var entry = match shard {
        :data(number) => u32(Int(number == j))
        :parity(number) => code.rows[number][j]
      }

      for n, number in parity { entry ^= field.multiply(factors[n], code.rows[number][j]) }
      entry
    })

    if not lost.any(gone => gone is :data(j) and rest[j] != 0) { return rest + factors }
  }

  none
}
