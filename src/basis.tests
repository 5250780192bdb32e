import random
import ./field { Field }
import ./samples { Damage, Sample }

test "a data shard and a parity shard are rebuilt together" {
  code = matrix.parse("4 2 5\n1 1 1", Field.standard(3))
  expect Basis.new(code, [0], [0]).recipe([:data(0), :parity(1)]) == Recipe {
    rebuilds: [:data(0), :parity(1)],
    reads: [:data(1), :data(2), :parity(0)],
    matrix: matrix.parse("5 6 7\n4 7 7", code.field),
  }
}

test "a shard can be determined when others that are lost aren't" {
  code = matrix.parse("1 1 1 1\n1 1 0 0", Field.standard(1))
  basis = Basis.new(code, [0, 1, 2], [0, 1])
  expect basis.recipe([:data(2)])?.reads == [:data(3), :parity(0), :parity(1)]
  expect basis.recipe([:data(1), :data(2)]) is none
  expect basis.hidden_data(:data(1)) == [1, 1, 0, 0]
}

test "each lost shard is rebuilt, or has data that the survivors can't tell from zeros" (
  sample: Sample,
  damage: Damage,
) {
  code = sample.matrix()
  request = damage.request(code)
  basis = Basis.new(code, request.lost_data(), request.surviving_parity(code))
  var rng = random.new(sample.seed)
  values = List.filled_by(code.columns, _ => u32(rng.below(code.field.order())))
  for shard in request.lost {
    if basis.hidden_data(shard) is some(hidden) {
      expect basis.recipe([shard]) is none and sums.encode(code, shard, hidden) != 0
      for other in samples.all_shards(code) {
        expect request.lost.has(other) or sums.encode(code, other, hidden) == 0
      }
    } else {
      recipe = basis.recipe([shard]) else panic("it's determined")
      held = recipe.reads.map(other => sums.encode(code, other, values))
      expect weighted_sum(code.field, recipe.matrix.rows[0], held)
        == sums.encode(code, shard, values)
      expect not recipe.reads.any(other => request.lost.has(other))
    }
  }
}
