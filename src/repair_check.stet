// Decides whether the elimination's answers may be used. The elimination isn't proved, but this is.
import ./basis { Recipe }
import ./encoding { parity }
import ./losses { is_data }
import ./matrix { Matrix }
import ./repair_rules { adds_up, all_held, have_same_survivors, held, is_determined, survives }
import ./shards { Request, Shard }
import ./sums { are_elements }

pub fn passes(recipe: Recipe, code: Matrix, request: Request) -> Bool {
  claim if result {
    recipe.matrix.field == code.field
      and recipe.rebuilds == request.wanted
      and (every shard in recipe.reads { survives(code, request.lost, shard) })
      and every i in 0..recipe.rebuilds.size {
        adds_up(code, recipe.reads, recipe.matrix.rows[i], recipe.rebuilds[i])
      }
  }

  if recipe.matrix.field != code.field or recipe.rebuilds != request.wanted { return false }
  if recipe.reads.any(shard => request.lost.has(shard) or not shard.is_in(code)) { return false }
  for i, shard in recipe.rebuilds {
    if not row_passes(code, recipe.reads, recipe.matrix.rows[i], shard) { return false }
  }

  true
}

fn row_passes(code: Matrix, reads: [Shard], row: [u32], shard: Shard) -> Bool {
  proved require row.size == reads.size and are_elements(code.field, row)
  claim if result { adds_up(code, reads, row, shard) }

  prove every values: List<u32> {
    if is_data(code, values) {
      parity(code.field, [1], all_held(code, [shard], values)) == held(code, shard, values)
    }
  }

  in_terms_of_data(code, reads, row) == in_terms_of_data(code, [shard], [1])
}

// The multiples of the data shards that have the same sum as these multiples of the listed shards.
fn in_terms_of_data(code: Matrix, listed: [Shard], factors: [u32]) -> List<u32> {
  proved require factors.size == listed.size and are_elements(code.field, factors)
  claim every values: List<u32> {
    if is_data(code, values) {
      parity(code.field, result, values)
        == parity(code.field, factors, all_held(code, listed, values))
    }
  }

  var sum = List.filled(code.columns, u32(0))
  prove every values: List<u32> { parity(code.field, sum, values) == 0 }

  for n, shard in listed {
    invariant every values: List<u32> {
      if is_data(code, values) {
        parity(code.field, sum, values)
          == parity(code.field, factors[..n], all_held(code, listed, values))
      }
    }

    sums.add_shard(edit sum, code, shard, factors[n])
  }

  sum
}

// Whether this data gives the same survivors as data of zeros does, but not the same shard.
pub fn shows_undetermined(values: [u32], code: Matrix, lost: [Shard], shard: Shard) -> Bool {
  claim if result { not is_determined(code, lost, shard) }

  if values.size != code.columns or values.any(value => value >= code.field.order()) {
    return false
  }

  for j, value in values {
    if value != 0 and not lost.has(:data(j)) { return false }
  }

  for i in 0..code.rows.size {
    invariant every done in 0..i {
      lost.has(:parity(done)) or held(code, :parity(done), values) == 0
    }

    if not lost.has(:parity(i)) and sums.encode(code, :parity(i), values) != 0 { return false }
  }

  spec zeros = values.map(_ => u32(0))
  proof repair_rules.zero_data_holds_zero(code, zeros)
  prove is_data(code, values)
    and is_data(code, zeros)
    and have_same_survivors(code, lost, values, zeros)
  sums.encode(code, shard, values) != 0
}
