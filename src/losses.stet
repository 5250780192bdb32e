// The harm that scaling must never do, which is to change the losses that a code can repair.
import ./encoding { parity }
import ./field {
  Field, associates, commutes, distributes, factors_swap, is_element, one_is_neutral, product,
  sum_is_element, zero_absorbs,
}
import ./matrix { Matrix }
import ./rules { fits, is_scaled }
import ./scaling { Scaling }

part proofs/losses

pub spec fn repairs_the_same(a: Matrix, b: Matrix) -> Bool {
  every lost: Loss { can_repair(a, lost) == can_repair(b, lost) }
}

// The numbers of the shards that are gone.
pub data Loss { data_shards: List<Int>, parity_shards: List<Int> }

// A loss can be repaired if only one set of data gives the shards that are left.
pub spec fn can_repair(matrix: Matrix, lost: Loss) -> Bool {
  every a: List<u32>, b: List<u32> {
    if is_data(matrix, a) and is_data(matrix, b) and look_alike(matrix, lost, a, b) { a == b }
  }
}

pub spec fn is_data(matrix: Matrix, shards: [u32]) -> Bool {
  shards.size == matrix.columns and every shard in shards { is_element(matrix.field, shard) }
}

pub spec fn look_alike(matrix: Matrix, lost: Loss, a: [u32], b: [u32]) -> Bool {
  (every j in 0..matrix.columns { lost.data_shards.has(j) or a.get(j) == b.get(j) })
    and every i in 0..matrix.rows.size {
      lost.parity_shards.has(i)
        or parity(matrix.field, matrix.rows[i], a) == parity(matrix.field, matrix.rows[i], b)
    }
}

pub spec fn are_inverses(field: Field, factors: [u32], others: [u32]) -> Bool {
  factors.size == others.size and every n in 0..factors.size {
    is_element(field, others[n]) and product(field, factors[n], others[n]) == 1
  }
}
