// The scaled code's parity for some data is the given code's parity for that data times the
// columns' factors, and then times the row's factor. Factors that have inverses lose nothing, so
// two sets of data look alike to one code just when their multiples do to the other.
part of losses

pub proof fn scaling_keeps_repairs(
  printed: Matrix,
  given: Matrix,
  scaling: Scaling,
  undo: Scaling,
) {
  require is_scaled(printed, given, scaling), fits(undo, given)
  require are_inverses(given.field, scaling.rows, undo.rows)
  require are_inverses(given.field, scaling.columns, undo.columns)
  claim repairs_the_same(printed, given)

  field = given.field
  prove every i in 0..given.rows.size {
    every j in 0..given.columns {
      given.rows[i][j]
        == product(field, product(field, printed.rows[i][j], undo.rows[i]), undo.columns[j])
    }
  } by {
    by_row = product(field, given.rows[i][j], scaling.rows[i])
    factors_swap(field, printed.rows[i][j], undo.rows[i], undo.columns[j])
    cancels(field, by_row, scaling.columns[j], undo.columns[j])
    cancels(field, given.rows[i][j], scaling.rows[i], undo.rows[i])
  }

  // The inverses scale the printed matrix back, so one lemma serves for both directions.
  inverses_swap(field, scaling.rows, undo.rows)
  inverses_swap(field, scaling.columns, undo.columns)
  prove is_scaled(given, printed, undo)
  prove every lost: Loss { can_repair(printed, lost) == can_repair(given, lost) } by {
    repair_carries_over(printed, given, scaling, undo, lost)
    repair_carries_over(given, printed, undo, scaling, lost)
  }
}

proof fn repair_carries_over(
  to: Matrix,
  from: Matrix,
  scaling: Scaling,
  undo: Scaling,
  lost: Loss,
) {
  require is_scaled(to, from, scaling)
  require are_inverses(from.field, scaling.rows, undo.rows)
  require are_inverses(from.field, scaling.columns, undo.columns)
  claim if can_repair(from, lost) { can_repair(to, lost) }

  field = from.field
  prove every a: List<u32>, b: List<u32> {
    if can_repair(from, lost) and is_data(to, a) and is_data(to, b) and look_alike(to, lost, a, b) {
      a == b
    }
  } by {
    (big_a, big_b) = (multiples(field, a, scaling.columns), multiples(field, b, scaling.columns))
    prove every i in 0..from.rows.size {
      lost.parity_shards.has(i)
        or parity(field, from.rows[i], big_a) == parity(field, from.rows[i], big_b)
    } by {
      scaled_parity(field, to.rows[i], from.rows[i], scaling.rows[i], scaling.columns, a)
      scaled_parity(field, to.rows[i], from.rows[i], scaling.rows[i], scaling.columns, b)
      cancels(field, parity(field, from.rows[i], big_a), scaling.rows[i], undo.rows[i])
      cancels(field, parity(field, from.rows[i], big_b), scaling.rows[i], undo.rows[i])
    }

    prove is_data(from, big_a) and is_data(from, big_b) and look_alike(from, lost, big_a, big_b)

    // The other code tells these multiples apart, and dividing gives the data back.
    prove big_a == big_b
    prove every j in 0..from.columns { a[j] == b[j] } by {
      cancels(field, a[j], scaling.columns[j], undo.columns[j])
      cancels(field, b[j], scaling.columns[j], undo.columns[j])
    }
  }
}

spec fn multiples(field: Field, shards: [u32], factors: [u32]) -> List<u32> {
  claim result.size == shards.size
  claim every j in 0..shards.size {
    result[j] == product(field, shards[j], factors.get(j) else 0)
  }

  last = shards.last() else return []
  j = shards.size - 1
  multiples(field, shards[..j], factors) + [product(field, last, factors.get(j) else 0)]
}

proof fn scaled_parity(
  field: Field,
  scaled: [u32],
  row: [u32],
  factor: u32,
  by_column: [u32],
  shards: [u32],
) {
  require scaled.size == row.size, row.size <= shards.size, shards.size == by_column.size
  require is_element(field, factor)
  require every j in 0..row.size {
    is_element(field, row[j])
      and is_element(field, by_column[j])
      and is_element(field, shards[j])
      and scaled[j] == product(field, product(field, row[j], factor), by_column[j])
  }

  decreases row.size
  claim is_element(field, parity(field, row, multiples(field, shards, by_column)))
  claim parity(field, scaled, shards)
    == product(field, parity(field, row, multiples(field, shards, by_column)), factor)

  zero_absorbs(field, factor)
  if row.size > 0 {
    (j, big) = (row.size - 1, multiples(field, shards, by_column))
    scaled_parity(field, scaled[..j], row[..j], factor, by_column, shards)
    distributes(field, parity(field, row[..j], big), product(field, big[j], row[j]), factor)
    sum_is_element(field, parity(field, row[..j], big), product(field, big[j], row[j]))
    by_row = product(field, row[j], factor)
    commutes(field, by_row, by_column[j])
    associates(field, shards[j], by_column[j], by_row)
    associates(field, big[j], row[j], factor)
  }
}

proof fn cancels(field: Field, a: u32, factor: u32, inverse: u32) {
  require is_element(field, a), is_element(field, factor), is_element(field, inverse)
  require product(field, factor, inverse) == 1
  claim product(field, product(field, a, factor), inverse) == a

  associates(field, a, factor, inverse)
  one_is_neutral(field, a)
}

proof fn inverses_swap(field: Field, factors: [u32], others: [u32]) {
  require are_inverses(field, factors, others),
    every factor in factors { is_element(field, factor) }
  claim are_inverses(field, others, factors)

  prove every n in 0..factors.size { product(field, others[n], factors[n]) == 1 } by {
    commutes(field, factors[n], others[n])
  }
}
