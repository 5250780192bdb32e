// From the rows that the code checks to the rules as a user has them.
part of repair_rules

pub proof fn right_rows_give_back(
  plan: Schedule,
  code: Matrix,
  reads: [Shard],
  wanted: [Shard],
  matrix: Matrix,
) {
  require matrix.field == code.field, matrix.columns == reads.size, matrix.rows.size == wanted.size
  require every i in 0..wanted.size { adds_up(code, reads, matrix.rows[i], wanted[i]) }
  require rules.gives_parity(plan, matrix)
  claim gives_back(plan, code, reads, wanted)

  field = code.field
  prove every start: List<Bool>, values: List<u32> {
    every i in 0..wanted.size {
      if start.size == plan.inputs + plan.outputs + plan.scratch
          and is_data(code, values)
          and encoding.holds(start, field, all_held(code, reads, values)) {
        holds_at(
          after(plan.steps, start),
          plan.inputs + i * field.width,
          field,
          held(code, wanted[i], values),
        )
      }
    }
  } by {
    held_is_element(code, wanted[i], values)
  }
}

pub proof fn held_is_element(code: Matrix, shard: Shard, values: [u32]) {
  require is_data(code, values)
  claim is_element(code.field, held(code, shard, values))

  if shard is :parity(i) and i < code.rows.size {
    parity_is_element(code.field, code.rows[i], values)
  }
}

proof fn parity_is_element(field: Field, row: [u32], values: [u32]) {
  require every value in values { is_element(field, value) }
  claim is_element(field, parity(field, row, values))

  if row.size > 0 {
    j = row.size - 1
    parity_is_element(field, row[..j], values)
    sum_is_element(
      field,
      parity(field, row[..j], values),
      product(field, values.get(j) else 0, row[j]),
    )
  }
}

pub proof fn zero_data_holds_zero(code: Matrix, values: [u32]) {
  require every value in values { value == 0 }
  claim every shard: Shard { held(code, shard, values) == 0 }

  prove every i in 0..code.rows.size { parity(code.field, code.rows[i], values) == 0 } by {
    zero_data_gives_zero(code.field, code.rows[i], values)
  }
}

proof fn zero_data_gives_zero(field: Field, row: [u32], values: [u32]) {
  require every value in values { value == 0 }
  claim parity(field, row, values) == 0

  if row.last() is some(entry) {
    zero_data_gives_zero(field, row[..row.size - 1], values)
    zero_absorbs(field, entry)
  }
}
