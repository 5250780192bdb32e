// From the bits and the factors that the code checks to the rules as a user has them.
part of rules

pub proof fn right_bits_give_parity(plan: Schedule, bits: BitMatrix, matrix: Matrix) {
  require is_expansion(bits, matrix), is_right(plan, bits)
  claim gives_parity(plan, matrix)

  (field, width) = (matrix.field, matrix.field.width)
  prove every start: List<Bool>, shards: List<u32> {
    every i in 0..matrix.rows.size {
      every packet in 0..width {
        if start.size == plan.inputs + plan.outputs + plan.scratch
            and shards.size == matrix.columns
            and holds(start, field, shards) {
          bit_of(after(plan.steps, start), plan.inputs + i * width + packet)
            == has_bit32(parity(field, matrix.rows[i], shards), packet)
        }
      }
    }
  } by {
    encoding.sources_give_parity(field, matrix.rows[i], packet, start, shards)
    prove 0 <= i * width + packet < bits.rows.size
  }
}

// This and the next take 1 to be neutral in each entry.
pub proof fn ones_change_nothing(printed: Matrix, given: Matrix, scaling: Scaling) {
  require is_scaled(printed, given, scaling)
  claim if is_within(scaling, :off) { printed == given }

  if is_within(scaling, :off) {
    prove every i in 0..given.rows.size { printed.rows[i] == given.rows[i] } by {
      prove every j in 0..given.columns { printed.rows[i][j] == given.rows[i][j] } by {
        one_is_neutral(given.field, given.rows[i][j])
      }
    }
  }
}

pub proof fn ones_scale_to_itself(given: Matrix, scaling: Scaling) {
  require scaling.rows.size == given.rows.size, scaling.columns.size == given.columns
  require is_within(scaling, :off)
  claim is_scaled(given, given, scaling)

  field = given.field
  prove every i in 0..given.rows.size {
    every j in 0..given.columns { product(field, given.rows[i][j], 1) == given.rows[i][j] }
  } by {
    one_is_neutral(field, given.rows[i][j])
  }
}

pub proof fn plain_factors_give_xor(
  plan: Schedule,
  printed: Matrix,
  given: Matrix,
  scaling: Scaling,
  row: Size,
) {
  require gives_parity(plan, printed), is_scaled(printed, given, scaling)
  require are_plain_factors(scaling, given, row)
  claim is_plain_row(printed.rows[row], given.rows[row])
  claim gives_plain_xor(plan, given, row)

  field = given.field
  prove every j in 0..given.columns {
    printed.rows[row][j] == if given.rows[row][j] == 0 { 0 } else { 1 }
  } by {
    one_is_neutral(field, given.rows[row][j])
  }

  prove every start: List<Bool>, shards: List<u32> {
    if shards.size == given.columns and holds(start, field, shards) {
      parity(field, printed.rows[row], shards) == plain_xor(given.rows[row], shards)
    }
  } by {
    ones_add_up_plainly(field, printed.rows[row], given.rows[row], shards)
  }
}

proof fn ones_add_up_plainly(field: Field, printed: [u32], given: [u32], shards: [u32]) {
  require is_plain_row(printed, given), given.size <= shards.size
  require every shard in shards { is_element(field, shard) }
  claim parity(field, printed, shards) == plain_xor(given, shards)

  if given.size > 0 {
    j = given.size - 1
    ones_add_up_plainly(field, printed[..j], given[..j], shards)
    one_is_neutral(field, shards[j])
  }
}
