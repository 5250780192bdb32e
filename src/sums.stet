// Sums of multiples of shards, as rows with an entry for each data shard.
import ./encoding { parity }
import ./field {
  Field, associates, commutes, distributes, is_element, product, sum_is_element, zero_absorbs,
}
import ./losses { is_data }
import ./matrix { Matrix }
import ./repair_rules { held }
import ./shards { Shard }

part proofs/sums

pub spec fn are_elements(field: Field, numbers: [u32]) -> Bool {
  every number in numbers { is_element(field, number) }
}

pub fn add_shard(edit sum: [u32], code: Matrix, shard: Shard, factor: u32) {
  require sum.size == code.columns
  claim if are_elements(code.field, old sum) and is_element(code.field, factor) {
    are_elements(code.field, sum)
  }

  claim every values: List<u32> {
    if are_elements(code.field, old sum)
        and is_element(code.field, factor)
        and is_data(code, values) {
      parity(code.field, sum, values)
        == parity(code.field, old sum, values)
          ^ product(code.field, held(code, shard, values), factor)
    }
  } by {
    match shard {
      :data(number) => entry_adds(code.field, old sum, sum, number, factor, values)
      :parity(number) => multiple_adds(code.field, old sum, sum, code.rows[number], factor, values)
    }
  }

  match shard {
    :data(number) => sum[number] ^= factor
    :parity(number) => add_multiple(edit sum, code.field, code.rows[number], factor)
  }
}

pub fn add_multiple(edit sum: [u32], field: Field, row: [u32], factor: u32) {
  require sum.size == row.size
  claim if are_elements(field, row) and is_element(field, factor) {
    every j in 0..row.size { sum[j] == (old sum)[j] ^ product(field, row[j], factor) }
  }

  if factor == 0 { return }
  for j, entry in row { sum[j] ^= field.multiply(entry, factor) }
}

// What a shard holds, if the data shards hold these values.
pub fn encode(code: Matrix, shard: Shard, values: [u32]) -> u32 {
  claim if is_data(code, values) { result == held(code, shard, values) }

  match shard {
    :data(number) => values[number]
    :parity(number) => weighted_sum(code.field, code.rows[number], values)
  }
}

pub fn weighted_sum(field: Field, row: [u32], values: [u32]) -> u32 {
  claim if are_elements(field, row) and are_elements(field, values) {
    result == parity(field, row, values)
  }

  var sum = u32(0)
  for j, entry in row { sum ^= field.multiply(values[j], entry) }
  sum
}
