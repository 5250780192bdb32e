// Matrices for the tests of several modules.
import random
import ./bit_table { BitTable }
import ./field { Field, Width }
import ./matrix { BitMatrix, Matrix }

pub fn cauchy(width: Width, data_shards: Size, parity_shards: Size) -> Matrix {
  field = Field.standard(width)
  rows = List.filled_by(parity_shards, i => {
    List.filled_by(data_shards, j => field.inverse(u32(i ^ (parity_shards + j))))
  })

  Matrix { field, columns: data_shards, rows }
}

pub fn packed(bits: BitMatrix) -> BitTable {
  var table = BitTable.new(bits.rows.size, bits.columns)
  for row, columns in bits.rows {
    for column in columns { table.toggle(row, column) }
  }

  table
}

pub type Side = Int where 1 <= it <= 5

// Few distinct values make equal rows, rows of zeros and rows that are nearly the same.
pub type Entries = any_value | few_values | mostly_zero

// Describes a small matrix, so that a test can take one as a generated parameter.
pub data Sample {
  width: Int where 1 <= it <= 9,
  rows: Side,
  columns: Side,
  entries: Entries,
  seed: u32,
}

pub fn Sample.matrix(self) -> Matrix {
  field = Field.standard(@width)
  var rng = random.new(@seed)
  few = List.filled_by(2, _ => rng.below(field.order()))
  rows = List.filled_by(@rows, _ => List.filled_by(@columns, _ => u32(match @entries {
    :any_value => rng.below(field.order())
    :few_values => few[rng.below(2)]
    :mostly_zero => if rng.below(3) == 0 { rng.below(field.order()) } else { 0 }
  })))

  Matrix { field, columns: @columns, rows }
}
