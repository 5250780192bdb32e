// Matrices for the tests of several modules.
import random { Rng }
import ./bit_table { BitTable }
import ./field { Field, Width }
import ./lists { Lists }
import ./matrix { BitMatrix, Matrix }
import ./shards { Request, Shard }

pub fn cauchy(width: Width, data_shards: Size, parity_shards: Size) -> Matrix {
  field = Field.standard(width)
  rows = List.filled_by(parity_shards, i => {
    List.filled_by(data_shards, j => field.inverse(u32(i ^ (parity_shards + j))))
  })

  Matrix { field, columns: data_shards, rows }
}

pub fn packed(bits: BitMatrix) -> BitTable {
  var table = BitTable.new(bits.rows.size, bits.columns)
  for row, columns in bits.rows {
    for column in columns { table.toggle(row, column) }
  }

  table
}

pub fn lists_of(nested: [List<Size>]) -> Lists {
  var lists = Lists.new()
  for items in nested {
    for item in items { lists.add(u32(item)) }
    lists.finish()
  }

  lists
}

pub type Side = Int where 1 <= it <= 5

// Few distinct values make equal rows, rows of zeros and rows that are nearly the same.
pub type Entries = any_value | few_values | mostly_zero

// Describes a small matrix, so that a test can take one as a generated parameter.
pub data Sample {
  width: Int where 1 <= it <= 9,
  is_standard: Bool,
  rows: Side,
  columns: Side,
  entries: Entries,
  seed: u32,
}

pub fn Sample.matrix(self) -> Matrix {
  var rng = random.new(@seed)
  field = any_field(@width, @is_standard, edit rng)
  filled(field, @rows, @columns, @entries, edit rng)
}

pub type Shape = wide | square | tall

// Describes a matrix over any field. A wide one's rows take more than a block of bits, and so do a
// tall one's columns.
pub data LargeSample { width: Width, is_standard: Bool, shape: Shape, entries: Entries, seed: u32 }

pub fn LargeSample.matrix(self) -> Matrix {
  var rng = random.new(@seed)
  (short, long) = (rng.between(1, 16).ceil_div(@width), rng.between(513, 600).ceil_div(@width))
  (rows, columns) = match @shape {
    :wide => (short, long)
    :square => (rng.between(40, 80).ceil_div(@width), rng.between(40, 80).ceil_div(@width))
    :tall => (long, short)
  }

  field = any_field(@width, @is_standard, edit rng)
  filled(field, rows, columns, @entries, edit rng)
}

// Unless it's the standard one, its polynomial is any irreducible one, primitive or not.
pub fn any_field(width: Width, is_standard: Bool, edit rng: Rng) -> Field {
  if is_standard { return Field.standard(width) }
  loop {
    polynomial = u64((1 << width) + rng.below(1 << width))
    return Field.with_polynomial(width, polynomial) catch _ { continue }
  }
}

fn filled(field: Field, rows: Size, columns: Size, entries: Entries, edit rng: Rng) -> Matrix {
  few = List.filled_by(2, _ => rng.below(field.order()))
  elements = List.filled_by(rows, _ => List.filled_by(columns, _ => u32(match entries {
    :any_value => rng.below(field.order())
    :few_values => few[rng.below(2)]
    :mostly_zero => if rng.below(3) == 0 { rng.below(field.order()) } else { 0 }
  })))

  Matrix { field, columns, rows: elements }
}

pub fn all_shards(code: Matrix) -> List<Shard> {
  List.filled_by(code.columns, number => Shard.data(number))
    + List.filled_by(code.rows.size, number => Shard.parity(number))
}

// Describes a loss of up to this many shards, for any code.
pub data Damage { lost: Side, wanted: Side, seed: u32 }

pub fn Damage.request(self, code: Matrix) -> Request {
  var rng = random.new(@seed), all = all_shards(code)
  rng.shuffle(edit all)
  lost = all.first_items(@lost)
  Request { lost: shards.in_order(lost), wanted: shards.in_order(lost.first_items(@wanted)) }
}
