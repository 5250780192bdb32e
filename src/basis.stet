// Gaussian elimination. Every shard is a sum of multiples of the data shards, which are the first
// basis. Exchanging lost ones for surviving parity gives each shard in terms of what can be read.
import ./matrix { Matrix }
import ./shards { Shard }
import ./sums { add_multiple, add_shard, weighted_sum }

// The matrix has a row for each shard that's rebuilt, and a column for each that's read.
pub data Recipe { rebuilds: List<Shard>, reads: List<Shard>, matrix: Matrix }
  where matrix.rows.size == rebuilds.size and matrix.columns == reads.size

pub type Basis {
  code: read Matrix,
  members: List<Shard>,  // One for each column.
  unknown: List<Size>,   // The columns whose member is still a lost data shard.
  exchanges: List<Exchange> = [],
}

// The row gives the data shard that left this column, in terms of the members just after it left.
data Exchange { column: Size, row: List<u32> }

// Takes each of these parity shards in turn, unless it tells nothing new about the lost data.
pub fn Basis.new(code: Matrix, lost_data: [Size], parity: [Size]) -> Basis {
  members = List.filled_by(code.columns, number => Shard.data(number))
  var basis = Basis { code, members, unknown: lost_data }
  for number in parity {
    if basis.unknown.is_empty() { break }
    basis.offer(:parity(number))
  }

  basis
}

fn Basis.offer(edit self, shard: Shard) {
  var row = @express(shard)
  at = @unknown.find_where(column => row[column] != 0) else return
  column = @unknown.remove(at)

  // If p = a * d + rest, then d = (p + rest) / a, since subtracting is adding.
  inverse = @code.field.inverse(replace(edit row[column], 1))
  for edit entry in row { entry = @code.field.multiply(entry, inverse) }
  @members[column] = shard
  @exchanges.push(Exchange { column, row })
}

// The multiples of the members that add up to this shard.
fn Basis.express(self, shard: Shard) -> List<u32> {
  var row = List.filled(@code.columns, u32(0))
  add_shard(edit row, @code, shard, 1)
  for exchange in @exchanges {
    factor = replace(edit row[exchange.column], 0)
    add_multiple(edit row, @code.field, exchange.row, factor)
  }

  row
}

// Returns none if a wanted shard depends on data that's still unknown.
pub fn Basis.recipe(self, wanted: [Shard]) -> Recipe? {
  var full_rows = List<List<u32>>()
  for shard in wanted {
    row = @express(shard)
    if @unknown.any(column => row[column] != 0) { return none }
    full_rows.push(row)
  }

  used = List
    .filled_by(@code.columns, column => column)
    .filter(column => full_rows.any(row => row[column] != 0))
    .sorted_by(column => @members[column].place())
  rows = full_rows.map(row => used.map(column => row[column]))
  Recipe {
    rebuilds: wanted,
    reads: used.map(column => @members[column]),
    matrix: Matrix { field: @code.field, columns: used.size, rows },
  }
}

// If the shard isn't determined, returns data that shows it: the shard isn't zero for that data,
// though all the surviving data is, and so is each parity shard that was offered.
pub fn Basis.hidden_data(self, shard: Shard) -> List<u32>? {
  row = @express(shard)
  free = try @unknown.first_where(column => row[column] != 0)

  // These start as the members' values, and undoing the exchanges makes them the data's.
  var values = List.filled(@code.columns, u32(0))
  values[free] = 1
  for exchange in reverse @exchanges {
    values[exchange.column] = weighted_sum(@code.field, exchange.row, values)
  }

  values
}
