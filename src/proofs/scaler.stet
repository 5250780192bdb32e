// The lemmas for keeping the scaled entries in one list, and multiplying a line of them at a time.
part of scaler

proof fn factor_moves_out(field: Field, entry: u32, by_row: u32, by_column: u32, factor: u32) {
  require is_element(field, entry),
    is_element(field, by_row),
    is_element(field, by_column),
    is_element(field, factor)
  claim product(field, product(field, entry, product(field, by_row, factor)), by_column)
    == product(field, product(field, product(field, entry, by_row), by_column), factor)
  claim product(field, product(field, entry, by_row), product(field, by_column, factor))
    == product(field, product(field, product(field, entry, by_row), by_column), factor)

  associates(field, entry, by_row, factor)
  factors_swap(field, product(field, entry, by_row), factor, by_column)
  associates(field, product(field, entry, by_row), by_column, factor)
}

proof fn flatten_by_rows(rows: [List<u32>], columns: Int) {
  require every row in rows { row.size == columns }
  claim rows.flat_map(row => row).size == rows.size * columns
  claim every i in 0..rows.size {
    every j in 0..columns {
      entry_at(rows.flat_map(row => row), columns, i, j) == rows[i][j]
    }
  }

  if rows.size > 0 { flatten_by_rows(rows[..rows.size - 1], columns) }
}
