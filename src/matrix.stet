// An erasure code's matrix, which has a row for each parity shard and a column for each data shard.
import ./field { Field }

pub data Matrix { field: Field, columns: Size, rows: List<List<u32>> }
  where columns > 0 and rows.size > 0 and rows.all(row => row.size == columns)

pub type BadMatrix =
  | empty
  | not_a_number(line: Int, column: Int)
  | outside_field(line: Int, column: Int, largest: Int)
  | uneven(line: Int, found: Size, expected: Size)

pub BadMatrix is Shown {
  fn text(self) -> LogLine {
    match self {
      :empty => "the matrix has no rows"
      :not_a_number(line, column) => "line {line}: entry {column} isn't a number such as 29 or 0x1d"
      :outside_field(line, column, largest) =>
        "line {line}: entry {column} is above {largest}, the field's largest element"
      :uneven(line, found, expected) =>
        "line {line}: this row's length is {found}, but the first row's is {expected}"
    }
  }
}

// Reads a decimal number, or a hexadecimal one that starts with 0x.
pub fn parse_number(word: Str) -> Int? {
  if word.lower_ascii().strip_prefix("0x") is some(digits) { return digits.parse_digits(16) }
  word.parse_digits(10)
}

// Reads a row from each line. Spaces or commas separate the entries, and # starts a comment.
pub fn parse(text: Str, field: Field) -> Matrix {
  var rows = List<List<u32>>()
  for index, line in text.trim_prefix("\u{feff}").lines() {
    row = parse_row(line.cut('#').0, index + 1, field)
    if row.is_empty() { continue }
    if rows.first() is some(first) and first.size != row.size {
      fail BadMatrix.uneven(index + 1, row.size, first.size)
    }

    rows.push(row)
  }

  if rows.is_empty() { fail BadMatrix.empty }
  Matrix { field, columns: rows[0].size, rows }
}

fn parse_row(text: Str, line: Int, field: Field) -> List<u32> {
  var row = List<u32>()
  for word in text.replace(",", " ").words() {
    number = parse_number(word) else fail BadMatrix.not_a_number(line, row.size + 1)
    if number >= field.order() {
      fail BadMatrix.outside_field(line, row.size + 1, field.order() - 1)
    }

    row.push(u32(number))
  }

  row
}

// A matrix over GF(2). Each row lists the columns in which it has a one, in ascending order.
pub data BitMatrix { columns: Size, rows: List<List<Size>> }

// Replaces each element e with a square of w by w bits, whose column c holds the bits of e * x^c.
// Multiplying that square by an element's bits is the same as multiplying the element by e.
pub fn Matrix.to_bits(self) -> BitMatrix {
  width = @field.width
  var rows = List.filled(@rows.size * width, List<Size>())
  for i, row in @rows {
    for j, element in row {
      var product = element
      for c in 0..width {
        for r in 0..width {
          if (product >> r) & 1 == 1 { rows[i * width + r].push(j * width + c) }
        }

        product = @field.times_x(product)
      }
    }

    for edit columns in rows.chunk(i, width) { columns.shrink_to_fit() }
  }

  BitMatrix { columns: @columns * width, rows }
}

// What the direct method costs. It works out each row by itself, and a copy isn't an XOR.
pub fn BitMatrix.direct_xors(self) -> Int { @rows.sum(row => max(row.size - 1, 0)) }
