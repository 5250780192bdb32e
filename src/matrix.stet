// An erasure code's matrix, which has a row for each parity shard and a column for each data shard.
import ./encoding { entry_sources, sources }
import ./field { Field, doubling_commutes, is_element, one_is_neutral, product }

// Only the matrix of a repair that reads nothing has no columns.
pub data Matrix { field: Field, columns: Size, rows: List<List<u32>> }
  where rows.size > 0
    and rows.all(row => row.size == columns)
    and rows.all(row => row.all(entry => u64(entry) >> field.width == 0))

pub type BadMatrix =
  | empty
  | blank_entry(line: Int, column: Int)
  | not_a_number(line: Int, column: Int)
  | leading_zero(line: Int, column: Int)
  | outside_field(line: Int, column: Int, largest: Int)
  | uneven(line: Int, found: Size, expected: Size)

pub BadMatrix is Shown {
  fn text(self) -> LogLine {
    match self {
      :empty => "the matrix has no rows"
      :blank_entry(line, column) =>
        "line {line}: entry {column} is empty, and a zero has to be written as 0"
      :not_a_number(line, column) => "line {line}: entry {column} isn't a number such as 29 or 0x1d"
      :leading_zero(line, column) =>
        "line {line}: entry {column} has a leading zero, and each hexadecimal entry needs 0x"
      :outside_field(line, column, largest) =>
        "line {line}: entry {column} is above {largest}, the field's largest element"
      :uneven(line, found, expected) =>
        "line {line}: this row's length is {found}, but the first row's is {expected}"
    }
  }
}

// Reads a decimal number, or a hexadecimal one that starts with 0x.
pub fn parse_number(word: Str) -> Int? {
  if word.lower_ascii().strip_prefix("0x") is some(digits) { return digits.parse_digits(16) }
  word.parse_digits(10)
}

// A line without its comment, and its number in the file.
pub data Line { number: Int, text: Text }

// A line ends in LF, CR LF or CR, and # starts a comment.
pub fn content_lines(text: Str) -> List<Line> {
  lines = text.replace("\r\n", "\n").replace("\r", "\n").lines()
  List.filled_by(lines.size, index => Line { number: index + 1, text: lines[index].cut('#').0 })
}

pub fn parse(text: Str, field: Field) -> Matrix { parse_lines(content_lines(text), field) }

// Reads a row from each line. Spaces, tabs or commas separate the entries.
pub fn parse_lines(lines: [Line], field: Field) -> Matrix {
  var rows = List<List<u32>>()
  for line in lines {
    row = parse_row(line.text, line.number, field)
    if row.is_empty() { continue }
    if rows.first() is some(first) and first.size != row.size {
      fail BadMatrix.uneven(line.number, row.size, first.size)
    }

    rows.push(row)
  }

  if rows.is_empty() { fail BadMatrix.empty }
  Matrix { field, columns: rows[0].size, rows }
}

fn parse_row(text: Str, line: Int, field: Field) -> List<u32> {
  var row = List<u32>()
  cells = if text.has(',') { text.split(',').list() } else { text.trim_end().split('\t').list() }
  for index, cell in cells {
    // A row may end in a comma or in tabs, but skipping any other blank would move later entries.
    if cell.is_blank() and index < cells.size - 1 { fail BadMatrix.blank_entry(line, row.size + 1) }
    for word in cell.words() { row.push(parse_entry(word, line, row.size + 1, field)) }
  }

  row
}

fn parse_entry(word: Str, line: Int, column: Int, field: Field) -> u32 {
  number = parse_number(word) else fail BadMatrix.not_a_number(line, column)
  if word.bytes is ['0', '0'..='9', ..] { fail BadMatrix.leading_zero(line, column) }
  if number >= field.order() {
    fail BadMatrix.outside_field(line, column, field.order() - 1)
  }

  u32(number)
}

// A matrix over GF(2). Each row lists the columns in which it has a one, in ascending order.
pub data BitMatrix { columns: Size, rows: List<List<Size>> }
  where rows.all(row => row.all(column => column < columns))

// Replaces each element e with a square of w by w bits, whose column c holds the bits of e * x^c.
// Multiplying that square by an element's bits is the same as multiplying the element by e.
pub fn Matrix.to_bits(self) -> BitMatrix {
  claim encoding.is_expansion(result, self)
  claim result.rows.sum(columns => max(columns.size - 1, 0)) == encoding.direct_cost(@field, @rows)

  width = @field.width
  var rows = List<List<Size>>()
  rows.reserve_exact(@rows.size * width)
  for i, row in @rows {
    invariant rows.size == i * width
    invariant every done in 0..i {
      every r in 0..width { rows[done * width + r] == sources(@field, @rows[done], r) }
    }

    invariant rows.sum(columns => max(columns.size - 1, 0))
      == encoding.direct_cost(@field, @rows[..i])

    rows.append(expand_row(@field, row))
  }

  BitMatrix { columns: @columns * width, rows }
}

fn expand_row(field: Field, row: [u32]) -> List<List<Size>> {
  proved require every entry in row { is_element(field, entry) }
  claim result.size == field.width
  claim every r in 0..field.width { result[r] == sources(field, row, r) }
  claim result.sum(columns => max(columns.size - 1, 0)) == encoding.row_cost(field, row)

  var rows = List.filled(field.width, List<Size>())
  for j, entry in row {
    invariant every r in 0..field.width { rows[r] == sources(field, row[..j], r) }

    add_square(edit rows, field, entry, j * field.width)
  }

  for edit columns in rows { columns.shrink_to_fit() }
  rows
}

// Adds an entry's ones to the end of each row, from this column on.
inline fn add_square(edit rows: [List<Size>], field: Field, entry: u32, first: Size) {
  require rows.size == field.width
  proved require is_element(field, entry)
  claim every r in 0..field.width {
    rows[r] == (old rows)[r] + entry_sources(field, entry, r, first, field.width)
  }

  var column = entry
  proof one_is_neutral(field, entry)
  for c in 0..field.width {
    invariant is_element(field, column)
    invariant if c < field.width { column == product(field, u32(1) << c, entry) }
    invariant every r in 0..field.width {
      rows[r] == (old rows)[r] + entry_sources(field, entry, r, first, c)
    }

    for r in 0..field.width {
      if (column >> r) & 1 == 1 { rows[r].push(first + c) }
    }

    proof doubling_commutes(field, u32(1) << c, entry)
    column = field.times_x(column)
  }
}

// What the direct method costs. It works out each row by itself, and a copy isn't an XOR.
pub fn BitMatrix.direct_xors(self) -> Int { @rows.sum(row => max(row.size - 1, 0)) }
