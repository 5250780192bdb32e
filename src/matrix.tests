import random { Rng }
import ./samples { Sample }

fn parse_bytes(text: Str) -> Matrix { parse(text, Field.standard(8)) }

expect parse_bytes("# a code\n1, 0x1D\r\n\n 255\t0 # last").rows == [[1, 29], [255, 0]]
expect parse_bytes("1 1 1\r1 2 3\r").rows == [[1, 1, 1], [1, 2, 3]]
expect parse_bytes("1 1 # P\r1 2 # Q").rows == [[1, 1], [1, 2]]
expect parse_bytes("# nothing\n") fails :empty
expect parse_bytes("1 2\n\n3") fails :uneven(3, 1, 2)
expect parse_bytes("1 256") fails :outside_field(1, 2, 255)
expect parse_bytes("1\n-1") fails :not_a_number(2, 1)
expect parse_bytes("0x") fails :not_a_number(1, 1)
expect parse_bytes("0 0x01 10 20").rows == [[0, 1, 10, 20]]
expect parse_bytes("1, 00") fails :leading_zero(1, 2)
expect parse_bytes("0400") fails :leading_zero(1, 1)
expect parse_bytes("1 2\n \t 3 4") fails :blank_entry(2, 1)
expect parse_bytes("1 2 \t \t 3 # a, b") fails :blank_entry(1, 3)
expect parse_bytes("1 \t 2\t\t\n\t\t\n\t#\t\t5\n3\t4\t\t# Q").rows == [[1, 2], [3, 4]]
expect parse_bytes("\t1,\t\t2\n\t3\t\t4,").rows == [[1, 2], [3, 4]]

fn one_of(choices: [Str], edit rng: Rng) -> Text { choices[rng.below(choices.size)] }

fn spelled(entry: u32, edit rng: Rng) -> Text {
  hex = entry.hex(1)
  one_of(["{entry}", "0x0{hex}", "0x{hex}", "0X{hex.upper_ascii()}"], edit rng)
}

// Ends each row in any of the ways that a file might, with comments and blank lines among them.
fn file_of(rows: [Text], edit rng: Rng) -> Text {
  var text = one_of(["", "\u{feff}"], edit rng)
  for row in rows {
    for line in [
      one_of(["", " \t", "# 1, 2"], edit rng),
      row + one_of(["", "#", " # 3"], edit rng),
    ] {
      text.add(line + one_of(["\n", "\r\n", "\r"], edit rng))
    }
  }

  if rng.chance(0.5) { text.trim_end() } else { text }
}

test "a matrix is read back as it was, however it's laid out" (sample: Sample, seed: u32) {
  matrix = sample.matrix()
  var rng = random.new(seed)
  rows = matrix.rows.map(row => {
    separator = one_of([" ", "\t", "  ", ",", ", ", " ,"], edit rng)
    row.map(entry => spelled(entry, edit rng)).join(separator) + one_of(["", ","], edit rng)
  })

  expect parse(file_of(rows, edit rng), matrix.field) == matrix
}

// Nothing shows that an unpadded 10 was meant in another base, so that has to be taken as decimal.
test "an entry with no 0x is read just if it's written as a decimal is printed" (entry: u8) {
  word = Int(entry).to_radix(each(2, 8, 10, 16), each(1..5))
  matrix = parse("1 {word}", Field.standard(32)) catch problem {
    expect word.to_int().map(number => "{number}") != word
    expect "{problem}".starts_with("line 1: entry 2 ") and "{problem}".contains("0x")
    return
  }

  expect "{matrix.rows[0][1]}" == word
}

// There are at least two columns, since a row of one blank cell is just a blank line.
test "a table with blank cells is refused, or each entry keeps its row and column" (seed: u32) {
  var rng = random.new(seed)
  (rows, columns) = (rng.between(1, 3), rng.between(2, 4))
  cells = List.filled_by(rows, _ => List.filled_by(columns, _ => {
    one_of(["", " ", "{rng.below(256)}", " {rng.below(256)} "], edit rng)
  }))

  separator = each(",", "\t")
  matrix = parse_bytes(file_of(cells.map(row => row.join(separator)), edit rng)) catch _ {
    expect cells.any(row => row.any(cell => cell.is_blank()))
    return
  }

  // A line of nothing but tabs is a blank line too.
  written = cells.filter(row => not row.join(separator).is_blank())
  expect matrix.rows.size == written.size
  for i, row in written {
    for j, cell in row {
      expect matrix.rows[i].get(j).map(entry => Int(entry)) == cell.trim().to_int()
    }
  }
}

test "a mistake is reported with the line that an editor shows" {
  end = each("\n", "\r\n", "\r")
  expect parse_bytes(["# a code", "1 2", "", "3 x"].join(end)) fails :not_a_number(4, 2)
}

test "an expansion worked by hand" {
  // In GF(8), 3 times 1, x and x^2 gives 011, 110 and 111.
  bits = parse("1 3\n0 0", Field.standard(3)).to_bits()
  expect bits == BitMatrix { columns: 6, rows: [[0, 3, 5], [1, 3, 4, 5], [2, 4, 5], [], [], []] }
  expect bits.direct_xors() == 7
}

test "the bits multiply data as the field does" (sample: Sample) {
  matrix = sample.matrix()
  (field, width) = (matrix.field, matrix.field.width)
  var rng = random.new(sample.seed)
  shards = List.filled_by(matrix.columns, _ => u32(rng.below(field.order())))
  bits = matrix.to_bits()
  for i, row in matrix.rows {
    var parity = u32(0)
    for j, element in row { parity ^= field.multiply(element, shards[j]) }
    for r in 0..width {
      ones = bits.rows[i * width + r].count(c => (shards[c / width] >> (c % width)) & 1 == 1)
      expect ones % 2 == (parity >> r) & 1
    }
  }

  expect bits.rows.all(row => row.is_sorted() and Set.of(row).size == row.size)
}
