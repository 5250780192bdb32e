// The text that the command prints.
import ./matrix { Matrix }

pub fn matrix_text(matrix: Matrix) -> Text {
  field = matrix.field
  var text = "Matrix over GF(2^{field.width}), polynomial 0x{field.polynomial.hex(1)}\n"
  digits = "{field.order() - 1}".size
  for row in matrix.rows {
    text.add("  {row.map(element => "{element}".pad_start(digits)).join(" ")}\n")
  }

  text
}
