// Reads the code back from the saved output of an encoding run.
import ./field { Field, Width }
import ./matrix { Matrix }

pub table BadOutput | message: LogLine {
  of_a_repair       | "this is a repair's output, so give an encoding run's, or the code's matrix"
  cut_off           | "the saved output is cut off before its Schedule heading"
  no_scaling        | "the saved output has no Scaling section, so it isn't an encoding run's"
  two_matrices      | "the saved output has more than one matrix"
  bad_field         | "the saved output's Matrix heading doesn't give a field"
}

const matrix_heading = "Matrix over GF(2^"

// Returns none if the text doesn't begin as an output does.
pub fn parse(text: Str) -> Matrix? {
  lines = matrix.content_lines(text).map(line => "{line.trim()}")
  top = try lines.find_where(line => not line.is_empty())
  if lines[top] == "Repair" { fail BadOutput.of_a_repair }
  heading = try lines[top].strip_prefix(matrix_heading)

  steps = lines.find_where(line => line.starts_with("Schedule")) else fail BadOutput.cut_off
  end = lines[..steps].find_where(line => line.starts_with("Scaling"))
    else fail BadOutput.no_scaling
  if lines.count(line => line.contains(matrix_heading)) > 1 { fail BadOutput.two_matrices }
  field = parse_field(heading) else fail BadOutput.bad_field

  // The blank lines give a mistake in a row the line number that it has in the file.
  matrix.parse("\n".repeat(top + 1) + lines[top + 1..end].join("\n"), field)
}

// Reads the rest of the heading, such as "8), polynomial 0x11d".
fn parse_field(text: Str) -> Field? {
  (bits, rest) = text.cut_text("), polynomial ")
  width = try Width.of(try bits.parse_digits(10))
  polynomial = try matrix.parse_number(try rest)
  Field.with_polynomial(width, u64(polynomial)) catch _ { return none }
}
