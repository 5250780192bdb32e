// Reads the code back from the saved output of an encoding run.
import ./check
import ./field { Field, Width }
import ./matrix { BadMatrix, Line, Matrix }
import ./rules
import ./schedule { Schedule, Step }
import ./shards

pub type Output { pub readonly matrix: Matrix, pub readonly plan: Schedule }
  // The steps compute exactly the matrix, and write to no data.
  claim rules.gives_parity(@plan, @matrix) and rules.keeps_to_buffers(@plan, @plan.scratch)

pub type BadOutput =
  | of_a_repair
  | cut_off
  | no_scaling
  | two_matrices
  | bad_field
  | bad_matrix(BadMatrix)
  | bad_step(line: Int)
  | wrong_steps

pub BadOutput is Shown {
  fn text(self) -> LogLine {
    match self {
      :of_a_repair => "this is a repair's output, so give an encoding run's, or the code's matrix"
      :cut_off => "the saved output is cut off before its Schedule heading, so it's damaged"
      :no_scaling => "the saved output has no Scaling section, so it isn't an encoding run's"
      :two_matrices => "the saved output has more than one matrix"
      :bad_field => "the saved output's Matrix heading doesn't give a field, so it's damaged"
      :bad_matrix(problem) => "the saved output is damaged: {problem}"
      :bad_step(line) =>
        "the saved output is damaged: line {line} isn't a step on its code's packets"
      :wrong_steps => "the saved output is damaged: its steps don't compute its matrix"
    }
  }
}

const matrix_heading = "Matrix over GF(2^"

// Returns none if the text doesn't begin as an output does.
pub fn parse(text: Str) -> Output? {
  lines = matrix.content_lines(text).map(line => Line { ..line, text: line.text.trim() })
  sections = try find_sections(lines)
  field = parse_field(sections.field) else fail BadOutput.bad_field
  code = matrix.parse_lines(sections.rows, field) catch e { fail BadOutput.bad_matrix(e) }
  checked(code, parse_schedule(sections.steps, code))
}

// An output has these sections, in this order, and each begins with a heading:
//   Matrix    Its heading gives the field, and its rows end at the Scaling heading.
//   Scaling   This ends at the Schedule heading, and isn't read.
//   Schedule  Its steps end at the Cost heading, past any blank lines.
//   Cost      This isn't read, and may be missing.
//   Speed     The same goes for this.
data Sections { field: Str, rows: [Line], steps: [Line] }

fn find_sections(lines: [Line]) -> Sections? {
  top = try lines.find_where(line => not line.text.is_empty())
  if lines[top].text == "Repair" { fail BadOutput.of_a_repair }
  field = try lines[top].text.strip_prefix(matrix_heading)

  (before_schedule, some(after_schedule)) =
    cut_at_heading(lines[top + 1..], "Schedule") else fail BadOutput.cut_off
  (rows, some(_)) = cut_at_heading(before_schedule, "Scaling") else fail BadOutput.no_scaling
  if lines.count(line => line.text.contains(matrix_heading)) > 1 { fail BadOutput.two_matrices }

  (before_speed, _) = cut_at_heading(after_schedule, "Speed")
  (before_cost, cost) = cut_at_heading(before_speed, "Cost")
  steps = if cost is none { through_last_step(before_cost) } else { before_cost }
  Sections { field, rows, steps }
}

// Returns the lines before the first such heading and those after it, or all the lines and none.
fn cut_at_heading(lines: [Line], heading: Str) -> ([Line], [Line]?) {
  at = lines.find_where(line => line.text.starts_with(heading)) else return (lines, none)
  (lines[..at], lines[at + 1..])
}

// If the Cost heading is missing or damaged, the steps end with the last paragraph that has an =.
fn through_last_step(lines: [Line]) -> [Line] {
  var end = lines.find_last_where(line => line.text.has('=')) else 0
  while end < lines.size and not lines[end].text.is_empty() { end += 1 }
  lines[..end]
}

fn checked(take code: Matrix, take plan: Schedule) -> Output {
  bits = code.to_bits()
  if not check.passes(plan, bits) { fail BadOutput.wrong_steps }
  proof rules.right_bits_give_parity(plan, bits, code)
  Output { matrix: code, plan }
}

// Reads the rest of the heading, such as "8), polynomial 0x11d".
fn parse_field(text: Str) -> Field? {
  (bits, rest) = text.cut_text("), polynomial ")
  width = try Width.of(try bits.parse_digits(10))
  polynomial = try matrix.parse_number(try rest)
  Field.with_polynomial(width, u64(polynomial)) catch _ { return none }
}

fn parse_schedule(lines: [Line], code: Matrix) -> Schedule {
  width = code.field.width
  var buffers = Map<Text, Size>(), steps = List<Step>()
  for number, name in shards.packet_names(shards.all(code), width) { buffers[name] = number }
  for line in lines {
    if line.text.is_empty() { continue }
    steps.push(parse_step(line.text, edit buffers) else fail BadOutput.bad_step(line.number))
  }

  (inputs, outputs) = (code.columns * width, code.rows.size * width)
  Schedule { inputs, outputs, scratch: buffers.size - inputs - outputs, steps }
}

// Reads "a = b ^ c", "a ^= b ^ c" or "a = 0".
fn parse_step(line: Str, edit buffers: Map<Text, Size>) -> Step? {
  (left, some(sum)) = line.cut('=') else return none
  target = try parse_buffer(left.trim_suffix("^").trim(), edit buffers)
  var sources = List<Size>()
  if left.ends_with("^") {
    sources.push(target)
  } else if sum.trim() == "0" {
    return Step { target, sources }
  }

  for name in sum.split('^') { sources.push(try parse_buffer(name.trim(), edit buffers)) }
  Step { target, sources }
}

// Scratch buffers are numbered as they appear, so a name such as t99999999999 takes no more memory.
fn parse_buffer(name: Str, edit buffers: Map<Text, Size>) -> Size? {
  if buffers.get(name) is some(buffer) { return buffer }
  number = try name.strip_prefix("t")?.parse_digits(10)
  if name != "t{number}" { return none }
  buffers.get_or_insert(name, buffers.size)
}
