import random { Rng }
import ./optimizer
import ./repair
import ./report
import ./samples { Sample }
import ./search { Settings }
import ./shards

const one_try = Settings { scratch: 1, freedom: :both, tries: 1, seed: 0 }

fn small_output() -> Text {
  given = samples.cauchy(8, 2, 2)
  report.solution_text(given, optimizer.optimize(given, one_try), 1)
}

test "the printed matrix, its field and the steps are read back" (sample: Sample, layout: u8) {
  found = optimizer.optimize(sample.matrix(), one_try)
  output =
    ["", "\u{feff}", "# rack 7\n\n"][layout % 3] + report.solution_text(sample.matrix(), found, 1)
  expect parse(output.replace("\n", ["\n", "\r\n", "\r"][layout / 3 % 3]))
    == Output { matrix: found.matrix, plan: found.plan }
}

test "an output is refused just if it's cut off before the end of its steps" {
  output = small_output()
  heading_end = output.cut_text("Schedule").0.size + "Schedule".size
  steps_end = output.cut_text("\n\nCost").0.size
  for size in 0..output.size {
    if size < matrix_heading.size {
      expect parse(output[..size]) is none
      expect matrix.parse(output[..size], Field.standard(8)) fails _
    } else if size < heading_end {
      expect parse(output[..size]) fails BadOutput.cut_off
    } else if size < steps_end {
      expect parse(output[..size]) fails :bad_step(_) | :wrong_steps
    } else {
      expect parse(output[..size]) == parse(output)
    }
  }
}

test "a repair's output is refused, even without its first section" {
  code = samples.cauchy(4, 2, 2)
  request = shards.parse_request(code, ["p1"], [])
  output = report.repair_text(repair.plan(code, request, 1, 1, 0), 1)
  expect parse(output) fails BadOutput.of_a_repair
  expect parse(output.lines()[3..].join("\n")) fails BadOutput.no_scaling
}

expect parse(small_output().repeat(2)) fails BadOutput.two_matrices

test "a damaged heading is refused" {
  (was, now) =
    each(("2^8", "2^0"), ("2^8", "2^33"), ("2^8", "2^9"), ("0x11d", "0x100"), ("0x11d", ""))
  expect parse(small_output().replace(was, now)) fails BadOutput.bad_field
}

test "a damaged row is reported with its line in the file" {
  expect parse(
    "\nMatrix over GF(2^2), polynomial 0x7\n  1 1\n  1 4\n\nScaling\n\nSchedule"
  ) fails :bad_matrix(:outside_field(4, 2, 3))
}

type Slip = drop_line | repeat_line | swap_lines | change_digit | cut_off

fn with_slip(output: Str, slip: Slip, edit rng: Rng) -> Text {
  var lines = output.lines()
  line = rng.below(lines.size)
  match slip {
    :drop_line => _ = lines.remove(line)
    :repeat_line => lines.insert(line, lines[line])
    :swap_lines => lines.swap(line, rng.below(lines.size))
    :change_digit => {
      digits = List.filled_by(output.size, at => at).filter(at => output[at].is_digit())
      at = digits[rng.below(digits.size)]
      return "{output[..at]}{rng.below(10)}{output[at + 1..]}"
    }
    :cut_off => return output[..rng.below(output.size)]
  }

  lines.join("\n")
}

// This compares bits, since a matrix of 0s and 1s gives the same parity with any polynomial.
test "no slip turns a saved output into another code's" (sample: Sample) {
  found = optimizer.optimize(sample.matrix(), one_try)
  output = report.solution_text(sample.matrix(), found, 1)
  var rng = random.new(sample.seed)
  for slip in Slip.all {
    for _ in 0..5 {
      opened = parse(with_slip(output, slip, edit rng)) catch _ { continue }
      if opened is some(saved) { expect saved.matrix.to_bits() == found.matrix.to_bits() }
    }
  }
}

// The steps start on line 7, and p0.0 has to end as d0.0 ^ d1.0.
fn parse_with(steps: Str) -> Output? {
  parse("Matrix over GF(2^1), polynomial 0x3\n  1 1\n\nScaling\n  rows ?\nSchedule\n{steps}")
}

test "right steps open, whatever their layout and whatever follows them" {
  steps = each(
    "p0.0 = d0.0 ^ d1.0",
    "\n\tp0.0=d1.0  # first\n\n# second\np0.0^=d0.0",
    "p0.0 = 0\np0.0 ^= d0.0 ^ d1.0",
    "t99999999999 = d0.0\np0.0 = t99999999999 ^ d1.0",
  )
  rest = each("", "\nCost\np0.0 = 0", "\nSpeed\n  a = b", "\n\n  XORs 1", "\n\nost\n\nSpeed")
  expect parse_with(steps + rest)?.matrix.rows == [[1, 1]]
}

test "a step that's unreadable or names a missing packet is reported with its line" {
  step = each(
    "junk",
    "t0",
    "t0 =",
    "= d0.0",
    "t0 == d0.0",
    "t0 ^^= d0.0",
    "t0 = d0.0 ^",
    "t0 = d0.0 d1.0",
    "t0 ^= 0",
    "t0 = 0 ^ d0.0",
    "t = 0",
    "t00 = 0",
    "t-1 = 0",
    "t0 = d0",
    "t0 = d00.0",
    "t0 = D0.0",
    "t0 = d2.0",
    "t0 = d0.1",
    "p1.0 = 0",
    "p0.1 = 0",
  )
  expect parse_with("p0.0 = d0.0 ^ d1.0\n{step}{each("", "\n\nCost")}") fails :bad_step(8)
  expect parse_with("p0.0 = d0.0 ^ d1.0\n\n{step}\n\nCost") fails :bad_step(9)
}

test "steps that can be read are still refused if they're wrong" {
  steps = each(
    "",
    "p0.0 ^= d0.0 ^ d1.0",  // This and the next take a buffer to start as zeros.
    "p0.0 = d0.0 ^ d1.0 ^ t0",
    "d0.0 ^= d1.0\np0.0 = d0.0",
    "p0.0 = d0.0 ^ d1.0\nd0.0 = 0",
    "p0.0 = d0.0 ^ d1.0\n\np0.0 ^= d0.0",
    "p0.0 = d0.0\np0.0 = d1.0 ^ p0.0",  // The step overwrites its own source.
  )
  expect parse_with(steps + each("", "\n\nCost")) fails :wrong_steps
}

// The field is a real one, but not the one that the steps are for.
expect parse(small_output().replace("0x11d", "0x11b")) fails :wrong_steps
