// Encoding from a bare matrix.
import server/scenarios { run_command }
import ../reader
import ../samples { LargeSample, Sample }
import ../scaling { Freedom }
import ./harness { FewBuffers, bare_text, expect_output, saved_output, with_tool }

fn expect_rules(matrix: Matrix, scratch: Size, scale: Freedom, seed: u32) {
  (width, polynomial) = (matrix.field.width, Int(matrix.field.polynomial))
  given = matrix.rows.map(row => row.map(element => Int(element)))
  input = bare_text(matrix)
  with_tool(() => {
    options = "-w {width} -p {polynomial} -s {scratch} --scale {scale.name} --seed {seed}"
    ran = run_command("{options} -t 1 --size 0", input: input)
    expect ran.exit_code == 0

    printed = reader.section(ran.stdout, "Matrix").map(line => reader.numbers(line))
    factors = reader.section(ran.stdout, "Scaling").map(line => reader.numbers(line))
    expect printed == reader.scaled(given, factors[0], factors[1], polynomial)
    expect factors.all(line => line.all(factor => 0 < factor < 1 << width))
    if scale is not :both { expect factors[1].all(factor => factor == 1) }
    if scale is :off {
      expect factors[0].all(factor => factor == 1) and printed == given
    }

    used = reader.follow(ran.stdout, width, polynomial)
    direct = [given, printed].map(rows => reader.direct_cost(rows, width, polynomial))
    expect used.scratch <= scratch and used.xors <= direct[0] and used.xors <= direct[1]
    expect reader.section(ran.stdout, "Cost").flat_map(line => reader.numbers(line))
      == [direct[0], direct[1], used.xors, used.scratch, scratch]
  })
}

test "encoding scales the rows and the columns by default" with scenarios {
  expect_output("--bits 3 --size 0", "1 1 1\n1 2 3\n", saved_output)
}

test "what's printed keeps the rules" (sample: Sample, scratch: FewBuffers, scale: Freedom)
    with scenarios {
  expect_rules(sample.matrix(), scratch, scale, sample.seed)
}

test "what's printed for a large matrix keeps the rules" (
  sample: LargeSample,
  scratch: u8,
  scale: Freedom,
) with scenarios {
  expect_rules(sample.matrix(), scratch, scale, sample.seed)
}
