// Giving a saved output as the code, to repair or to encode again.
import server/scenarios { run_command }
import ../reader
import ../samples { Sample }
import ./harness {
  FewBuffers, bare_text, expect_output, field_options, refused, saved_output, with_tool,
}

const wrong_steps = "the saved output is damaged: its steps don't compute its matrix"

const repair_of_p0 = """
  Repair
    rebuilds  p0
    reads     d0 d1 d2

  Matrix over GF(2^3), polynomial 0xb
    4 2 5

  Schedule (dJ.B is packet B of data shard J, pI.B is parity, tN is scratch)
    t0 = d0.1 ^ d1.2
    p0.0 = d2.0 ^ d2.1 ^ t0
    p0.1 = d0.2 ^ d1.0 ^ d2.2 ^ t0
    p0.2 = d0.0 ^ d0.2 ^ d1.1 ^ d2.0

  Cost (the schedule was checked symbolically against the matrix above)
    XORs, direct as given   10
    XORs, direct as scaled  10
    XORs in the schedule    9
    scratch buffers         1 of 16 allowed

  """

test "a saved output gives the code of a repair" with scenarios {
  output = """
    Repair
      rebuilds  d0 p1
      reads     d1 d2 p0

    Matrix over GF(2^3), polynomial 0xb
      5 6 7
      4 7 7

    Schedule (dJ.B is packet B of data shard J, pI.B is parity, tN is scratch)
      d0.1 = d1.2 ^ d2.0 ^ d2.1 ^ p0.0
      p1.2 = d1.0 ^ p0.1 ^ d0.1
      p1.1 = d1.1 ^ d2.1 ^ d0.1
      d0.2 = d1.2 ^ d2.2 ^ p1.2
      d0.0 = d1.1 ^ d2.0 ^ p0.2 ^ d0.2
      p1.0 = d1.0 ^ d2.0 ^ d0.0

    Cost (the schedule was checked symbolically against the matrix above)
      XORs, direct as given   28
      XORs, direct as scaled  28
      XORs in the schedule    14
      scratch buffers         0 of 1 allowed

    """
  expect_output("--lost p1,d0 --scratch 1 --size 0", saved_output, output)
}

test "a saved output opens with no Cost section, and with less scratch than it used"
    with scenarios {
  output = """
    Repair
      rebuilds  d1
      reads     d0 d2 p1

    Matrix over GF(2^3), polynomial 0xb
      1 1 1

    Schedule (dJ.B is packet B of data shard J, pI.B is parity, tN is scratch)
      d1.0 = d0.0 ^ d2.0 ^ p1.0
      d1.1 = d0.1 ^ d2.1 ^ p1.1
      d1.2 = d0.2 ^ d2.2 ^ p1.2

    Cost (the schedule was checked symbolically against the matrix above)
      XORs, direct as given   6
      XORs, direct as scaled  6
      XORs in the schedule    6
      scratch buffers         0 of 0 allowed

    """
  expect_output("--lost d1 --scratch 0 --size 0", saved_output.cut_text("\nCost").0, output)
}

test "a saved output opens with other line ends, scratch numbers and steps" with scenarios {
  edited = saved_output
    .replace("t0", "t41")
    .replace("  p1.2 = d0.2 ^ d1.2", "\n\tp1.2 = d0.2  # in two steps\n\tp1.2 ^= d1.2")
    .replace("\n", "\r\n")
  expect_output("--lost p0 --size 0", edited, repair_of_p0)
}

test "encoding a saved output keeps its matrix" with scenarios {
  output = """
    Matrix over GF(2^3), polynomial 0xb
      4 2 5
      1 1 1

    Scaling (each entry is the given one times its row's factor and its column's)
      rows     1 1
      columns  1 1 1

    Schedule (dJ.B is packet B of data shard J, pI.B is parity, tN is scratch)
      p0.0 = d0.1 ^ d1.2 ^ d2.0 ^ d2.1
      p0.2 = d0.0 ^ d0.2 ^ d1.1 ^ d2.0
      p1.0 = d0.0 ^ d1.0 ^ d2.0
      p1.1 = d0.1 ^ d1.1 ^ d2.1
      p1.2 = d0.2 ^ d1.2 ^ d2.2
      p0.1 = d0.1 ^ d1.0 ^ p1.2

    Cost (the schedule was checked symbolically against the matrix above)
      XORs, direct as given   16
      XORs, direct as scaled  16
      XORs in the schedule    14
      scratch buffers         0 of 0 allowed

    """
  expect_output("--scratch 0 --size 0", saved_output, output)
}

test "encoding a saved output is --scale off on its matrix, whatever the search's options" (
  sample: Sample,
  scratch: FewBuffers,
) with scenarios {
  given = sample.matrix()
  (field, options) = (field_options(given.field), "-s {scratch} -t 2 --seed {sample.seed} --size 0")
  with_tool(() => {
    first = run_command("{field} -t 1 --size 0", input: bare_text(given)).stdout
    rows = reader.section(first, "Matrix").join("\n")
    by_hand = run_command("{options} {field} --scale off", input: rows)
    expect by_hand.exit_code == 0
    for others in ["", " --scale off", " {field}"] {
      expect run_command(options + others, input: first) == by_hand
    }
  })
}

test "an explicit field has to agree with a saved output's" with scenarios {
  job = each("--lost d0 --size 0", "--size 0")
  with_tool(() => {
    no_field = run_command(job, input: saved_output)
    expect no_field.exit_code == 0
    for field in ["-w 3", "-p 11", "-w 3 -p 0xB"] {
      expect run_command("{field} {job}", input: saved_output) == no_field
    }

    expect run_command("--bits 8 {job}", input: saved_output)
      == refused("--bits: the saved output has 3")
    for polynomial in ["0xd", "0x11d"] {
      expect run_command("-p {polynomial} {job}", input: saved_output)
        == refused("--polynomial: the saved output has 0xb")
    }
  })
}

test "an option that would scale a saved output is refused by name" with scenarios {
  reason = "it can't go with a saved output, whose parity has to stay the same"
  with_tool(() => {
    expect run_command("--plain p1 --size 0", input: saved_output) == refused("--plain: {reason}")
    for option in ["--scale both", "--scale rows"] {
      expect run_command(option, input: saved_output) == refused("{option}: {reason}")
    }
  })
}

test "an output is only read if it's an encoding run's, with all its steps" with scenarios {
  job = each("--lost d0", "--size 0")
  with_tool(() => {
    expect run_command(job, input: saved_output.lines()[..2].join("\n"))
      == refused("the saved output is cut off before its Schedule heading, so it's damaged")
    expect run_command(job, input: saved_output.cut_text("  p0.1 =").0) == refused(wrong_steps)
    expect run_command(job, input: run_command("in --scale off --lost d0 --size 0").stdout)
      == refused("this is a repair's output, so give an encoding run's, or the code's matrix")
  })
}

test "a repair's output is no code to encode, and nor are two outputs in one file" with scenarios {
  with_tool(() => {
    expect run_command("--size 0", input: repair_of_p0)
      == refused("this is a repair's output, so give an encoding run's, or the code's matrix")
    expect run_command("--lost d1 --size 0", input: saved_output.repeat(2))
      == refused("the saved output has more than one matrix")
  })
}

test "a saved output whose steps contradict its matrix is refused" with scenarios {
  with_tool(() => {
    expect run_command("--lost d1 --size 0", input: saved_output.replace("  4 2 5\n", ""))
      == refused("the saved output is damaged: line 11 isn't a step on its code's packets")
    altered = saved_output.replace("4 2 5", "4 2 6")
    expect run_command("--lost d1,p1 --want d1 --size 0", input: altered) == refused(wrong_steps)
  })
}

test "a saved output's damaged row is reported with its line in the file" with scenarios {
  input = "# rack 7\n\n" + saved_output.replace("  1 1 1\n", "  # p1\n  1 8 1\n")
  with_tool(() => {
    expect run_command("--lost d1 --size 0", input: input) == refused(
      "the saved output is damaged: line 6: entry 2 is above 7, the field's largest element"
    )
  })
}
