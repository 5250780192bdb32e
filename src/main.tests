// These tests run the real main on a simulated machine.
import server/scenarios { CommandResult, run_command, start_command }
import ./field { Field }
import ./matrix { Matrix }
import ./reader
import ./samples { Damage, LargeSample, Sample }
import ./scaling { Freedom }
import ./shards

type FewBuffers = Int where 0 <= it <= 4

fn with_tool(scene: fn()) {
  scenarios.run(main, autostart: false, files: [("in", "1 1\n1 2\n")], scene)
}

fn refused(message: Str) -> CommandResult {
  CommandResult { exit_code: 2, stderr: "xorsched: {message}\n" }
}

test "the matrix can come from a file or from standard input" with scenarios {
  with_tool(() => {
    from_file = run_command("in -w 2 --size 0")
    expect from_file.stdout.starts_with("Matrix over GF(2^2), polynomial 0x7\n  1 1\n  1 2\n")
    expect run_command("-w 2 --size 0", input: "1 1\n1 2") == from_file
    expect run_command("-w 2 -p 7 --size 0 -", input: "1 1\n1 2") == from_file
  })
}

// A thorough run also damages this file, which has every part of the format.
test "a file with comments, commas and hexadecimal is read" with scenarios {
  input = "\u{feff}# RAID 6\r\n1, 1, 1,\r\n\n0x01\t0X2 4 # Q\r"
  with_tool(() => {
    ran = run_command("-p 0x11d -s 2 --scale off -t 1 --size 1", input: input)
    expect ran.exit_code == 0
    expect reader.section(ran.stdout, "Matrix").map(line => reader.numbers(line))
      == [[1, 1, 1], [1, 2, 4]]
  })
}

fn bare_text(matrix: Matrix) -> Text {
  matrix.rows.map(row => row.map(element => "{element}").join(" ")).join("\n")
}

fn field_options(field: Field) -> Text { "-w {field.width} -p {field.polynomial}" }

fn expect_rules(matrix: Matrix, scratch: Size, scale: Freedom, seed: u32) {
  (width, polynomial) = (matrix.field.width, Int(matrix.field.polynomial))
  given = matrix.rows.map(row => row.map(element => Int(element)))
  input = bare_text(matrix)
  with_tool(() => {
    options = "-w {width} -p {polynomial} -s {scratch} --scale {scale.name} --seed {seed}"
    ran = run_command("{options} -t 1 --size 0", input: input)
    expect ran.exit_code == 0

    printed = reader.section(ran.stdout, "Matrix").map(line => reader.numbers(line))
    factors = reader.section(ran.stdout, "Scaling").map(line => reader.numbers(line))
    expect printed == reader.scaled(given, factors[0], factors[1], polynomial)
    expect factors.all(line => line.all(factor => 0 < factor < 1 << width))
    if scale is not :both { expect factors[1].all(factor => factor == 1) }
    if scale is :off {
      expect factors[0].all(factor => factor == 1) and printed == given
    }

    used = reader.follow(ran.stdout, width, polynomial)
    direct = [given, printed].map(rows => reader.direct_cost(rows, width, polynomial))
    expect used.scratch <= scratch and used.xors <= direct[0] and used.xors <= direct[1]
    expect reader.section(ran.stdout, "Cost").flat_map(line => reader.numbers(line))
      == [direct[0], direct[1], used.xors, used.scratch, scratch]
  })
}

test "what's printed keeps the rules" (sample: Sample, scratch: FewBuffers, scale: Freedom)
    with scenarios {
  expect_rules(sample.matrix(), scratch, scale, sample.seed)
}

test "what's printed for a large matrix keeps the rules" (
  sample: LargeSample,
  scratch: u8,
  scale: Freedom,
) with scenarios {
  expect_rules(sample.matrix(), scratch, scale, sample.seed)
}

test "the speeds follow the schedule, unless there's no data to run on" with scenarios {
  with_tool(() => {
    (timed, untimed) = (run_command("in -w 2 --size 3K"), run_command("in -w 2 --size 0"))
    expect timed.exit_code == 0 and not untimed.stdout.contains("Speed")
    expect timed.stdout.starts_with("{untimed.stdout}\nSpeed (on 3,072 random bytes")
  })
}

test "a blank cell doesn't move the entries after it to other shards" with scenarios {
  with_tool(() => {
    expect run_command("--size 0", input: "1,,3\n,5,6")
      == refused("line 1: entry 2 is empty, and a zero has to be written as 0")
  })
}

test "bad input is refused with the reason" with scenarios {
  with_tool(() => {
    expect run_command("x") == refused("\"x\": no such file or folder")
    expect run_command("", input: "") == refused("the matrix has no rows")
    expect run_command("in -w 1")
      == refused("line 2: entry 2 is above 1, the field's largest element")
    expect run_command("", input: "1 a")
      == refused("line 1: entry 2 isn't a number such as 29 or 0x1d")
    expect run_command("", input: "1 2\n3")
      == refused("line 2: this row's length is 1, but the first row's is 2")
    expect run_command("in -p 0x100")
      == refused("--polynomial: it has factors, so it doesn't make a field")
    expect run_command("in -p 7")
      == refused("--polynomial: its degree has to be the number of bits in an element")
    expect run_command("in -p x") == refused("--polynomial: expected a number such as 285 or 0x11d")
    expect run_command("in --size big")
      == refused("--size: expected a size such as 4096, 512K or 64M")
    expect run_command("in --size 2T") == refused("--size: it can't be more than 1T")
    expect run_command("in -t 0").exit_code == 2 and run_command("in -s -1").exit_code == 2
    expect run_command("in -w 33").exit_code == 2
  })
}

// A slip in any of these would print a schedule that's right, but not for what was asked.
test "the defaults are those in README.md, and each option reaches the search" with scenarios {
  input = "71 167 122 186\n167 71 186 122\n122 186 71 167"
  with_tool(() => {
    by_default = run_command("--size 0", input: input)
    expect by_default
      == run_command("-w 8 -p 0x11d -s 16 --scale both -t 255 --seed 0 --size 0", input: input)
    for option in ["-w 9", "-p 0x11b", "-s 0", "--scale rows", "--scale off", "-t 1", "--seed 1"] {
      other = run_command("{option} --size 0", input: input)
      expect other.exit_code == 0
      expect reader.section(other.stdout, "Schedule")
        != reader.section(by_default.stdout, "Schedule")
    }
  })
}

test "a reader that goes away ends the tool with 141" with scenarios {
  with_tool(() => {
    process = start_command("in -t 1 --size 0")
    process.close_output()
    expect process.wait_for_exit(1m) == 141
  })
}

fn expect_output(command: Str, input: Str, output: Str) {
  with_tool(() => {
    expect run_command(command, input: input) == CommandResult { exit_code: 0, stdout: output }
  })
}

const local_groups = "1 1 1 1\n1 1 0 0\n0 0 1 1\n"

test "a repair reads only the local group" with scenarios {
  output = """
    Repair
      rebuilds  d2
      reads     d3 p2

    Matrix over GF(2^1), polynomial 0x3
      1 1

    Schedule (dJ.B is packet B of data shard J, pI.B is parity, tN is scratch)
      d2.0 = d3.0 ^ p2.0

    Cost (the schedule was checked symbolically against the matrix above)
      XORs, direct as given   1
      XORs, direct as scaled  1
      XORs in the schedule    1
      scratch buffers         0 of 16 allowed

    """
  expect_output("--bits 1 --scale off --lost d2 --size 0", local_groups, output)
}

test "a wanted shard is rebuilt though other lost ones can't be" with scenarios {
  output = """
    Repair
      rebuilds  d2
      reads     d3 p0 p1

    Matrix over GF(2^1), polynomial 0x3
      1 1 1

    Schedule (dJ.B is packet B of data shard J, pI.B is parity, tN is scratch)
      d2.0 = d3.0 ^ p0.0 ^ p1.0

    Cost (the schedule was checked symbolically against the matrix above)
      XORs, direct as given   2
      XORs, direct as scaled  2
      XORs in the schedule    2
      scratch buffers         0 of 16 allowed

    """
  expect_output("--bits 1 --scale off --lost p2,d2,d0,d1 --want d2 --size 0", local_groups, output)
}

test "the choice with the shortest schedule wins" with scenarios {
  output = """
    Repair
      rebuilds  d1
      reads     d0 d2 p1

    Matrix over GF(2^3), polynomial 0xb
      6 7 1

    Schedule (dJ.B is packet B of data shard J, pI.B is parity, tN is scratch)
      t0 = d0.1 ^ d2.0
      d1.1 = d0.0 ^ p1.1 ^ t0
      t0 ^= d0.2 ^ d2.1
      d1.0 = d2.2 ^ p1.0 ^ t0
      d1.2 = d0.0 ^ p1.2 ^ t0

    Cost (the schedule was checked symbolically against the matrix above)
      XORs, direct as given   13
      XORs, direct as scaled  13
      XORs in the schedule    9
      scratch buffers         1 of 16 allowed

    """
  expect_output("--bits 3 --scale off --lost d1 --size 0", "7 7 3\n6 1 7\n", output)
}

test "a repair that reads nothing clears its packets, and isn't timed" with scenarios {
  output = """
    Repair
      rebuilds  p1
      reads     none

    Matrix over GF(2^1), polynomial 0x3

    Schedule (dJ.B is packet B of data shard J, pI.B is parity, tN is scratch)
      p1.0 = 0

    Cost (the schedule was checked symbolically against the matrix above)
      XORs, direct as given   0
      XORs, direct as scaled  0
      XORs in the schedule    0
      scratch buffers         0 of 16 allowed

    """
  expect_output("--bits 1 --scale off --lost p1 --size 0", "1 1\n0 0\n", output)
  expect_output("--bits 1 --scale off --lost p1", "1 1\n0 0\n", output)
}

test "a loss that's beyond repair names the wanted shards that are undetermined" with scenarios {
  with_tool(() => {
    expect run_command("--bits 1 --scale off --lost d2,d1,d0 --size 0", input: local_groups)
      == CommandResult { exit_code: 4, stderr: "xorsched: can't rebuild d0 d1\n" }
    expect run_command("--bits 1 --scale off --lost d2,d1,d0 --want d2,d1", input: local_groups)
      == CommandResult { exit_code: 4, stderr: "xorsched: can't rebuild d1\n" }
  })
}

test "a repair's speeds follow its schedule" with scenarios {
  with_tool(() => {
    timed = run_command("in -w 2 --scale off --lost d0 --size 3K")
    untimed = run_command("in -w 2 --scale off --lost d0 --size 0")
    expect timed.exit_code == 0
    expect timed.stdout.starts_with("{untimed.stdout}\nSpeed (on 3,072 random bytes")
  })
}

test "a repair's bad option is refused by name" with scenarios {
  with_tool(() => {
    for scale in ["both", "rows"] {
      expect run_command("--bits 3 --lost d0 --scale {scale} --size 0", input: "1 1 1\n1 2 3\n")
        == refused("--scale: a repair can't scale, as the parity is already stored")
    }

    expect run_command("in --lost=") == refused("--lost: expected shards such as d2,d5,p1")
    expect run_command("in --lost d0 --lost d0") == refused("--lost: d0 is listed twice")
    expect run_command("in --lost d0 --want d1") == refused("--want: d1 isn't lost")
    expect run_command("in --want d1") == refused("--want: it needs --lost")
  })
}

const saved_output = """
  Matrix over GF(2^3), polynomial 0xb
    4 2 5
    1 1 1

  Scaling (each entry is the given one times its row's factor and its column's)
    rows     3 2
    columns  5 7 3

  Schedule (dJ.B is packet B of data shard J, pI.B is parity, tN is scratch)
    t0 = d0.1 ^ d2.1
    p0.0 = d1.2 ^ d2.0 ^ t0
    p1.1 = d1.1 ^ t0
    t0 = d0.0 ^ d2.0
    p0.2 = d0.2 ^ d1.1 ^ t0
    p1.0 = d1.0 ^ t0
    p1.2 = d0.2 ^ d1.2 ^ d2.2
    p0.1 = d0.1 ^ d1.0 ^ p1.2

  Cost (the schedule was checked symbolically against the matrix above)
    XORs, direct as given   17
    XORs, direct as scaled  16
    XORs in the schedule    12
    scratch buffers         1 of 16 allowed

  """

test "a saved output gives the code of a repair" with scenarios {
  output = """
    Repair
      rebuilds  d0 p1
      reads     d1 d2 p0

    Matrix over GF(2^3), polynomial 0xb
      5 6 7
      4 7 7

    Schedule (dJ.B is packet B of data shard J, pI.B is parity, tN is scratch)
      d0.1 = d1.2 ^ d2.0 ^ d2.1 ^ p0.0
      p1.2 = d1.0 ^ p0.1 ^ d0.1
      p1.1 = d1.1 ^ d2.1 ^ d0.1
      d0.2 = d1.2 ^ d2.2 ^ p1.2
      d0.0 = d1.1 ^ d2.0 ^ p0.2 ^ d0.2
      p1.0 = d1.0 ^ d2.0 ^ d0.0

    Cost (the schedule was checked symbolically against the matrix above)
      XORs, direct as given   28
      XORs, direct as scaled  28
      XORs in the schedule    14
      scratch buffers         0 of 1 allowed

    """
  expect_output("--lost p1,d0 --scratch 1 --size 0", saved_output, output)
}

test "an explicit field has to agree with a saved output's" with scenarios {
  job = each("--lost d0 --size 0", "--size 0")
  with_tool(() => {
    no_field = run_command(job, input: saved_output)
    expect no_field.exit_code == 0
    for field in ["-w 3", "-p 11", "-w 3 -p 0xB"] {
      expect run_command("{field} {job}", input: saved_output) == no_field
    }

    expect run_command("--bits 8 {job}", input: saved_output)
      == refused("--bits: the saved output has 3")
    for polynomial in ["0xd", "0x11d"] {
      expect run_command("-p {polynomial} {job}", input: saved_output)
        == refused("--polynomial: the saved output has 0xb")
    }
  })
}

test "an output is only read if it's an encoding run's, with all its steps" with scenarios {
  job = each("--lost d0", "--size 0")
  with_tool(() => {
    expect run_command(job, input: saved_output.lines()[..2].join("\n"))
      == refused("the saved output is cut off before its Schedule heading, so it's damaged")
    expect run_command(job, input: saved_output.cut_text("  p0.1 =").0) == refused(wrong_steps)
    expect run_command(job, input: run_command("in --scale off --lost d0 --size 0").stdout)
      == refused("this is a repair's output, so give an encoding run's, or the code's matrix")
  })
}

test "--plain divides each column by its entry in the shard's row" with scenarios {
  output = """
    Matrix over GF(2^3), polynomial 0xb
      1 1 1

    Scaling (each entry is the given one times its row's factor and its column's)
      rows     1
      columns  5 6 7

    Schedule (dJ.B is packet B of data shard J, pI.B is parity, tN is scratch)
      p0.0 = d0.0 ^ d1.0 ^ d2.0
      p0.1 = d0.1 ^ d1.1 ^ d2.1
      p0.2 = d0.2 ^ d1.2 ^ d2.2

    Cost (the schedule was checked symbolically against the matrix above)
      XORs, direct as given   13
      XORs, direct as scaled  6
      XORs in the schedule    6
      scratch buffers         0 of 16 allowed

    """
  expect_output("--bits 3 --plain p0 --size 0", "2 3 4\n", output)
}

test "--plain can name a later shard" with scenarios {
  output = """
    Matrix over GF(2^2), polynomial 0x7
      0 1 0
      1 1 1

    Scaling (each entry is the given one times its row's factor and its column's)
      rows     1 1
      columns  3 2 1

    Schedule (dJ.B is packet B of data shard J, pI.B is parity, tN is scratch)
      p0.0 = d1.0
      p0.1 = d1.1
      p1.0 = d0.0 ^ d1.0 ^ d2.0
      p1.1 = d0.1 ^ d1.1 ^ d2.1

    Cost (the schedule was checked symbolically against the matrix above)
      XORs, direct as given   7
      XORs, direct as scaled  4
      XORs in the schedule    4
      scratch buffers         0 of 16 allowed

    """
  expect_output("--bits 2 --plain p1 --size 0", "0 3 0\n2 3 1\n", output)
}

test "--plain leaves zeros alone, and the other rows are still scaled" with scenarios {
  output = """
    Matrix over GF(2^3), polynomial 0xb
      1 1 0 0
      0 0 1 1

    Scaling (each entry is the given one times its row's factor and its column's)
      rows     1 3
      columns  5 6 1 1

    Schedule (dJ.B is packet B of data shard J, pI.B is parity, tN is scratch)
      p0.0 = d0.0 ^ d1.0
      p0.1 = d0.1 ^ d1.1
      p0.2 = d0.2 ^ d1.2
      p1.0 = d2.0 ^ d3.0
      p1.1 = d2.1 ^ d3.1
      p1.2 = d2.2 ^ d3.2

    Cost (the schedule was checked symbolically against the matrix above)
      XORs, direct as given   19
      XORs, direct as scaled  6
      XORs in the schedule    6
      scratch buffers         0 of 16 allowed

    """
  expect_output("--bits 3 --plain p0 --scale both --size 0", "2 3 0 0\n0 0 6 6\n", output)
}

test "--plain divides in the field that's given" with scenarios {
  output = """
    Matrix over GF(2^8), polynomial 0x11b
        1   1

    Scaling (each entry is the given one times its row's factor and its column's)
      rows     1
      columns  141 202

    Schedule (dJ.B is packet B of data shard J, pI.B is parity, tN is scratch)
      p0.0 = d0.0 ^ d1.0
      p0.1 = d0.1 ^ d1.1
      p0.2 = d0.2 ^ d1.2
      p0.3 = d0.3 ^ d1.3
      p0.4 = d0.4 ^ d1.4
      p0.5 = d0.5 ^ d1.5
      p0.6 = d0.6 ^ d1.6
      p0.7 = d0.7 ^ d1.7

    Cost (the schedule was checked symbolically against the matrix above)
      XORs, direct as given   35
      XORs, direct as scaled  8
      XORs in the schedule    8
      scratch buffers         0 of 2 allowed

    """
  expect_output("--bits 8 --plain p0 --polynomial 0x11b --scratch 2 --size 0", "2 83\n", output)
}

test "--plain allows a row of zeros" with scenarios {
  output = """
    Matrix over GF(2^2), polynomial 0x7
      0 0

    Scaling (each entry is the given one times its row's factor and its column's)
      rows     1
      columns  1 1

    Schedule (dJ.B is packet B of data shard J, pI.B is parity, tN is scratch)
      p0.0 = 0
      p0.1 = 0

    Cost (the schedule was checked symbolically against the matrix above)
      XORs, direct as given   0
      XORs, direct as scaled  0
      XORs in the schedule    0
      scratch buffers         0 of 16 allowed

    """
  expect_output("--bits 2 --plain p0 --size 0", "0 0\n", output)
}

test "a bad use of --plain is refused by name" with scenarios {
  input = "1 1 1\n1 2 3\n"
  with_tool(() => {
    for value in ["p2", "d0", "p0,p1", "p0,p0", "p0,", "P0", "p00", "p-1", "0", "p", ""] {
      expect run_command("--bits 3 --plain={value} --size 0", input: input)
        == refused("--plain: expected one parity shard, from p0 to p1")
    }

    for scale in ["rows", "off"] {
      expect run_command("--bits 3 --plain p0 --scale {scale} --size 0", input: input)
        == refused("--plain: it scales the columns, so it needs --scale both")
    }

    for others in ["--lost d1", "--lost d1 --scale rows"] {
      expect run_command("--bits 3 --plain p0 {others} --size 0", input: input)
        == refused("--plain: it can't go with --lost, as the parity is already stored")
    }

    expect run_command("--plain p0 --plain p1", input: input)
      == refused("--plain: it can only name one shard (see --help)")
    expect run_command("--plain p1 --plain p1 --size 0", input: input).exit_code == 0
  })
}

test "--plain is refused if it would cost more than the direct method" with scenarios {
  with_tool(() => {
    expect run_command("-w 2 -s 0 --plain p0", input: "1 2 3\n1 1 0\n0 1 1\n1 0 1") == refused(
      "--plain: the best schedule found takes 13 XORs, "
        + "but the direct method on your matrix only takes 12"
    )
  })
}

const needs_scale_off = "--lost: encoding may have scaled this matrix, so give its saved output, "
  + "or --scale off if your parity is this very matrix's"

test "a repair from a bare matrix needs --scale off" with scenarios {
  with_tool(() => {
    for (options, input) in [
      ("--bits 3 --lost d1", "1 1 1\n1 2 3\n"),
      ("--bits 3 --lost d1", "7 7 3\n6 1 7\n"),
      ("--bits 1 --lost d2", local_groups),
      ("--bits 1 --lost p2,d2,d0,d1 --want d2", local_groups),
      ("--bits 1 --lost d2,d1,d0", local_groups),
    ] {
      expect run_command("{options} --size 0", input: input) == refused(needs_scale_off)
    }
  })
}

test "adding --lost to an encoding command repairs its code, or is refused" (
  sample: Sample,
  damage: Damage,
) with scenarios {
  given = sample.matrix()
  lost = "--lost {shards.names(damage.request(given).lost).replace(" ", ",")}"
  options = "{field_options(given.field)} -t 1 --size 0"
  with_tool(() => {
    for scaling in ["", " --scale both", " --scale rows", " --scale off", " --plain p0"] {
      encoded = run_command(options + scaling, input: bare_text(given))
      repaired = run_command("{options}{scaling} {lost}", input: bare_text(given))
      if repaired.exit_code == 2 {
        expect repaired.stdout == "" and scaling != " --scale off"
      } else {
        expect repaired == run_command("{options} {lost}", input: encoded.stdout)
      }
    }
  })
}

const wrong_steps = "the saved output is damaged: its steps don't compute its matrix"

test "a saved output whose steps contradict its matrix is refused" with scenarios {
  with_tool(() => {
    expect run_command("--lost d1 --size 0", input: saved_output.replace("  4 2 5\n", ""))
      == refused("the saved output is damaged: line 11 isn't a step on its code's packets")
    altered = saved_output.replace("4 2 5", "4 2 6")
    expect run_command("--lost d1,p1 --want d1 --size 0", input: altered) == refused(wrong_steps)
  })
}

test "a saved output opens with no Cost section, and with less scratch than it used"
    with scenarios {
  output = """
    Repair
      rebuilds  d1
      reads     d0 d2 p1

    Matrix over GF(2^3), polynomial 0xb
      1 1 1

    Schedule (dJ.B is packet B of data shard J, pI.B is parity, tN is scratch)
      d1.0 = d0.0 ^ d2.0 ^ p1.0
      d1.1 = d0.1 ^ d2.1 ^ p1.1
      d1.2 = d0.2 ^ d2.2 ^ p1.2

    Cost (the schedule was checked symbolically against the matrix above)
      XORs, direct as given   6
      XORs, direct as scaled  6
      XORs in the schedule    6
      scratch buffers         0 of 0 allowed

    """
  expect_output("--lost d1 --scratch 0 --size 0", saved_output.cut_text("\nCost").0, output)
}

test "encoding a saved output keeps its matrix" with scenarios {
  output = """
    Matrix over GF(2^3), polynomial 0xb
      4 2 5
      1 1 1

    Scaling (each entry is the given one times its row's factor and its column's)
      rows     1 1
      columns  1 1 1

    Schedule (dJ.B is packet B of data shard J, pI.B is parity, tN is scratch)
      p0.0 = d0.1 ^ d1.2 ^ d2.0 ^ d2.1
      p0.2 = d0.0 ^ d0.2 ^ d1.1 ^ d2.0
      p1.0 = d0.0 ^ d1.0 ^ d2.0
      p1.1 = d0.1 ^ d1.1 ^ d2.1
      p1.2 = d0.2 ^ d1.2 ^ d2.2
      p0.1 = d0.1 ^ d1.0 ^ p1.2

    Cost (the schedule was checked symbolically against the matrix above)
      XORs, direct as given   16
      XORs, direct as scaled  16
      XORs in the schedule    14
      scratch buffers         0 of 0 allowed

    """
  expect_output("--scratch 0 --size 0", saved_output, output)
}

test "encoding a saved output is --scale off on its matrix, whatever the search's options" (
  sample: Sample,
  scratch: FewBuffers,
) with scenarios {
  given = sample.matrix()
  (field, options) = (field_options(given.field), "-s {scratch} -t 2 --seed {sample.seed} --size 0")
  with_tool(() => {
    first = run_command("{field} -t 1 --size 0", input: bare_text(given)).stdout
    rows = reader.section(first, "Matrix").join("\n")
    by_hand = run_command("{options} {field} --scale off", input: rows)
    expect by_hand.exit_code == 0
    for others in ["", " --scale off", " {field}"] {
      expect run_command(options + others, input: first) == by_hand
    }
  })
}

test "an option that would scale a saved output is refused by name" with scenarios {
  reason = "it can't go with a saved output, whose parity has to stay the same"
  with_tool(() => {
    expect run_command("--plain p1 --size 0", input: saved_output) == refused("--plain: {reason}")
    for option in ["--scale both", "--scale rows"] {
      expect run_command(option, input: saved_output) == refused("{option}: {reason}")
    }
  })
}

test "hexadecimal with leading zeros isn't taken for decimal" with scenarios {
  with_tool(() => {
    expect run_command("--scale off --size 0", input: "1 1 1 1 1 1 1 1\n01 02 04 08 10 20 40 80\n")
      == refused("line 2: entry 1 has a leading zero, and each hexadecimal entry needs 0x")
  })
}

test "a blank cell between tabs doesn't move entries to other shards" with scenarios {
  with_tool(() => {
    expect run_command("--size 0", input: "1\t\t2\n\t3\t4\n")
      == refused("line 1: entry 2 is empty, and a zero has to be written as 0")
  })
}

test "encoding scales the rows and the columns by default" with scenarios {
  expect_output("--bits 3 --size 0", "1 1 1\n1 2 3\n", saved_output)
}

test "the search's options apply to a matrix in a file" with scenarios {
  output = """
    Matrix over GF(2^4), polynomial 0x13
       1  1  0
       5  9  8

    Scaling (each entry is the given one times its row's factor and its column's)
      rows     4 3
      columns  1 1 1

    Schedule (dJ.B is packet B of data shard J, pI.B is parity, tN is scratch)
      t0 = d0.1 ^ d0.3
      p0.0 = d0.0 ^ d1.0
      p0.1 = d0.1 ^ d1.1
      p0.2 = d0.2 ^ d1.2
      p0.3 = d0.3 ^ d1.3
      p1.3 = d1.0 ^ d2.0 ^ d2.3 ^ t0
      p1.0 = d0.2 ^ d1.1 ^ d2.1 ^ p0.0
      p1.1 = d2.1 ^ d2.2 ^ p0.2 ^ t0
      p1.2 = d0.0 ^ d0.2 ^ d2.2 ^ d2.3 ^ p0.3

    Cost (the schedule was checked symbolically against the matrix above)
      XORs, direct as given   33
      XORs, direct as scaled  22
      XORs in the schedule    18
      scratch buffers         1 of 1 allowed

    """
  with_tool(() => {
    scenarios.write_file("m.txt", "# a code\r\n0xD, 13, 0,\r\n\r\n3\t7\t0X9 # Q\r\n")
    expect run_command("--bits 4 --scale rows --scratch 1 --tries 5 --seed 7 --size 0 m.txt")
      == CommandResult { exit_code: 0, stdout: output }
  })
}

test "a shard that the code doesn't have is refused before --scale off is missed" with scenarios {
  with_tool(() => {
    expect run_command("--bits 3 --lost d3 --size 0", input: "1 1 1\n1 2 3\n")
      == refused("--lost: \"d3\" isn't a shard, as the code has d0 to d2 and p0 to p1")
  })
}

test "a saved output's damaged row is reported with its line in the file" with scenarios {
  input = "# rack 7\n\n" + saved_output.replace("  1 1 1\n", "  # p1\n  1 8 1\n")
  with_tool(() => {
    expect run_command("--lost d1 --size 0", input: input) == refused(
      "the saved output is damaged: line 6: entry 2 is above 7, the field's largest element"
    )
  })
}

const repair_of_p0 = """
  Repair
    rebuilds  p0
    reads     d0 d1 d2

  Matrix over GF(2^3), polynomial 0xb
    4 2 5

  Schedule (dJ.B is packet B of data shard J, pI.B is parity, tN is scratch)
    t0 = d0.1 ^ d1.2
    p0.0 = d2.0 ^ d2.1 ^ t0
    p0.1 = d0.2 ^ d1.0 ^ d2.2 ^ t0
    p0.2 = d0.0 ^ d0.2 ^ d1.1 ^ d2.0

  Cost (the schedule was checked symbolically against the matrix above)
    XORs, direct as given   10
    XORs, direct as scaled  10
    XORs in the schedule    9
    scratch buffers         1 of 16 allowed

  """

test "a saved output opens with other line ends, scratch numbers and steps" with scenarios {
  edited = saved_output
    .replace("t0", "t41")
    .replace("  p1.2 = d0.2 ^ d1.2", "\n\tp1.2 = d0.2  # in two steps\n\tp1.2 ^= d1.2")
    .replace("\n", "\r\n")
  expect_output("--lost p0 --size 0", edited, repair_of_p0)
}

test "a repair's output is no code to encode, and nor are two outputs in one file" with scenarios {
  with_tool(() => {
    expect run_command("--size 0", input: repair_of_p0)
      == refused("this is a repair's output, so give an encoding run's, or the code's matrix")
    expect run_command("--lost d1 --size 0", input: saved_output.repeat(2))
      == refused("the saved output has more than one matrix")
  })
}

test "of two mistakes, the same one is always refused first" with scenarios {
  (bare, cut_off) = ("1 1 1\n1 2 3\n", saved_output.cut_text("Schedule").0)
  with_tool(() => {
    for (command, input, start) in [
      ("--plain p0 --scale off --want d0", bare, "--plain: it scales the columns"),
      ("--want d0 --size x", bare, "--want: it needs --lost"),
      ("--size x missing", bare, "--size:"),
      ("missing -p x", bare, "\"missing\":"),
      ("-p x", "1 x", "--polynomial:"),
      ("--plain d0", "1 x", "line 1:"),
      ("-w 4", cut_off, "the saved output is cut off"),
      ("-w 4 -p x", saved_output, "--bits:"),
      ("-p 13 --plain p0", saved_output, "--polynomial:"),
      ("--plain d0 --scale both", saved_output, "--plain: it can't go with a saved output"),
      ("--lost d0 --scale rows --size x", bare, "--scale:"),
      ("--lost d0 --size x missing", bare, "--size:"),
      ("--lost d9", "1 x", "line 1:"),
      ("--lost d9 -w 4", saved_output, "--bits:"),
    ] {
      ran = run_command(command, input: input)
      expect ran.exit_code == 2 and ran.stderr.starts_with("xorsched: {start}")
    }
  })
}
