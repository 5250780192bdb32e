// Encoding with --plain.
import server/scenarios { run_command }
import ./harness { expect_output, refused, with_tool }

test "--plain divides each column by its entry in the shard's row" with scenarios {
  output = """
    Matrix over GF(2^3), polynomial 0xb
      1 1 1

    Scaling (each entry is the given one times its row's factor and its column's)
      rows     1
      columns  5 6 7

    Schedule (dJ.B is packet B of data shard J, pI.B is parity, tN is scratch)
      p0.0 = d0.0 ^ d1.0 ^ d2.0
      p0.1 = d0.1 ^ d1.1 ^ d2.1
      p0.2 = d0.2 ^ d1.2 ^ d2.2

    Cost (the schedule was checked symbolically against the matrix above)
      XORs, direct as given   13
      XORs, direct as scaled  6
      XORs in the schedule    6
      scratch buffers         0 of 16 allowed

    """
  expect_output("--bits 3 --plain p0 --size 0", "2 3 4\n", output)
}

test "--plain can name a later shard" with scenarios {
  output = """
    Matrix over GF(2^2), polynomial 0x7
      0 1 0
      1 1 1

    Scaling (each entry is the given one times its row's factor and its column's)
      rows     1 1
      columns  3 2 1

    Schedule (dJ.B is packet B of data shard J, pI.B is parity, tN is scratch)
      p0.0 = d1.0
      p0.1 = d1.1
      p1.0 = d0.0 ^ d1.0 ^ d2.0
      p1.1 = d0.1 ^ d1.1 ^ d2.1

    Cost (the schedule was checked symbolically against the matrix above)
      XORs, direct as given   7
      XORs, direct as scaled  4
      XORs in the schedule    4
      scratch buffers         0 of 16 allowed

    """
  expect_output("--bits 2 --plain p1 --size 0", "0 3 0\n2 3 1\n", output)
}

test "--plain leaves zeros alone, and the other rows are still scaled" with scenarios {
  output = """
    Matrix over GF(2^3), polynomial 0xb
      1 1 0 0
      0 0 1 1

    Scaling (each entry is the given one times its row's factor and its column's)
      rows     1 3
      columns  5 6 1 1

    Schedule (dJ.B is packet B of data shard J, pI.B is parity, tN is scratch)
      p0.0 = d0.0 ^ d1.0
      p0.1 = d0.1 ^ d1.1
      p0.2 = d0.2 ^ d1.2
      p1.0 = d2.0 ^ d3.0
      p1.1 = d2.1 ^ d3.1
      p1.2 = d2.2 ^ d3.2

    Cost (the schedule was checked symbolically against the matrix above)
      XORs, direct as given   19
      XORs, direct as scaled  6
      XORs in the schedule    6
      scratch buffers         0 of 16 allowed

    """
  expect_output("--bits 3 --plain p0 --scale both --size 0", "2 3 0 0\n0 0 6 6\n", output)
}

test "--plain divides in the field that's given" with scenarios {
  output = """
    Matrix over GF(2^8), polynomial 0x11b
        1   1

    Scaling (each entry is the given one times its row's factor and its column's)
      rows     1
      columns  141 202

    Schedule (dJ.B is packet B of data shard J, pI.B is parity, tN is scratch)
      p0.0 = d0.0 ^ d1.0
      p0.1 = d0.1 ^ d1.1
      p0.2 = d0.2 ^ d1.2
      p0.3 = d0.3 ^ d1.3
      p0.4 = d0.4 ^ d1.4
      p0.5 = d0.5 ^ d1.5
      p0.6 = d0.6 ^ d1.6
      p0.7 = d0.7 ^ d1.7

    Cost (the schedule was checked symbolically against the matrix above)
      XORs, direct as given   35
      XORs, direct as scaled  8
      XORs in the schedule    8
      scratch buffers         0 of 2 allowed

    """
  expect_output("--bits 8 --plain p0 --polynomial 0x11b --scratch 2 --size 0", "2 83\n", output)
}

test "--plain allows a row of zeros" with scenarios {
  output = """
    Matrix over GF(2^2), polynomial 0x7
      0 0

    Scaling (each entry is the given one times its row's factor and its column's)
      rows     1
      columns  1 1

    Schedule (dJ.B is packet B of data shard J, pI.B is parity, tN is scratch)
      p0.0 = 0
      p0.1 = 0

    Cost (the schedule was checked symbolically against the matrix above)
      XORs, direct as given   0
      XORs, direct as scaled  0
      XORs in the schedule    0
      scratch buffers         0 of 16 allowed

    """
  expect_output("--bits 2 --plain p0 --size 0", "0 0\n", output)
}

test "a bad use of --plain is refused by name" with scenarios {
  input = "1 1 1\n1 2 3\n"
  with_tool(() => {
    for value in ["p2", "d0", "p0,p1", "p0,p0", "p0,", "P0", "p00", "p-1", "0", "p", ""] {
      expect run_command("--bits 3 --plain={value} --size 0", input: input)
        == refused("--plain: expected one parity shard, from p0 to p1")
    }

    for scale in ["rows", "off"] {
      expect run_command("--bits 3 --plain p0 --scale {scale} --size 0", input: input)
        == refused("--plain: it scales the columns, so it needs --scale both")
    }

    for others in ["--lost d1", "--lost d1 --scale rows"] {
      expect run_command("--bits 3 --plain p0 {others} --size 0", input: input)
        == refused("--plain: it can't go with --lost, as the parity is already stored")
    }

    expect run_command("--plain p0 --plain p1", input: input)
      == refused("--plain: it can only name one shard (see --help)")
    expect run_command("--plain p1 --plain p1 --size 0", input: input).exit_code == 0
  })
}

test "--plain is refused if it would cost more than the direct method" with scenarios {
  with_tool(() => {
    expect run_command("-w 2 -s 0 --plain p0", input: "1 2 3\n1 1 0\n0 1 1\n1 0 1") == refused(
      "--plain: the best schedule found takes 13 XORs, "
        + "but the direct method on your matrix only takes 12"
    )
  })
}
