// The options' defaults and values.
import server/scenarios { CommandResult, run_command }
import ../reader
import ./harness { refused, with_tool }

// A slip in any of these would print a schedule that's right, but not for what was asked.
test "the defaults are those in README.md, and each option reaches the search" with scenarios {
  input = "71 167 122 186\n167 71 186 122\n122 186 71 167"
  with_tool(() => {
    by_default = run_command("--size 0", input: input)
    expect by_default
      == run_command("-w 8 -p 0x11d -s 16 --scale both -t 255 --seed 0 --size 0", input: input)
    for option in ["-w 9", "-p 0x11b", "-s 0", "--scale rows", "--scale off", "-t 1", "--seed 1"] {
      other = run_command("{option} --size 0", input: input)
      expect other.exit_code == 0
      expect reader.section(other.stdout, "Schedule")
        != reader.section(by_default.stdout, "Schedule")
    }
  })
}

test "the search's options apply to a matrix in a file" with scenarios {
  output = """
    Matrix over GF(2^4), polynomial 0x13
       1  1  0
       5  9  8

    Scaling (each entry is the given one times its row's factor and its column's)
      rows     4 3
      columns  1 1 1

    Schedule (dJ.B is packet B of data shard J, pI.B is parity, tN is scratch)
      t0 = d0.1 ^ d0.3
      p0.0 = d0.0 ^ d1.0
      p0.1 = d0.1 ^ d1.1
      p0.2 = d0.2 ^ d1.2
      p0.3 = d0.3 ^ d1.3
      p1.3 = d1.0 ^ d2.0 ^ d2.3 ^ t0
      p1.0 = d0.2 ^ d1.1 ^ d2.1 ^ p0.0
      p1.1 = d2.1 ^ d2.2 ^ p0.2 ^ t0
      p1.2 = d0.0 ^ d0.2 ^ d2.2 ^ d2.3 ^ p0.3

    Cost (the schedule was checked symbolically against the matrix above)
      XORs, direct as given   33
      XORs, direct as scaled  22
      XORs in the schedule    18
      scratch buffers         1 of 1 allowed

    """
  with_tool(() => {
    scenarios.write_file("m.txt", "# a code\r\n0xD, 13, 0,\r\n\r\n3\t7\t0X9 # Q\r\n")
    expect run_command("--bits 4 --scale rows --scratch 1 --tries 5 --seed 7 --size 0 m.txt")
      == CommandResult { exit_code: 0, stdout: output }
  })
}

test "an option's bad value is refused with the reason" with scenarios {
  with_tool(() => {
    expect run_command("in -p 0x100")
      == refused("--polynomial: it has factors, so it doesn't make a field")
    expect run_command("in -p 7")
      == refused("--polynomial: its degree has to be the number of bits in an element")
    expect run_command("in -p x") == refused("--polynomial: expected a number such as 285 or 0x11d")
    expect run_command("in --size big")
      == refused("--size: expected a size such as 4096, 512K or 64M")
    expect run_command("in --size 2T") == refused("--size: it can't be more than 1T")
    expect run_command("in -t 0").exit_code == 2 and run_command("in -s -1").exit_code == 2
    expect run_command("in -w 33").exit_code == 2
  })
}
