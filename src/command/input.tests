// Reading a bare matrix.
import server/scenarios { run_command }
import ../reader
import ./harness { refused, with_tool }

test "the matrix can come from a file or from standard input" with scenarios {
  with_tool(() => {
    from_file = run_command("in -w 2 --size 0")
    expect from_file.stdout.starts_with("Matrix over GF(2^2), polynomial 0x7\n  1 1\n  1 2\n")
    expect run_command("-w 2 --size 0", input: "1 1\n1 2") == from_file
    expect run_command("-w 2 -p 7 --size 0 -", input: "1 1\n1 2") == from_file
  })
}

// A thorough run also damages this file, which has every part of the format.
test "a file with comments, commas and hexadecimal is read" with scenarios {
  input = "\u{feff}# RAID 6\r\n1, 1, 1,\r\n\n0x01\t0X2 4 # Q\r"
  with_tool(() => {
    ran = run_command("-p 0x11d -s 2 --scale off -t 1 --size 1", input: input)
    expect ran.exit_code == 0
    expect reader.section(ran.stdout, "Matrix").map(line => reader.numbers(line))
      == [[1, 1, 1], [1, 2, 4]]
  })
}

test "bad input is refused with the reason" with scenarios {
  with_tool(() => {
    expect run_command("x") == refused("\"x\": no such file or folder")
    expect run_command("", input: "") == refused("the matrix has no rows")
    expect run_command("in -w 1")
      == refused("line 2: entry 2 is above 1, the field's largest element")
    expect run_command("", input: "1 a")
      == refused("line 1: entry 2 isn't a number such as 29 or 0x1d")
    expect run_command("", input: "1 2\n3")
      == refused("line 2: this row's length is 1, but the first row's is 2")
  })
}

test "a blank cell doesn't move the entries after it to other shards" with scenarios {
  with_tool(() => {
    expect run_command("--size 0", input: "1,,3\n,5,6")
      == refused("line 1: entry 2 is empty, and a zero has to be written as 0")
  })
}

test "a blank cell between tabs doesn't move entries to other shards" with scenarios {
  with_tool(() => {
    expect run_command("--size 0", input: "1\t\t2\n\t3\t4\n")
      == refused("line 1: entry 2 is empty, and a zero has to be written as 0")
  })
}

test "hexadecimal with leading zeros isn't taken for decimal" with scenarios {
  with_tool(() => {
    expect run_command("--scale off --size 0", input: "1 1 1 1 1 1 1 1\n01 02 04 08 10 20 40 80\n")
      == refused("line 2: entry 1 has a leading zero, and each hexadecimal entry needs 0x")
  })
}
