// Rebuilding lost shards with --lost.
import server/scenarios { CommandResult, run_command }
import ../samples { Damage, Sample }
import ./harness { bare_text, expect_output, field_options, refused, with_tool }

const local_groups = "1 1 1 1\n1 1 0 0\n0 0 1 1\n"

const needs_scale_off = "--lost: encoding may have scaled this matrix, so give its saved output, "
  + "or --scale off if your parity is this very matrix's"

test "a repair reads only the local group" with scenarios {
  output = """
    Repair
      rebuilds  d2
      reads     d3 p2

    Matrix over GF(2^1), polynomial 0x3
      1 1

    Schedule (dJ.B is packet B of data shard J, pI.B is parity, tN is scratch)
      d2.0 = d3.0 ^ p2.0

    Cost (the schedule was checked symbolically against the matrix above)
      XORs, direct as given   1
      XORs, direct as scaled  1
      XORs in the schedule    1
      scratch buffers         0 of 16 allowed

    """
  expect_output("--bits 1 --scale off --lost d2 --size 0", local_groups, output)
}

test "a wanted shard is rebuilt though other lost ones can't be" with scenarios {
  output = """
    Repair
      rebuilds  d2
      reads     d3 p0 p1

    Matrix over GF(2^1), polynomial 0x3
      1 1 1

    Schedule (dJ.B is packet B of data shard J, pI.B is parity, tN is scratch)
      d2.0 = d3.0 ^ p0.0 ^ p1.0

    Cost (the schedule was checked symbolically against the matrix above)
      XORs, direct as given   2
      XORs, direct as scaled  2
      XORs in the schedule    2
      scratch buffers         0 of 16 allowed

    """
  expect_output("--bits 1 --scale off --lost p2,d2,d0,d1 --want d2 --size 0", local_groups, output)
}

test "the choice with the shortest schedule wins" with scenarios {
  output = """
    Repair
      rebuilds  d1
      reads     d0 d2 p1

    Matrix over GF(2^3), polynomial 0xb
      6 7 1

    Schedule (dJ.B is packet B of data shard J, pI.B is parity, tN is scratch)
      t0 = d0.1 ^ d2.0
      d1.1 = d0.0 ^ p1.1 ^ t0
      t0 ^= d0.2 ^ d2.1
      d1.0 = d2.2 ^ p1.0 ^ t0
      d1.2 = d0.0 ^ p1.2 ^ t0

    Cost (the schedule was checked symbolically against the matrix above)
      XORs, direct as given   13
      XORs, direct as scaled  13
      XORs in the schedule    9
      scratch buffers         1 of 16 allowed

    """
  expect_output("--bits 3 --scale off --lost d1 --size 0", "7 7 3\n6 1 7\n", output)
}

test "a repair that reads nothing clears its packets, and isn't timed" with scenarios {
  output = """
    Repair
      rebuilds  p1
      reads     none

    Matrix over GF(2^1), polynomial 0x3

    Schedule (dJ.B is packet B of data shard J, pI.B is parity, tN is scratch)
      p1.0 = 0

    Cost (the schedule was checked symbolically against the matrix above)
      XORs, direct as given   0
      XORs, direct as scaled  0
      XORs in the schedule    0
      scratch buffers         0 of 16 allowed

    """
  expect_output("--bits 1 --scale off --lost p1 --size 0", "1 1\n0 0\n", output)
  expect_output("--bits 1 --scale off --lost p1", "1 1\n0 0\n", output)
}

test "a loss that's beyond repair names the wanted shards that are undetermined" with scenarios {
  with_tool(() => {
    expect run_command("--bits 1 --scale off --lost d2,d1,d0 --size 0", input: local_groups)
      == CommandResult { exit_code: 4, stderr: "xorsched: can't rebuild d0 d1\n" }
    expect run_command("--bits 1 --scale off --lost d2,d1,d0 --want d2,d1", input: local_groups)
      == CommandResult { exit_code: 4, stderr: "xorsched: can't rebuild d1\n" }
  })
}

test "a repair's bad option is refused by name" with scenarios {
  with_tool(() => {
    for scale in ["both", "rows"] {
      expect run_command("--bits 3 --lost d0 --scale {scale} --size 0", input: "1 1 1\n1 2 3\n")
        == refused("--scale: a repair can't scale, as the parity is already stored")
    }

    expect run_command("in --lost=") == refused("--lost: expected shards such as d2,d5,p1")
    expect run_command("in --lost d0 --lost d0") == refused("--lost: d0 is listed twice")
    expect run_command("in --lost d0 --want d1") == refused("--want: d1 isn't lost")
    expect run_command("in --want d1") == refused("--want: it needs --lost")
  })
}

test "a repair from a bare matrix needs --scale off" with scenarios {
  with_tool(() => {
    for (options, input) in [
      ("--bits 3 --lost d1", "1 1 1\n1 2 3\n"),
      ("--bits 3 --lost d1", "7 7 3\n6 1 7\n"),
      ("--bits 1 --lost d2", local_groups),
      ("--bits 1 --lost p2,d2,d0,d1 --want d2", local_groups),
      ("--bits 1 --lost d2,d1,d0", local_groups),
    ] {
      expect run_command("{options} --size 0", input: input) == refused(needs_scale_off)
    }
  })
}

test "adding --lost to an encoding command repairs its code, or is refused" (
  sample: Sample,
  damage: Damage,
) with scenarios {
  given = sample.matrix()
  lost = "--lost {shards.names(damage.request(given).lost).replace(" ", ",")}"
  options = "{field_options(given.field)} -t 1 --size 0"
  with_tool(() => {
    for scaling in ["", " --scale both", " --scale rows", " --scale off", " --plain p0"] {
      encoded = run_command(options + scaling, input: bare_text(given))
      repaired = run_command("{options}{scaling} {lost}", input: bare_text(given))
      if repaired.exit_code == 2 {
        expect repaired.stdout == "" and scaling != " --scale off"
      } else {
        expect repaired == run_command("{options} {lost}", input: encoded.stdout)
      }
    }
  })
}
