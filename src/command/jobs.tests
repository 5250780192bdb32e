// The order of the refusals. Each one's own test is with its subject.
import server/scenarios { run_command }
import ./harness { refused, saved_output, with_tool }

test "of two mistakes, the same one is always refused first" with scenarios {
  (bare, cut_off) = ("1 1 1\n1 2 3\n", saved_output.cut_text("Schedule").0)
  with_tool(() => {
    for (command, input, start) in [
      ("--plain p0 --scale off --want d0", bare, "--plain: it scales the columns"),
      ("--want d0 --size x", bare, "--want: it needs --lost"),
      ("--size x missing", bare, "--size:"),
      ("missing -p x", bare, "\"missing\":"),
      ("-p x", "1 x", "--polynomial:"),
      ("--plain d0", "1 x", "line 1:"),
      ("-w 4", cut_off, "the saved output is cut off"),
      ("-w 4 -p x", saved_output, "--bits:"),
      ("-p 13 --plain p0", saved_output, "--polynomial:"),
      ("--plain d0 --scale both", saved_output, "--plain: it can't go with a saved output"),
      ("--lost d0 --scale rows --size x", bare, "--scale:"),
      ("--lost d0 --size x missing", bare, "--size:"),
      ("--lost d9", "1 x", "line 1:"),
      ("--lost d9 -w 4", saved_output, "--bits:"),
    ] {
      ran = run_command(command, input: input)
      expect ran.exit_code == 2 and ran.stderr.starts_with("xorsched: {start}")
    }
  })
}

test "a shard that the code doesn't have is refused before --scale off is missed" with scenarios {
  with_tool(() => {
    expect run_command("--bits 3 --lost d3 --size 0", input: "1 1 1\n1 2 3\n")
      == refused("--lost: \"d3\" isn't a shard, as the code has d0 to d2 and p0 to p1")
  })
}
