// Helpers for the tests in this folder, which run the real main on a simulated machine.
import server/scenarios { CommandResult, run_command }
import ../field { Field }
import ../main
import ../matrix { Matrix }

pub type FewBuffers = Int where 0 <= it <= 4

pub const saved_output = """
  Matrix over GF(2^3), polynomial 0xb
    4 2 5
    1 1 1

  Scaling (each entry is the given one times its row's factor and its column's)
    rows     3 2
    columns  5 7 3

  Schedule (dJ.B is packet B of data shard J, pI.B is parity, tN is scratch)
    t0 = d0.1 ^ d2.1
    p0.0 = d1.2 ^ d2.0 ^ t0
    p1.1 = d1.1 ^ t0
    t0 = d0.0 ^ d2.0
    p0.2 = d0.2 ^ d1.1 ^ t0
    p1.0 = d1.0 ^ t0
    p1.2 = d0.2 ^ d1.2 ^ d2.2
    p0.1 = d0.1 ^ d1.0 ^ p1.2

  Cost (the schedule was checked symbolically against the matrix above)
    XORs, direct as given   17
    XORs, direct as scaled  16
    XORs in the schedule    12
    scratch buffers         1 of 16 allowed

  """

pub fn with_tool(scene: fn()) {
  scenarios.run(main.main, autostart: false, files: [("in", "1 1\n1 2\n")], scene)
}

pub fn refused(message: Str) -> CommandResult {
  CommandResult { exit_code: 2, stderr: "xorsched: {message}\n" }
}

pub fn expect_output(command: Str, input: Str, output: Str) {
  with_tool(() => {
    expect run_command(command, input: input) == CommandResult { exit_code: 0, stdout: output }
  })
}

pub fn bare_text(matrix: Matrix) -> Text {
  matrix.rows.map(row => row.map(element => "{element}").join(" ")).join("\n")
}

pub fn field_options(field: Field) -> Text { "-w {field.width} -p {field.polynomial}" }
