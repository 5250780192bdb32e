// The command: it reads the options and the matrix, and prints what the other modules work out.
import cli
import io
import settings
import system
import ./benchmark { DataSize }
import ./field { Field, Width }
import ./matrix { Matrix }
import ./optimizer { Solution }
import ./plain
import ./repair
import ./report
import ./scaling { Freedom }
import ./search { Settings, Tries }
import ./shards
import ./saved
import ./rules

// Turns an erasure code's matrix into a short sequence of buffer XORs. With --lost, they rebuild
// lost shards.
// Encoding scales the matrix, so save its output, and give that as FILE to repair or to encode
// again with the same parity. It's refused as damaged unless its steps compute its matrix.
// To repair from a bare matrix, give --scale off, to say that your parity is that very matrix's.
// That's taken on trust.
// Entries are decimal unless they start with 0x, so 10 20 is decimal. A decimal with a leading zero
// is refused, and so is a blank cell before an entry, whether commas or tabs separate the cells.
data Options {
  file: cli.FileOrDash?,  // a row per parity shard, or a saved output (default: standard input)
  bits: Width?,           // the field is GF(2^W) (default: 8)
  polynomial: Text?,      // the field's polynomial, such as 0x11b (default: Jerasure's)
  scratch: Size = 16,     // use at most N scratch buffers
  scale: Freedom?,        // scale rows and columns (a bare matrix's default), rows, or nothing
  plain: OneName,         // make just one parity shard, such as p0, a plain XOR of the data
  tries: Tries?,          // search N times (default: 3 to 255, by the matrix's size)
  seed: u64 = 0,          // for the search's choices and the random data
  size: Text = "1M",      // how much random data to run on, or 0 not to run
  lost: List<Text>,       // rebuild these shards, such as d2,d5,p1, with no scaling
  want: List<Text>,       // rebuild only these of the lost shards
}

Options is cli.Cli {
  file as "FILE",
  bits as "-w --bits W",
  polynomial as "-p --polynomial P",
  scratch as "-s --scratch N",
  scale as "--scale",
  plain as "--plain SHARD",
  tries as "-t --tries N",
  size as "--size BYTES",
  lost as "--lost SHARDS",
  want as "--want SHARDS"
}

// An optional would keep the last use of an option, and silently drop the others.
type OneName = List<Text> where it.all(name => name == it[0]), "it can only name one shard"

// Each case holds the message for the user.
type Failure = bad_input(Text) | write_failed(Text) | search_failed(Text) | beyond_repair(Text)

fn chosen_polynomial(options: Options) -> u64? {
  polynomial = matrix.parse_number(try options.polynomial)
    else fail Failure.bad_input("--polynomial: expected a number such as 285 or 0x11d")
  u64(polynomial)
}

fn chosen_field(options: Options) -> Field {
  width = options.bits else 8
  polynomial = chosen_polynomial(options) else return Field.standard(width)
  Field.with_polynomial(width, polynomial) catch e {
    fail Failure.bad_input("--polynomial: {e.message}")
  }
}

// Returns none if the schedule isn't to be run.
fn chosen_size(options: Options) -> DataSize? {
  bytes = settings.SizeBase.binary.parse_size(options.size)
    else fail Failure.bad_input("--size: expected a size such as 4096, 512K or 64M")
  if bytes == 0 { return none }
  DataSize.of(bytes) else fail Failure.bad_input("--size: it can't be more than 1T")
}

fn read_input(options: Options) -> Text {
  input = io.reader_or_stdin(options.file?.path()).read_all() catch e {
    fail Failure.bad_input("{e}")
  }

  input.utf8_lossy()
}

fn parse_bare_matrix(text: Str, options: Options) -> Matrix {
  field = chosen_field(options)
  matrix.parse(text, field) catch e { fail Failure.bad_input("{e}") }
}

// The input is a bare matrix, or a saved output, which has its own field.
data Code { matrix: Matrix, is_saved: Bool }

fn read_code(options: Options) -> Code {
  text = read_input(options)
  parsed = saved.parse(text) catch e { fail Failure.bad_input("{e}") }
  output = parsed else return Code { matrix: parse_bare_matrix(text, options), is_saved: false }
  field = output.matrix.field
  if options.bits is some(width) and width != field.width {
    fail Failure.bad_input("--bits: the saved output has {field.width}")
  }

  if chosen_polynomial(options) is some(polynomial) and polynomial != field.polynomial {
    fail Failure.bad_input("--polynomial: the saved output has 0x{field.polynomial.hex(1)}")
  }

  Code { matrix: output.matrix, is_saved: true }
}

// A saved output's parity may already be stored, so its matrix is never scaled again.
fn chosen_freedom(options: Options, code: Code) -> Freedom {
  if not code.is_saved { return options.scale else :both }
  reason = "it can't go with a saved output, whose parity has to stay the same"
  if not options.plain.is_empty() { fail Failure.bad_input("--plain: {reason}") }
  if options.scale is some(scale) and scale is not :off {
    fail Failure.bad_input("--scale {scale.name}: {reason}")
  }

  :off
}

fn print(text: Str) {
  io.with_stdout(add => add(text)) catch e {
    fail Failure.write_failed("the output is incomplete: {e.text()}")
  }
}

fn run(options: Options) {
  // A fault in the search doesn't pass for success.
  claim if succeeds {
    every optimizer.optimize(_, _) returned solution { solution.fault is none }
  }

  if options.lost.is_empty() { encode(options) } else { rebuild(options) }
}

fn encode(options: Options) {
  // What's printed keeps the rules, for the matrix that was read and the options that were given.
  claim before report.solution_text(matrix, shown, limit) {
    last read_code returned input
      and input.matrix == matrix
      and limit == options.scratch
      and rules.keeps_rules(shown, matrix, options.scratch, options.scale else :both)
  }

  // From a saved output, the matrix stays, and the old and new steps give the same parity.
  claim before report.solution_text(_, shown, _) {
    last saved.parse returned parsed
      and if parsed is some(output) {
        shown.matrix == output.matrix
          and rules.gives_parity(output.plan, output.matrix)
          and rules.gives_parity(shown.plan, output.matrix)
      }
  }

  // With --plain, nothing is printed unless the shard that it names is a plain XOR.
  claim before report.solution_text(matrix, shown, _) {
    if options.plain.first() is some(name) {
      last shards.parse_shard(matrix, name) returned some(:parity(row))
        and rules.has_plain_row(shown, matrix, row)
    }
  }

  // The speeds are of the schedule that was printed.
  claim before benchmark.measure(matrix, timed, _, _) {
    report.solution_text(matrix, timed, _) called
  }

  if not options.plain.is_empty() and options.scale is some(:rows | :off) {
    fail Failure.bad_input("--plain: it scales the columns, so it needs --scale both")
  }

  if not options.want.is_empty() { fail Failure.bad_input("--want: it needs --lost") }
  size = chosen_size(options)
  code = read_code(options)
  given = code.matrix
  tries = options.tries else search.default_tries(given)
  freedom = chosen_freedom(options, code)
  chosen = Settings { scratch: options.scratch, freedom, tries, seed: options.seed }
  found = match options.plain.first() {
    some(name) => optimize_with_plain_shard(given, name, chosen)
    none => optimizer.optimize(given, chosen)
  }

  print(report.solution_text(given, found, options.scratch))
  finish(given, found, size, options.seed)
}

fn optimize_with_plain_shard(given: Matrix, name: Str, chosen: Settings) -> Solution {
  some(:parity(row)) = shards.parse_shard(given, name) else fail Failure.bad_input(
    "--plain: expected one parity shard, from p0 to p{given.rows.size - 1}"
  )

  plain.optimize(given, row, chosen) catch e {
    fail match e {
      plain.TooCostly(cost) => Failure.bad_input(
        "--plain: the best schedule found takes {cost.xors} XORs, "
          + "but the direct method on your matrix only takes {cost.direct_xors}"
      )
      optimizer.Fault(fault) => Failure.search_failed("--plain: the search failed: {fault.message}")
    }
  }
}

fn rebuild(options: Options) {
  // What's printed keeps the rules, for the code and the shards that were read.
  claim before report.repair_text(shown, limit) {
    limit == options.scratch
      and last read_code returned given
      and last shards.parse_request returned asked
      and repair.keeps_rules(shown, given.matrix, asked, options.scratch)
  }

  // A repair is only for a matrix that encoding printed, or would leave as it is.
  claim before report.repair_text(_, _) {
    last read_code returned given and last saved.parse returned parsed and match parsed {
      some(output) => given.matrix == output.matrix
      none => options.scale is some(:off)
    }
  }

  // The speeds are of the schedule that was printed.
  claim before benchmark.measure(matrix, timed, _, _) {
    last report.repair_text(shown, _) returned _
      and shown.recipe.matrix == matrix
      and shown.found == timed
  }

  // It only gives up if the plan has shown that a wanted shard is undetermined.
  claim if fails :beyond_repair(_) { repair.plan failed _ }

  if not options.plain.is_empty() {
    fail Failure.bad_input("--plain: it can't go with --lost, as the parity is already stored")
  }

  if options.scale is some(:both | :rows) {
    fail Failure.bad_input("--scale: a repair can't scale, as the parity is already stored")
  }

  size = chosen_size(options)
  code = read_code(options)
  request = shards.parse_request(code.matrix, options.lost, options.want) catch e {
    fail Failure.bad_input(e.message)
  }

  if not code.is_saved and options.scale is not some(:off) {
    fail Failure.bad_input(
      "--lost: encoding may have scaled this matrix, so give its saved output, "
        + "or --scale off if your parity is this very matrix's"
    )
  }

  planned = repair.plan(
    code.matrix, request, options.scratch, options.tries, options.seed,
  ) catch e {
    fail Failure.beyond_repair("can't rebuild {shards.names(e.undetermined)}")
  }

  print(report.repair_text(planned, options.scratch))
  finish(planned.recipe.matrix, planned.found, size, options.seed)
}

// Times the schedule that was printed, unless it reads nothing, and reports a fault in its search.
fn finish(given: Matrix, found: Solution, size: DataSize?, seed: u64) {
  if size is some(bytes) and given.columns > 0 {
    print("\n{report.speeds_text(benchmark.measure(given, found, bytes, seed))}")
  }

  if found.fault is some(fault) {
    fail Failure.search_failed(
      "this is only the direct method, as the search failed: {fault.message}"
    )
  }
}

fn report_error(exit_code: u8, message: Str) -> u8 {
  io.report(exit_code, "xorsched: {system.unquoted_line(message)}")
}

fn main() -> u8 {
  claim if result == 0 { run never failed }
  claim if run failed :search_failed(_) { result == 1 }

  options = cli.read<Options>("xorsched") catch e { return cli.report(e) }
  run(options) catch failure {
    return match failure {
      :search_failed(message) => report_error(1, message)
      :bad_input(message) => report_error(2, message)
      :write_failed(message) => report_error(3, message)
      :beyond_repair(message) => report_error(4, message)
    }
  }

  0
}
