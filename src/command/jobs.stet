// Works out the job that a command line asks for, or refuses it. All the rules about which options
// go together, and with which input, are here, in the order in which mistakes are reported.
import ../benchmark { DataSize }
import ../field { Field }
import ../matrix { Matrix }
import ../scaling { Freedom }
import ../search { Settings }
import ../shards { Request }
import ./failure { Failure }
import ./input { read_input }
import ./options { Options }

pub data EncodeJob { given: Matrix, settings: Settings, plain_row: Size?, size: DataSize? }

pub fn EncodeJob.new(options: Options) -> EncodeJob {
  if not options.plain.is_empty() and options.scale is some(:rows | :off) {
    fail Failure.bad_input("--plain: it scales the columns, so it needs --scale both")
  }

  if not options.want.is_empty() { fail Failure.bad_input("--want: it needs --lost") }
  size = options.chosen_size()
  input = read_input(options)
  given = input.matrix()
  if input is :saved(_) {
    refuse_another_field(options, given.field)
    refuse_scaling_again(options)
  }

  freedom = if input is :saved(_) { Freedom.off } else { options.scale else :both }
  tries = options.tries else search.default_tries(given)
  settings = Settings { scratch: options.scratch, freedom, tries, seed: options.seed }
  EncodeJob { given, settings, plain_row: plain_row(options, given), size }
}

pub data RebuildJob { code: Matrix, request: Request, size: DataSize? }

pub fn RebuildJob.new(options: Options) -> RebuildJob {
  if not options.plain.is_empty() {
    fail Failure.bad_input("--plain: it can't go with --lost, as the parity is already stored")
  }

  if options.scale is some(:both | :rows) {
    fail Failure.bad_input("--scale: a repair can't scale, as the parity is already stored")
  }

  size = options.chosen_size()
  input = read_input(options)
  code = input.matrix()
  if input is :saved(_) { refuse_another_field(options, code.field) }
  request = shards.parse_request(code, options.lost, options.want) catch e {
    fail Failure.bad_input(e.message)
  }

  if input is :bare(_) and options.scale is not some(:off) {
    fail Failure.bad_input(
      "--lost: encoding may have scaled this matrix, so give its saved output, "
        + "or --scale off if your parity is this very matrix's"
    )
  }

  RebuildJob { code, request, size }
}

fn refuse_another_field(options: Options, saved: Field) {
  if options.bits is some(width) and width != saved.width {
    fail Failure.bad_input("--bits: the saved output has {saved.width}")
  }

  if options.chosen_polynomial() is some(polynomial) and polynomial != saved.polynomial {
    fail Failure.bad_input("--polynomial: the saved output has 0x{saved.polynomial.hex(1)}")
  }
}

// A saved output's parity may already be stored, so its matrix is never scaled again.
fn refuse_scaling_again(options: Options) {
  reason = "it can't go with a saved output, whose parity has to stay the same"
  if not options.plain.is_empty() { fail Failure.bad_input("--plain: {reason}") }
  if options.scale is some(scale) and scale is not :off {
    fail Failure.bad_input("--scale {scale.name}: {reason}")
  }
}

fn plain_row(options: Options, given: Matrix) -> Size? {
  name = try options.plain.first()
  some(:parity(row)) = shards.parse_shard(given, name) else fail Failure.bad_input(
    "--plain: expected one parity shard, from p0 to p{given.rows.size - 1}"
  )

  row
}
