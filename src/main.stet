// The command: it reads the options and the matrix, and prints what the other modules work out.
import cli
import io
import system
import ./benchmark { DataSize }
import ./command/failure { Failure }
import ./command/input { read_input }
import ./command/jobs { EncodeJob, RebuildJob }
import ./command/options { Options }
import ./matrix { Matrix }
import ./optimizer { Solution }
import ./plain
import ./repair
import ./report
import ./rules
import ./saved
import ./search { Settings }
import ./shards

fn print(text: Str) {
  io.with_stdout(add => add(text)) catch e {
    fail Failure.write_failed("the output is incomplete: {e.text()}")
  }
}

fn run(options: Options) {
  // A fault in the search doesn't pass for success.
  claim if succeeds {
    every optimizer.optimize(_, _) returned solution { solution.fault is none }
  }

  if options.lost.is_empty() { encode(options) } else { rebuild(options) }
}

fn encode(options: Options) {
  // What's printed keeps the rules, for the matrix that was read and the options that were given.
  claim before report.solution_text(matrix, shown, limit) {
    limit == options.scratch and last read_input returned input and match input {
      :bare(given) =>
        matrix == given and rules.keeps_rules(shown, given, limit, options.scale else :both)
      :saved(output) => matrix == output.matrix and rules.keeps_rules(shown, matrix, limit, :off)
    }
  }

  // From a saved output, the matrix stays, and the old and new steps give the same parity.
  claim before report.solution_text(_, shown, _) {
    last saved.parse returned parsed
      and if parsed is some(output) {
        shown.matrix == output.matrix
          and rules.gives_parity(output.plan, output.matrix)
          and rules.gives_parity(shown.plan, output.matrix)
      }
  }

  // With --plain, nothing is printed unless the shard that it names is a plain XOR.
  claim before report.solution_text(matrix, shown, _) {
    if options.plain.first() is some(name) {
      last shards.parse_shard(matrix, name) returned some(:parity(row))
        and rules.has_plain_row(shown, matrix, row)
    }
  }

  // The speeds are of the schedule that was printed.
  claim before benchmark.measure(matrix, timed, _, _) {
    report.solution_text(matrix, timed, _) called
  }

  job = EncodeJob.new(options)
  found = match job.plain_row {
    some(row) => optimize_with_plain_row(job.given, row, job.settings)
    none => optimizer.optimize(job.given, job.settings)
  }

  print(report.solution_text(job.given, found, options.scratch))
  finish(job.given, found, job.size, options.seed)
}

fn optimize_with_plain_row(given: Matrix, row: Size, settings: Settings) -> Solution {
  plain.optimize(given, row, settings) catch e {
    fail match e {
      plain.TooCostly(cost) => Failure.bad_input(
        "--plain: the best schedule found takes {cost.xors} XORs, "
          + "but the direct method on your matrix only takes {cost.direct_xors}"
      )
      optimizer.Fault(fault) => Failure.search_failed("--plain: the search failed: {fault.message}")
    }
  }
}

fn rebuild(options: Options) {
  // What's printed keeps the rules, for the code and the shards that were read.
  claim before report.repair_text(shown, limit) {
    limit == options.scratch
      and last read_input returned input
      and last shards.parse_request returned asked
      and repair.keeps_rules(shown, input.matrix(), asked, options.scratch)
  }

  // A repair is only for a matrix that encoding printed, or would leave as it is.
  claim before report.repair_text(_, _) {
    last read_input returned input and last saved.parse returned parsed and match parsed {
      some(output) => input.matrix() == output.matrix
      none => options.scale is some(:off)
    }
  }

  // The speeds are of the schedule that was printed.
  claim before benchmark.measure(matrix, timed, _, _) {
    last report.repair_text(shown, _) returned _
      and shown.recipe.matrix == matrix
      and shown.found == timed
  }

  // It only gives up if the plan has shown that a wanted shard is undetermined.
  claim if fails :beyond_repair(_) { repair.plan failed _ }

  job = RebuildJob.new(options)
  planned = repair.plan(
    job.code, job.request, options.scratch, options.tries, options.seed,
  ) catch e {
    fail Failure.beyond_repair("can't rebuild {shards.names(e.undetermined)}")
  }

  print(report.repair_text(planned, options.scratch))
  finish(planned.recipe.matrix, planned.found, job.size, options.seed)
}

// Times the schedule that was printed, unless it reads nothing, and reports a fault in its search.
fn finish(given: Matrix, found: Solution, size: DataSize?, seed: u64) {
  if size is some(bytes) and given.columns > 0 {
    print("\n{report.speeds_text(benchmark.measure(given, found, bytes, seed))}")
  }

  if found.fault is some(fault) {
    fail Failure.search_failed(
      "this is only the direct method, as the search failed: {fault.message}"
    )
  }
}

fn report_error(exit_code: u8, message: Str) -> u8 {
  io.report(exit_code, "xorsched: {system.unquoted_line(message)}")
}

fn main() -> u8 {
  claim if result == 0 { run never failed }
  claim if run failed :search_failed(_) { result == 1 }

  options = cli.read<Options>("xorsched") catch e { return cli.report(e) }
  run(options) catch failure {
    return match failure {
      :search_failed(message) => report_error(1, message)
      :bad_input(message) => report_error(2, message)
      :write_failed(message) => report_error(3, message)
      :beyond_repair(message) => report_error(4, message)
    }
  }

  0
}
