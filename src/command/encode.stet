// Prints a schedule that works out a code's parity, and times it.
import ../benchmark
import ../matrix { Matrix }
import ../optimizer { Solution }
import ../plain
import ../report
import ../rules
import ../saved
import ../search { Settings }
import ../shards
import ./failure { Failure }
import ./input { read_input }
import ./jobs { EncodeJob }
import ./options { Options }
import ./output { finish, print }

pub fn run(options: Options) {
  // What's printed keeps the rules, for the matrix that was read and the options that were given.
  claim before report.solution_text(matrix, shown, limit) {
    limit == options.scratch and last read_input returned input and match input {
      :bare(given) =>
        matrix == given and rules.keeps_rules(shown, given, limit, options.scale else :both)
      :saved(output) => matrix == output.matrix and rules.keeps_rules(shown, matrix, limit, :off)
    }
  }

  // From a saved output, the matrix stays, and the old and new steps give the same parity.
  claim before report.solution_text(_, shown, _) {
    last saved.parse returned parsed
      and if parsed is some(output) {
        shown.matrix == output.matrix
          and rules.gives_parity(output.plan, output.matrix)
          and rules.gives_parity(shown.plan, output.matrix)
      }
  }

  // With --plain, nothing is printed unless the shard that it names is a plain XOR.
  claim before report.solution_text(matrix, shown, _) {
    if options.plain.first() is some(name) {
      last shards.parse_shard(matrix, name) returned some(:parity(row))
        and rules.has_plain_row(shown, matrix, row)
    }
  }

  // The speeds are of the schedule that was printed.
  claim before benchmark.measure(matrix, timed, _, _) {
    report.solution_text(matrix, timed, _) called
  }

  job = EncodeJob.new(options)
  found = match job.plain_row {
    some(row) => optimize_with_plain_row(job.given, row, job.settings)
    none => optimizer.optimize(job.given, job.settings)
  }

  print(report.solution_text(job.given, found, options.scratch))
  finish(job.given, found, job.size, options.seed)
}

fn optimize_with_plain_row(given: Matrix, row: Size, settings: Settings) -> Solution {
  plain.optimize(given, row, settings) catch e {
    fail match e {
      plain.TooCostly(cost) => Failure.bad_input(
        "--plain: the best schedule found takes {cost.xors} XORs, "
          + "but the direct method on your matrix only takes {cost.direct_xors}"
      )
      optimizer.Fault(fault) => Failure.search_failed("--plain: the search failed: {fault.message}")
    }
  }
}
