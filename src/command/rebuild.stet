// Prints a schedule that rebuilds lost shards, and times it.
import ../benchmark
import ../repair
import ../report
import ../saved
import ../shards
import ./failure { Failure }
import ./input { read_input }
import ./jobs { RebuildJob }
import ./options { Options }
import ./output { finish, print }

pub fn run(options: Options) {
  // What's printed keeps the rules, for the code and the shards that were read.
  claim before report.repair_text(shown, limit) {
    limit == options.scratch
      and last read_input returned input
      and last shards.parse_request returned asked
      and match input {
        :bare(code) => repair.keeps_rules(shown, code, asked, limit)
        :saved(output) => repair.keeps_rules(shown, output.matrix, asked, limit)
      }
  }

  // A repair is only for a matrix that encoding printed, or would leave as it is.
  claim before report.repair_text(_, _) {
    last read_input returned input and last saved.parse returned parsed and match parsed {
      some(output) => input is :saved(taken) and taken.matrix == output.matrix
      none => options.scale is some(:off)
    }
  }

  // The speeds are of the schedule that was printed.
  claim before benchmark.measure(matrix, timed, _, _) {
    last report.repair_text(shown, _) returned _
      and shown.recipe.matrix == matrix
      and shown.found == timed
  }

  // It only gives up if the plan has shown that a wanted shard is undetermined.
  claim if fails :beyond_repair(_) { repair.plan failed _ }

  job = RebuildJob.new(options)
  planned = repair.plan(
    job.code, job.request, options.scratch, options.tries, options.seed,
  ) catch e {
    fail Failure.beyond_repair("can't rebuild {shards.names(e.undetermined)}")
  }

  print(report.repair_text(planned, options.scratch))
  finish(planned.recipe.matrix, planned.found, job.size, options.seed)
}
