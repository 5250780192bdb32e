// Runs the job that the command line asks for, and turns a failure into an exit code.
import cli
import io
import system
import ./command/encode
import ./command/options { Options }
import ./command/rebuild
import ./optimizer

fn run(options: Options) {
  // A fault in the search doesn't pass for success.
  claim if succeeds {
    every optimizer.optimize(_, _) returned solution { solution.fault is none }
  }

  if options.lost.is_empty() { encode.run(options) } else { rebuild.run(options) }
}

fn report_error(exit_code: u8, message: Str) -> u8 {
  io.report(exit_code, "xorsched: {system.unquoted_line(message)}")
}

fn main() -> u8 {
  claim if result == 0 { run never failed }
  claim if run failed :search_failed(_) { result == 1 }

  options = cli.read<Options>("xorsched") catch e { return cli.report(e) }
  run(options) catch failure {
    return match failure {
      :search_failed(message) => report_error(1, message)
      :bad_input(message) => report_error(2, message)
      :write_failed(message) => report_error(3, message)
      :beyond_repair(message) => report_error(4, message)
    }
  }

  0
}
