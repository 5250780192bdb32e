// What both jobs do once they have a schedule.
import io
import ../benchmark { DataSize }
import ../matrix { Matrix }
import ../optimizer { Solution }
import ../report
import ./failure { Failure }

pub fn print(text: Str) {
  io.with_stdout(add => add(text)) catch e {
    fail Failure.write_failed("the output is incomplete: {e.text()}")
  }
}

// Times the schedule that was printed, unless it reads nothing, and reports a fault in its search.
pub fn finish(given: Matrix, found: Solution, size: DataSize?, seed: u64) {
  if size is some(bytes) and given.columns > 0 {
    print("\n{report.speeds_text(benchmark.measure(given, found, bytes, seed))}")
  }

  if found.fault is some(fault) {
    fail Failure.search_failed(
      "this is only the direct method, as the search failed: {fault.message}"
    )
  }
}
