import tasks
import ./optimizer
import ./samples
import ./scaling { Freedom }
import ./search { Settings }

fn solved(freedom: Freedom) -> (Matrix, Solution) {
  given = samples.cauchy(4, 3, 2)
  found = optimizer.optimize(given, Settings { scratch: 2, freedom, tries: 1, seed: 0 })
  expect found.fault is none
  (given, found)
}

test "the data is rounded up to whole stripes" {
  (given, found) = solved(:both)
  stripe = 12 * engine.packet_bytes
  expect measure(given, found, stripe, 0).bytes == stripe
  expect measure(given, found, stripe + 1, 0).bytes == 2 * stripe
}

// Takes a nanosecond for each XOR, or for each source, so that a time shows which run it's of.
fn counted_run(edit memory: Memory, program: Program, passes: Passes) -> Int {
  memory.run(program, passes)
  if passes is :per_xor { program.xors } else { program.sources }
}

type SmallSize = Int where 1 <= it <= 1 << 20

// A speed is those bytes over a time, so running on fewer would make it look too high.
test "each run is on as many bytes as are shown" (bytes: SmallSize) {
  (given, found) = solved(:both)
  var sizes = Set<Int>()
  speeds = measure_with(given, found, bytes, 0, (edit memory, program, passes) => {
    sizes.add(memory.stripes * 12 * 384)
    _ = tasks.sleep(1s)  // One round is enough.
    counted_run(edit memory, program, passes)
  })

  expect sizes == Set.of([speeds.bytes]) and bytes <= speeds.bytes < bytes + 12 * 384
}

fn direct_times(matrix: Matrix) -> Times {
  bits = matrix.to_bits()
  Times { by_xor: bits.direct_xors(), by_step: bits.rows.sum(row => row.size) }
}

test "each row and each column has the time of its own run" {
  freedom = each(Freedom.both, Freedom.off)
  (given, found) = solved(freedom)
  speeds = measure_with(given, found, 1, 0, counted_run)
  expect speeds.given == direct_times(given)
  expect speeds.scaled == direct_times(found.matrix)
  expect speeds.schedule
    == Times { by_xor: found.plan.xors(), by_step: found.plan.steps.sum(step => step.sources.size) }

  // No two of those are the same by chance.
  times = [speeds.given, speeds.scaled, speeds.schedule].flat_map(row => [row.by_xor, row.by_step])
  expect Set.of(times).size == if freedom is :both { 6 } else { 4 }
}

test "the fastest of the rounds is shown, whichever that is" {
  (given, found) = solved(:both)
  quick_round = each(0, 7, 24)
  var runs = 0
  speeds = measure_with(given, found, 1, 0, (edit memory, program, passes) => {
    delay = if runs / 6 == quick_round { 0 } else { 1000 }
    runs += 1
    counted_run(edit memory, program, passes) + delay
  })

  expect runs == 25 * 6
  expect speeds == measure_with(given, found, 1, 0, counted_run)
}

// The run before has just worked out the same parity, so this also needs that to have been wiped.
test "no speeds are shown if any run, in any round, skips its work" {
  (freedom, runs_in_round) = each((Freedom.both, 6), (Freedom.off, 4))
  (given, found) = solved(freedom)
  for skipped in 0..25 * runs_in_round {
    var runs = 0
    expect measure_with(given, found, 1, 0, (edit memory, program, passes) => {
      runs += 1
      if runs - 1 == skipped { 0 } else { counted_run(edit memory, program, passes) }
    }) fails WrongParity {}
  }
}

test "no speeds are shown for a schedule that does another job" {
  (given, found) = solved(:both)
  unscaled = Solution { ..found, plan: schedule.direct(given.to_bits()) }
  expect measure_with(given, unscaled, 1, 0, counted_run) fails WrongParity {}
}

test "a round is only begun if it should end within the second" {
  (given, found) = solved(:both)
  (run_time, rounds) = each((10ms, 16), (80ms, 2), (90ms, 1), (5s, 1))
  var runs = 0
  _ = measure_with(given, found, 1, 0, (edit memory, program, passes) => {
    runs += 1
    _ = tasks.sleep(run_time)
    counted_run(edit memory, program, passes)
  })

  expect runs == 6 * rounds
}

test "a run's time is what passed on the clock" {
  (given, found) = solved(:both)
  for run in 0..25 * 6 {
    FineClock.nanos.answer_next(1000 * run)
    FineClock.nanos.answer_next(1000 * run + 1 + run % 6)
  }

  speeds = measure(given, found, 1, 0)
  expect [speeds.given, speeds.scaled, speeds.schedule].map(row => (row.by_xor, row.by_step))
    == [(1, 2), (3, 4), (5, 6)]
}
