// Times a schedule and the direct method on the same random data, with the same engine.
import random { Rng }
import ./engine { Memory, Program }
import ./matrix { BitMatrix, Matrix }
import ./optimizer { Solution }
import ./schedule { Schedule }

// The fastest run in nanoseconds, with a pass over the buffers for each XOR, and for each step.
// Both are shown, because the direct method gains far more from the second than a schedule does.
pub data Times { by_xor: Int, by_step: Int }

pub data Speeds { bytes: Int, given: Times, scaled: Times, schedule: Times }

// Up to a tebibyte, which is a bound for the arithmetic. Memory will run out first.
pub type DataSize = Int where 1 <= it <= 1 << 40

const most_rounds = 25
const enough_time = 1s

type Contender { program: Program, fastest: Int = Int.max_value() }

// The data is rounded up to whole stripes.
pub fn measure(given: Matrix, found: Solution, bytes: DataSize, seed: u64) -> Speeds {
  stripe_bytes = found.plan.inputs * engine.packet_bytes
  stripes = bytes.ceil_div(stripe_bytes)
  var rng = random.new(seed)
  var memory = Memory.random(found.plan, stripes, edit rng)
  (given_bits, scaled_bits) = (given.to_bits(), found.matrix.to_bits())

  var contenders = List<Contender>()
  for (plan, bits) in [
    (schedule.direct(given_bits), given_bits),
    (schedule.direct(scaled_bits), scaled_bits),
    (found.plan, scaled_bits),
  ] {
    contenders.push(verified(plan.in_pairs(), bits, edit memory, edit rng))
    contenders.push(verified(plan, bits, edit memory, edit rng))
  }

  race(edit contenders, edit memory)
  times = List.filled_by(3, i => Times {
    by_xor: contenders[2 * i].fastest,
    by_step: contenders[2 * i + 1].fastest,
  })

  Speeds { bytes: stripes * stripe_bytes, given: times[0], scaled: times[1], schedule: times[2] }
}

// Compiles a schedule, and checks all the parity of one run.
fn verified(plan: Schedule, bits: BitMatrix, edit memory: Memory, edit rng: Rng) -> Contender {
  program = memory.compile(plan)
  memory.spoil_results(edit rng)
  memory.run(program)
  if not memory.has_parity(bits) { panic("a run on random data gave the wrong parity") }
  Contender { program }
}

// They take turns, so that a busy moment on the machine doesn't fall on just one.
fn race(edit contenders: [Contender], edit memory: Memory) {
  started = Clock.monotonic()
  for _ in 0..most_rounds {
    for edit contender in contenders {
      before = FineClock.nanos()
      memory.run(contender.program)
      contender.fastest = min(contender.fastest, FineClock.nanos() - before)
    }

    if Clock.monotonic() - started >= enough_time { break }
  }
}
