// Times a schedule and the direct method on the same random data, with the same engine.
import random { Rng }
import ./engine { Memory, Passes, Program }
import ./matrix { BitMatrix, Matrix }
import ./optimizer { Solution }
import ./schedule

// The fastest run in nanoseconds, with a pass over the buffers for each XOR, and for each step.
// Both are shown, because the direct method gains far more from the second than a schedule does.
pub data Times { by_xor: Int, by_step: Int }

pub data Speeds { bytes: Int, given: Times, scaled: Times, schedule: Times }

// Up to a tebibyte, which is a bound for the arithmetic. Memory will run out first.
pub type DataSize = Int where 1 <= it <= 1 << 40

const most_rounds = 25

// Another round is only begun if it should end within this time.
const enough_time = 1s

// A program, the bits that it has to compute, and its fastest runs so far.
type Method {
  program: Program,
  bits: read BitMatrix,
  fastest: Times = Times { by_xor: Int.max_value(), by_step: Int.max_value() },
}

type WrongParity {}

// The data is rounded up to whole stripes.
pub fn measure(given: Matrix, found: Solution, bytes: DataSize, seed: u64) -> Speeds {
  // It only returns speeds if the race passed all its checks.
  claim race returned _

  measure_with(given, found, bytes, seed, timed_run) catch _ {
    panic("a run on random data gave the wrong parity")
  }
}

// Returns how many nanoseconds the run took.
fn timed_run(edit memory: Memory, program: Program, passes: Passes) -> Int {
  // The clock is read just before the one run, and just after it.
  claim Memory.run.calls.size == 1 and FineClock.nanos.calls.size == 2
  claim before Memory.run(_, ran, how) {
    ran == program and how == passes and FineClock.nanos.calls.size == 1
  }

  before = FineClock.nanos()
  memory.run(program, passes)
  FineClock.nanos() - before
}

// Real times can't tell a test which run they're of, so it passes its own `timed`.
fn measure_with(
  given: Matrix,
  found: Solution,
  bytes: DataSize,
  seed: u64,
  timed: fn(edit Memory, Program, Passes) -> Int,
) -> Speeds {
  stripe_bytes = found.plan.inputs * engine.packet_bytes
  stripes = bytes.ceil_div(stripe_bytes)
  var rng = random.new(seed)
  var memory = Memory.random(found.plan, stripes, edit rng)
  (given_bits, scaled_bits) = (given.to_bits(), found.matrix.to_bits())

  // If the matrix wasn't scaled, there's only one direct method to time.
  var methods = List<Method>()
  if given_bits != scaled_bits {
    methods.push(Method { program: memory.compile(schedule.direct(given_bits)), bits: given_bits })
  }

  methods.push(Method { program: memory.compile(schedule.direct(scaled_bits)), bits: scaled_bits })
  methods.push(Method { program: memory.compile(found.plan), bits: scaled_bits })
  race(edit methods, edit memory, edit rng, timed)
  [.., scaled, planned] = methods else panic("there are at least two methods")
  Speeds {
    bytes: stripes * stripe_bytes,
    given: methods[0].fastest,
    scaled: scaled.fastest,
    schedule: planned.fastest,
  }
}

// They take turns, so that a busy moment on the machine doesn't fall on just one. All the parity
// of each run is checked, and nothing else is running while one is timed.
fn race(
  edit methods: [Method],
  edit memory: Memory,
  edit rng: Rng,
  timed: fn(edit Memory, Program, Passes) -> Int,
) {
  // Each time that counts has had a check of its own, which passed.
  claim before Times.record(_, _, _) {
    last Memory.take_parity returned true
      and Memory.take_parity.calls.size == Times.record.calls.size + 1
  }

  started = Clock.monotonic()
  for round in 1..=most_rounds {
    invariant Memory.take_parity.calls.size == Times.record.calls.size

    for edit method in methods {
      for passes in Passes.all {
        nanos = timed(edit memory, method.program, passes)
        if not memory.take_parity(method.bits, edit rng) { fail WrongParity {} }
        method.fastest.record(passes, nanos)
      }
    }

    spent = Clock.monotonic() - started
    if spent + spent / round > enough_time { break }
  }
}

fn Times.record(edit self, passes: Passes, nanos: Int) {
  edit fastest = if passes is :per_xor { @by_xor } else { @by_step }
  fastest = min(fastest, nanos)
}
