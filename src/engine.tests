import ./optimizer
import ./samples { Sample }
import ./schedule
import ./search { Settings }

fn Memory.word(self, stripe: Int, buffer: Int, at: Int) -> u64 {
  @words[(@scratch + stripe * @stripe_size() + buffer) * packet_words + at]
}

// The slow model of a run, a word at a time.
fn Memory.has_parity(self, bits: BitMatrix) -> Bool {
  for stripe in 0..@stripes {
    for output, columns in bits.rows {
      for at in 0..packet_words {
        var sum = u64(0)
        for column in columns { sum ^= @word(stripe, column, at) }
        if sum != @word(stripe, @inputs + output, at) { return false }
      }
    }
  }

  true
}

test "a run gives the slow model's parity, and leaves the data alone" (sample: Sample) {
  settings = Settings { scratch: 3, freedom: :off, tries: 1, seed: sample.seed }
  found = optimizer.optimize(sample.matrix(), settings)
  expect found.fault is none
  (bits, plan) = (sample.matrix().to_bits(), found.plan)
  var rng = random.new(sample.seed)
  before = Memory.random(plan, 2, edit rng)
  var memory = copy before
  for method in [plan, schedule.direct(bits)] {
    for passes in Passes.all {
      expect not memory.has_parity(bits)
      memory.run(memory.compile(method), passes)
      expect memory.has_parity(bits)
      expect memory.take_parity(bits, edit rng)
    }
  }

  expect not memory.take_parity(bits, edit rng)
  for stripe in 0..2 {
    first = (plan.scratch + stripe * memory.stripe_size()) * packet_words
    end = first + plan.inputs * packet_words
    expect memory.words[first..end] == before.words[first..end]
  }
}

test "a check leaves nothing of the run in the scratch or the outputs" {
  given = samples.cauchy(4, 3, 2)
  found = optimizer.optimize(given, Settings { scratch: 2, freedom: :off, tries: 1, seed: 0 })
  expect found.fault is none and found.plan.scratch > 0
  var rng = random.new(1)
  var memory = Memory.random(found.plan, 2, edit rng)
  memory.run(memory.compile(found.plan), :per_step)
  ran = memory.words
  expect memory.take_parity(given.to_bits(), edit rng)
  changed = List.filled_by(ran.size, n => memory.words[n] != ran[n]).count(is_new => is_new)
  expect changed == (found.plan.scratch + 2 * found.plan.outputs) * packet_words
}

test "one wrong bit at the very end is noticed" {
  bits = samples.cauchy(4, 3, 2).to_bits()
  plan = schedule.direct(bits)
  var rng = random.new(1)

  // The larger size takes more than one batch.
  var memory = Memory.random(plan, each(3, batch_words / (20 * packet_words) + 3), edit rng)
  memory.run(memory.compile(plan), :per_step)
  var spoiled = copy memory
  spoiled.words[spoiled.words.size - 1] ^= 1
  expect memory.take_parity(bits, edit rng) and not spoiled.take_parity(bits, edit rng)
}

// Any schedule would give the right parity for data of zeros.
test "the data is random throughout" {
  var rng = random.new(1)
  stripes = each(3, batch_words / (20 * packet_words) + 3)
  memory = Memory.random(schedule.direct(samples.cauchy(4, 3, 2).to_bits()), stripes, edit rng)
  expect Set.of(memory.words).size == memory.words.size
}
