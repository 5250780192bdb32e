// Runs a schedule on real bytes. A buffer is a packet, and a stripe is one packet for each input
// and each output. The whole schedule runs on one stripe before the next, so that what it works on
// stays in the nearest cache, and every stripe uses the same scratch packets.
import random { Rng }
import ./matrix { BitMatrix }
import ./packets { Ahead, add, packet_words, store }
import ./parity { Checker }
import ./schedule { Schedule }

pub const packet_bytes = 8 * packet_words

// The scratch packets come first, and then each stripe's inputs and outputs. The outputs and the
// scratch hold noise before a run that's checked, so that it can't pass on an earlier one's work.
pub type Memory {
  inputs: Size,
  outputs: Size,
  scratch: Size,
  pub readonly stripes: Size,
  words: List<u64>,
}

// About how much a core takes at a time, when it fills or checks the memory.
const batch_words = 1 << 19

// Returns random data, with room for this schedule's outputs and scratch.
pub fn Memory.random(plan: Schedule, stripes: Size, edit rng: Rng) -> Memory {
  count = plan.scratch + stripes * (plan.inputs + plan.outputs)
  seed = rng.next()
  var words = List.filled(count * packet_words, u64(0))
  words.parallel_chunks(batch_words, (start, edit batch) => {
    var stream = random.stream(seed, start)
    packets.fill_at_random(edit batch, packets.random_packet(edit stream))
  })

  Memory { inputs: plan.inputs, outputs: plan.outputs, scratch: plan.scratch, stripes, words }
}

fn Memory.stripe_size(self) -> Size { @inputs + @outputs }

pub spec fn Memory.has_right_parity(self, bits: BitMatrix) -> Bool {
  @scratch * packet_words <= @words.size
    and parity.are_right(@words[@scratch * packet_words..], bits)
}

// Whether every output is the XOR of its row's inputs. It leaves noise in place of the results.
pub fn Memory.take_parity(edit self, bits: BitMatrix, edit rng: Rng) -> Bool {
  require bits.columns == @inputs, bits.rows.size == @outputs
  claim if result { (old self).has_right_parity(bits) }

  noise = packets.random_packet(edit rng)
  for index in 0..@scratch {
    invariant every n in @scratch * packet_words..@words.size { @words[n] == (old @words)[n] }

    store(edit @words, index, noise)
  }

  batch = batch_words.round_up(@stripe_size() * packet_words)
  Checker.new(bits).take_in_batches(edit @words[@scratch * packet_words..], batch, noise)
}

// With a pass per XOR, each XOR reads two buffers and writes one, as a library that only XORs two
// buffers would do it. With a pass per step, all of a step's sources are added up in registers.
pub type Passes = per_xor | per_step

// A schedule as one flat list. Each step is its number of sources, its target and its sources, and
// a buffer is given by the index that its packet has for the first stripe.
pub type Program { code: List<u32>, pub readonly sources: Int, pub readonly xors: Int }

pub fn Memory.compile(self, plan: Schedule) -> Program {
  require plan.inputs == @inputs, plan.outputs == @outputs, plan.scratch <= @scratch

  sources = plan.steps.sum(step => step.sources.size)
  var code = List<u32>()
  code.reserve_exact(2 * plan.steps.size + sources)
  for step in plan.steps {
    code.push(u32(step.sources.size))
    code.push(@packet_of(step.target))
    for buffer in step.sources { code.push(@packet_of(buffer)) }
  }

  Program { code, sources, xors: plan.xors() }
}

fn Memory.packet_of(self, buffer: Size) -> u32 {
  size = @stripe_size()
  u32(if buffer < size { @scratch + buffer } else { buffer - size })
}

pub fn Memory.run(edit self, program: Program, passes: Passes) {
  // Both ways give the same parity, so no check of it would notice if they were swapped.
  claim if passes is :per_xor { run_by_step never called } else { run_by_xor never called }

  size = @stripe_size()
  work = if passes is :per_xor { program.xors } else { program.sources }
  for stripe in 0..@stripes {
    place = Place { scratch: u32(@scratch), offset: stripe * size }
    ahead = Ahead.new(@scratch + place.offset + size, size, work)
    match passes {
      :per_xor => run_by_xor(program.code, edit @words, place, ahead)
      :per_step => run_by_step(program.code, edit @words, place, ahead)
    }
  }
}

simd fn run_by_step(code: [u32], edit words: [u64], place: Place, start: Ahead) {
  var at: Size = 0, ahead = copy start
  while at < code.size {
    (target, sources) = (code[at + 1], code[at + 2..at + 2 + code[at]])
    var sum = packets.zeros()
    for source in sources {
      add(edit sum, words, place.locate(source))
      ahead.advance(words)
    }

    store(edit words, place.locate(target), sum)
    at += 2 + sources.size
  }
}

simd fn run_by_xor(code: [u32], edit words: [u64], place: Place, start: Ahead) {
  var at: Size = 0, ahead = copy start
  while at < code.size {
    (target, sources) = (place.locate(code[at + 1]), code[at + 2..at + 2 + code[at]])
    at += 2 + sources.size
    if sources.size < 2 {
      var copied = packets.zeros()
      for source in sources { add(edit copied, words, place.locate(source)) }
      store(edit words, target, copied)
      continue
    }

    var so_far = place.locate(sources[0])
    for source in sources[1..] {
      var sum = packets.zeros()
      add(edit sum, words, so_far)
      add(edit sum, words, place.locate(source))
      store(edit words, target, sum)
      so_far = target
      ahead.advance(words)
    }
  }
}

// Where a stripe's buffers are. All but the scratch packets are `offset` further on than the first
// stripe's.
data Place { scratch: u32, offset: Size }

inline fn Place.locate(self, packet: u32) -> Int {
  Int(packet) + if packet >= @scratch { @offset } else { 0 }
}
