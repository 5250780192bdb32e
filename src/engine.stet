// Runs a schedule on real bytes. A buffer is a packet, and a stripe is one packet for each input
// and each output. The whole schedule runs on one stripe before the next, so that what it works on
// stays in the nearest cache, and every stripe uses the same scratch packets.
import random { Rng }
import ./matrix { BitMatrix }
import ./schedule { Schedule }

// A packet fits in 12 of AVX2's 16 registers, so a step loads each source once and stores once.
// It's an array of 64-byte rows because a flat array of this size would be kept on the stack.
const rows = 6
pub const packet_bytes = 64 * rows

type Packet = [[u64; 8]; rows]

const zeros: Packet = [[u64(0); 8]; rows]

// The scratch packets come first, and then each stripe's inputs and outputs.
pub type Memory { inputs: Size, outputs: Size, scratch: Size, stripes: Size, packets: List<Packet> }

// Returns random data, with room for this schedule's outputs and scratch.
pub fn Memory.random(plan: Schedule, stripes: Size, edit rng: Rng) -> Memory {
  count = plan.scratch + stripes * (plan.inputs + plan.outputs)
  packets = List.filled_by(count, _ => random_packet(edit rng))
  Memory { inputs: plan.inputs, outputs: plan.outputs, scratch: plan.scratch, stripes, packets }
}

fn random_packet(edit rng: Rng) -> Packet {
  var packet = zeros
  for edit row in packet {
    for edit word in row { word = rng.next() }
  }

  packet
}

fn Memory.stripe_size(self) -> Size { @inputs + @outputs }

fn Memory.first_input(self, stripe: Size) -> Size { @scratch + stripe * @stripe_size() }

// Fills the outputs and the scratch with noise, so that a run can't pass on an earlier one's work.
pub fn Memory.spoil_results(edit self, edit rng: Rng) {
  noise = random_packet(edit rng)
  @packets[..@scratch].fill(noise)
  for stripe in 0..@stripes {
    @packets[@first_input(stripe) + @inputs..@first_input(stripe + 1)].fill(noise)
  }
}

// Whether every output is the XOR of its row's inputs. This is the plain version of a run.
pub fn Memory.has_parity(self, bits: BitMatrix) -> Bool {
  for stripe in 0..@stripes {
    first = @first_input(stripe)
    for output, columns in bits.rows {
      var sum = zeros
      for column in columns {
        for row in 0..rows {
          for k in 0..8 { sum[row][k] ^= @packets[first + column][row][k] }
        }
      }

      if sum != @packets[first + @inputs + output] { return false }
    }
  }

  true
}

// A schedule as one flat list. Each step is its number of sources, its sources and its target, and
// a buffer is given by the index that its packet has for the first stripe.
pub type Program { code: List<u32>, prefetches_per_step: Size }

pub fn Memory.compile(self, plan: Schedule) -> Program {
  require plan.inputs == @inputs, plan.outputs == @outputs, plan.scratch <= @scratch
  require plan.steps.size > 0

  size = @stripe_size()
  var code = List<u32>()
  for step in plan.steps {
    code.push(u32(step.sources.size))
    for buffer in step.sources + [step.target] {
      code.push(u32(if buffer < size { @scratch + buffer } else { buffer - size }))
    }
  }

  Program { code, prefetches_per_step: size.ceil_div(plan.steps.size) }
}

pub fn Memory.run(edit self, program: Program) {
  (scratch, size) = (u32(@scratch), @stripe_size())
  for stripe in 0..@stripes {
    run_stripe(program, edit @packets, scratch, stripe * size, size)
  }
}

simd fn run_stripe(
  program: Program,
  edit packets: [Packet],
  scratch: u32,
  offset: Size,
  size: Size,
) {
  code = program.code[..]
  next_stripe = Int(scratch) + offset + size
  var at: Size = 0, prefetched = 0
  while at < code.size {
    end = at + 1 + code[at]
    var sum = [[u64(0); 8]; rows]
    for buffer in code[at + 1..end] {
      source = packets[locate(buffer, scratch, offset)]
      for row in 0..rows {
        for k in 0..8 { sum[row][k] ^= source[row][k] }
      }
    }

    edit target = packets[locate(code[end], scratch, offset)]
    for row in 0..rows {
      for k in 0..8 { target[row][k] = sum[row][k] }
    }

    at = end + 1

    // The processor can't predict a schedule's order, so without this, data that isn't in a cache
    // takes twice as long.
    if prefetched < size {
      for n in 0..program.prefetches_per_step { packets.prefetch(next_stripe + prefetched + n) }
      prefetched += program.prefetches_per_step
    }
  }
}

inline fn locate(buffer: u32, scratch: u32, offset: Size) -> Int {
  Int(buffer) + if buffer >= scratch { offset } else { 0 }
}
