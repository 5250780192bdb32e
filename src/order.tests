import random
import ./buffers
import ./check
import ./matrix { BitMatrix }
import ./slow_order
import ./slow_pairs
import ./slow_reuse
import ./samples { LargeSample, Sample }

// With no scratch, the search extracts no pairs, so a draft then has no temporaries.
fn draft_of(given: Circuit, limit: Size) -> Draft {
  circuit = given.without_temps(_ => limit == 0)
  rows = circuit.outputs
  Draft {
    inputs: circuit.inputs,
    outputs: rows.size,
    temps: samples.lists_of(circuit.temps),
    rows_with: samples.lists_of(rows).inverted(circuit.inputs + circuit.temps.size),
    reuses: circuit.reuses,
    output_xors: rows.sum(terms => max(terms.size - 1, 0))
      + circuit.reuses.count(reuse => not rows[reuse.output].is_empty()),
  }
}

fn arranged_circuit(circuit: Circuit, limit: Size, edit rng: Rng) -> Circuit {
  arrange(draft_of(circuit, limit), limit, edit rng).circuit()
}

// Each output's inputs, which no change of order may affect.
fn values(circuit: Circuit) -> List<List<Size>> {
  circuit.without_temps(_ => true).outputs.map(terms => terms.sorted())
}

test "chains that are interleaved are taken one at a time" (seed: u8) {
  temps: List<List<Size>> = [[0, 1], [2, 3], [4, 5], [6, 2], [7, 4], [8, 0]]
  tangled = Circuit { inputs: 6, temps, outputs: [[6, 10], [7, 11], [9], [8, 9], [10], [11]] }
  var rng = random.new(seed)
  expect buffers.assign(tangled).scratch == 3
  expect buffers.assign(arranged_circuit(tangled, 3, edit rng)).scratch == 1
}

test "ordering changes neither the values nor the XORs" (sample: Sample) {
  bits = sample.matrix().to_bits()
  var rng = random.new(sample.seed)
  paired = slow_pairs.extract_pairs(Circuit { inputs: bits.columns, outputs: bits.rows }, edit rng)
  arranged = arranged_circuit(paired, paired.temps.size, edit rng)
  expect values(arranged) == bits.rows
  expect buffers.assign(arranged).xors() == buffers.assign(paired).xors()
}

test "a temporary that doesn't fit is spelled out" (seed: u8) {
  both = Circuit { inputs: 4, temps: [[0, 1], [2, 3], [4, 5]], outputs: [[4], [5], [6], [6]] }
  var rng = random.new(seed)
  limit = each(0..=2)
  plan = buffers.assign(arranged_circuit(both, limit, edit rng))
  expect (plan.scratch, plan.xors()) == (limit, [8, 4, 3][limit])
}

fn expect_within_limits(bits: BitMatrix, limit: Size, seed: u32) {
  var rng = random.new(seed)
  paired = slow_pairs.extract_pairs(Circuit { inputs: bits.columns, outputs: bits.rows }, edit rng)
  arranged = arranged_circuit(paired, limit, edit rng)
  plan = buffers.assign(arranged)
  expect values(arranged) == bits.rows and check.passes(plan, bits)
  expect plan.scratch <= limit and plan.xors() <= bits.direct_xors()
}

test "any limit is kept, at no more than the direct cost" (sample: Sample, limit: u8) {
  expect_within_limits(sample.matrix().to_bits(), limit % 6, sample.seed)
}

fn expect_slow_order(bits: BitMatrix, limit: Size, seed: u32) {
  var rng = random.new(seed)
  paired = slow_pairs.extract_pairs(slow_reuse.reuse_outputs(bits, 100), edit rng)
  var slow_rng = copy rng
  arranged = arrange(draft_of(paired, limit), limit, edit rng)
  plan = buffers.assign(slow_order.arrange(paired, limit, edit slow_rng))
  expect buffers.assign(arranged.circuit()) == plan and arranged.xors() == plan.xors()
  expect rng.next() == slow_rng.next()
}

test "the order is the slow model's, and its XORs are the schedule's" (sample: Sample, limit: u8) {
  expect_slow_order(sample.matrix().to_bits(), limit % 8, sample.seed)
}

test "a large matrix keeps to any limit, in the slow model's order" (
  sample: LargeSample,
  limit: u8,
) {
  bits = sample.matrix().to_bits()
  expect_within_limits(bits, limit, sample.seed)
  expect_slow_order(bits, limit, sample.seed)
}

test "only the latest temporaries' readers are considered, when more than a window are alive" {
  bits = samples.cauchy(8, 40, 24).to_bits()
  var rng = random.new(1)
  paired = slow_pairs.extract_pairs(slow_reuse.reuse_outputs(bits, 100), edit rng)
  expect buffers.assign(arranged_circuit(paired, 1000, edit rng)).scratch > window + 1
  expect_slow_order(bits, 1000, 1)
}
