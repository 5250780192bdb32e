// The symbolic check, which decides whether a schedule may be printed. Nothing that proposes a
// schedule is proved, but this is: a schedule passes just if it's right for all data.
import parallel
import ./matrix { BitMatrix }
import ./schedule { Schedule, Step }

// XOR treats each bit of a buffer separately, so the claims follow just one bit of every buffer.
// A memory lists those bits.
pub spec fn bit_of(memory: [Bool], buffer: Int) -> Bool {
  0 <= buffer < memory.size and memory[buffer]
}

pub spec fn xor_of(buffers: [Int], memory: [Bool]) -> Bool {
  last = buffers.last() else return false
  xor_of(buffers[..buffers.size - 1], memory) != bit_of(memory, last)
}

// The memory that these steps leave.
pub spec fn after(steps: [Step], start: [Bool]) -> [Bool] {
  claim result.size == start.size

  last = steps.last() else return start
  before = after(steps[..steps.size - 1], start)
  if last.target >= before.size { return before }
  before[..last.target] + [xor_of(last.sources, before)] + before[last.target + 1..]
}

// The start is any memory at all, so it also covers what's left over in outputs and scratch.
pub spec fn computes(plan: Schedule, bits: BitMatrix) -> Bool {
  every start: List<Bool> {
    every row in 0..bits.rows.size {
      if start.size == plan.inputs + plan.outputs + plan.scratch {
        bit_of(after(plan.steps, start), plan.inputs + row) == xor_of(bits.rows[row], start)
      }
    }
  }
}

// The step writes to no input and uses only the schedule's buffers. It reads its target first if at
// all, so taking its XORs one at a time doesn't overwrite a source that's still to come.
pub spec fn is_safe(step: Step, inputs: Int, buffers: Int) -> Bool {
  inputs <= step.target < buffers
    and (every source in step.sources { source < buffers })
    and (every i in 1..step.sources.size { step.sources[i] != step.target })
}

pub spec fn is_right(plan: Schedule, bits: BitMatrix) -> Bool {
  plan.inputs == bits.columns
    and plan.outputs == bits.rows.size
    and (every step in plan.steps {
      is_safe(step, plan.inputs, plan.inputs + plan.outputs + plan.scratch)
    })
    and computes(plan, bits)
}

pub fn passes(plan: Schedule, bits: BitMatrix) -> Bool {
  claim result == is_right(plan, bits)

  if plan.inputs != bits.columns or plan.outputs != bits.rows.size { return false }
  buffers = plan.buffers()
  if not plan.steps.all(step => step_is_safe(step, plan.inputs, buffers)) { return false }
  verdicts = parallel.filled_by(bits.rows.size, row => {
    ends_as(plan.steps, buffers, plan.inputs + row, bits.rows[row])
  })

  not verdicts.has(false)
}

fn step_is_safe(step: Step, inputs: Size, buffers: Int) -> Bool {
  claim result == is_safe(step, inputs, buffers)

  if not (inputs <= step.target < buffers) { return false }
  for i, source in step.sources {
    if source >= buffers or (i > 0 and source == step.target) { return false }
  }

  true
}

// Whether the output ends as the XOR of what the wanted buffers held at the start. This keeps a
// formula for the output, as a mark on each buffer that's in it. Going from the last step to the
// first, it replaces a marked target by the step's sources, and a buffer that's marked twice
// cancels out.
fn ends_as(steps: [Step], buffers: Size, output: Size, wanted: [Size]) -> Bool {
  require output < buffers
  claim result == always_ends_as(steps, buffers, output, wanted)

  var marks = List.filled(buffers, false)
  proof unmarked_is_zero(marks, buffers)
  flip(edit marks, output)
  for at, step in reverse steps {
    invariant every start: List<Bool> {
      if start.size == buffers {
        bit_of(after(steps, start), output) == marked_xor(marks, after(steps[..at], start), buffers)
      }
    }

    undo(edit marks, step)
  }

  flip_all(edit marks, wanted)
  wrong = marks.find(true) else return true

  // A memory in which just that buffer is set gives the wrong output.
  spec witness = only_set(wrong, buffers)
  proof unmarked_is_zero(only_set(-1, buffers), buffers)
  proof one_term_differs(marks, witness, only_set(-1, buffers), witness, wrong, buffers)
  prove bit_of(after(steps, witness), output) != xor_of(wanted, witness)
  false
}

spec fn always_ends_as(steps: [Step], buffers: Int, output: Int, wanted: [Size]) -> Bool {
  every start: List<Bool> {
    if start.size == buffers { bit_of(after(steps, start), output) == xor_of(wanted, start) }
  }
}

spec fn only_set(buffer: Int, buffers: Int) -> List<Bool> {
  range_list(0, buffers).map(other => other == buffer)
}

// Turns a formula about the memory after this step into one about the memory before it.
fn undo(edit marks: [Bool], step: Step) {
  claim every memory: List<Bool> {
    if memory.size == marks.size {
      marked_xor(marks, memory, marks.size)
        == marked_xor(old marks, after([step], memory), marks.size)
    }
  }

  is_marked = marks[step.target]
  prove every memory: List<Bool> {
    if memory.size == marks.size {
      (marked_xor(marks, after([step], memory), marks.size)
          != marked_xor(marks, memory, marks.size))
        == (is_marked and xor_of(step.sources, memory) != memory[step.target])
    }
  } by {
    one_term_differs(marks, after([step], memory), marks, memory, step.target, marks.size)
  }

  if is_marked {
    flip(edit marks, step.target)
    flip_all(edit marks, step.sources)
  }
}

fn flip_all(edit marks: [Bool], buffers: [Size]) {
  claim every memory: List<Bool> {
    marked_xor(marks, memory, marks.size)
      == (marked_xor(old marks, memory, marks.size) != xor_of(buffers, memory))
  }

  for buffer in buffers { flip(edit marks, buffer) }
}

fn flip(edit marks: [Bool], buffer: Size) {
  claim every memory: List<Bool> {
    marked_xor(marks, memory, marks.size)
      == (marked_xor(old marks, memory, marks.size) != bit_of(memory, buffer))
  } by {
    one_term_differs(marks, memory, old marks, memory, buffer, marks.size)
  }

  marks[buffer] = not marks[buffer]
}

// The value of a formula: the XOR of the marked buffers, among the first `count`.
spec fn marked_xor(marks: [Bool], memory: [Bool], count: Int) -> Bool {
  count > 0 and marked_xor(marks, memory, count - 1) != term(marks, memory, count - 1)
}

spec fn term(marks: [Bool], memory: [Bool], buffer: Int) -> Bool {
  bit_of(marks, buffer) and bit_of(memory, buffer)
}

proof fn unmarked_is_zero(marks: [Bool], count: Int) {
  require not marks.has(true)
  claim every memory: List<Bool> { not marked_xor(marks, memory, count) }

  if count > 0 { unmarked_is_zero(marks, count - 1) }
}

proof fn one_term_differs(a: [Bool], in_a: [Bool], b: [Bool], in_b: [Bool], at: Int, count: Int) {
  require every i in 0..count { i == at or term(a, in_a, i) == term(b, in_b, i) }
  claim (marked_xor(a, in_a, count) != marked_xor(b, in_b, count))
    == (0 <= at < count and term(a, in_a, at) != term(b, in_b, at))

  if count > 0 { one_term_differs(a, in_a, b, in_b, at, count - 1) }
}

pub proof fn same_buffers_same_xor(buffers: [Int], a: [Bool], b: [Bool]) {
  require every buffer in buffers { bit_of(a, buffer) == bit_of(b, buffer) }
  claim xor_of(buffers, a) == xor_of(buffers, b)

  if buffers.size > 0 { same_buffers_same_xor(buffers[..buffers.size - 1], a, b) }
}
