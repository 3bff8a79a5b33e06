// Rearranges a long program so that like instructions run together, with no dispatch between them,
// and the slow ones side by side in vectors. Each still has the same operands, and so the same
// result.
part of bytecode

// The instructions up to `end`, from where the last batch ended. If there's an `op`, they all have
// it, and none reads another's result.
type Batch { op: Op?, end: u32 }

spec fn are_batches_of(batches: [Batch], code: [Instruction]) -> Bool {
  start_of(batches, batches.size) == code.size and every at, batch in batches {
    if batch.op is some(op) { is_batch(op, code, start_of(batches, at), batch.end) }
  }
}

spec fn start_of(batches: [Batch], at: Int) -> Int {
  if 0 < at <= batches.size { batches[at - 1].end } else { 0 }
}

// These instructions all have the operation, and write one stretch of registers.
spec fn is_batch(op: Op, code: [Instruction], start: Int, end: Int) -> Bool {
  0 <= start <= end <= code.size and every at in start..end {
    code[at].op == op and code[at].to == code[start].to + at - start
  }
}

fn check_batches(batches: [Batch], code: [Instruction]) -> Bool {
  claim if result { are_batches_of(batches, code) }

  var start = 0
  for batch in batches {
    if not (start <= batch.end <= code.size) { return false }
    if batch.op is some(op) {
      for at in start..Int(batch.end) {
        if code[at].op != op or code[at].to != code[start].to + (at - start) { return false }
      }
    }

    start = batch.end
  }

  start == code.size
}

// With fewer than these, there's nothing to gain.
const min_batched_program = 64
const min_batch = 3

const lanes = 8

pub fn Program.is_worth_batching(self) -> Bool {
  @code.size >= min_batched_program and @batches.is_empty()
}

// Replaces the program with one that gives the same answers, using the spare one's memory.
pub fn Program.batch(edit self, edit spare: Program) {
  claim @input == old @input and @updated() == (old self).updated()
  claim @stores.size == old @stores.size and not @has_listed_limits
  claim every at, was in old @stores {
    @keeps_constant(old self, was.register, @stores[at].register)
  }

  (order, batches) = @schedule()
  spare.reset(@is_stored.size, @input)

  // The constants go first, so that each batch writes one stretch of registers.
  unplaced = u32.max_value()
  var renamed = List.filled(@registers.size, input_register)
  for step in @code { renamed[step.to] = unplaced }
  for at in 1..renamed.size {
    invariant every done in 1..min(at, renamed.size) {
      spare.keeps_constant(self, done, renamed[done])
    }

    invariant every later in at..renamed.size {
      renamed[later] != unplaced or is_written(@code, later)
    }

    if renamed[at] != unplaced { renamed[at] = spare.add_constant(@registers[at]) }
  }

  for at in order {
    invariant every was, now in renamed { spare.keeps_constant(self, was, now) }

    step = @code[at]
    renamed[step.to] = spare.add_instruction(step.op, renamed[step.left], renamed[step.right])
  }

  for at, store in @stores {
    invariant spare.stores.size == at
    invariant every done, copied in spare.stores {
      copied.measurement == @stores[done].measurement
        and copied.register == renamed[@stores[done].register]
    }

    spare.add_store(store.measurement, renamed[store.register])
  }

  if not check_batches(batches, spare.code) { panic("the batches don't match the code") }
  spare.batches = batches
  spare.first_places = order
  swap(edit self, edit spare)
}

// If a register held a constant, the one that it's become holds the same.
spec fn Program.keeps_constant(self, before: Program, was: Int, now: Int) -> Bool {
  not before.is_constant(was)
    or (@is_constant(now) and identical(@registers[now], before.registers[was]))
}

// What scheduling knows of a register.
type Usage { readers: u32 = 0, writer: u32? = none }

// Returns the instructions' positions in their new order, and the batches. This works back from the
// end, each time taking the operation with the most instructions that nothing left has to read.
fn Program.schedule(self) -> (List<u32>, List<Batch>) {
  var usages = List.filled(@registers.size, Usage {})
  for at, step in @code {
    usages[step.to].writer = u32(at)
    for operand in [step.left, step.right] { usages[operand].readers += 1 }
  }

  var ready = List.filled(Op.all.size, List<u32>())
  for at, step in @code {
    if usages[step.to].readers == 0 { ready[Int(step.op)].push(u32(at)) }
  }

  var order = List.filled(@code.size, u32(0)), batches = List<Batch>(), end = order.size
  while end > 0 {
    most = ready.find_max_by(waiting => waiting.size) else panic("there are operations")
    start = end - ready[most].size
    order[start..end].copy_from(ready[most])
    ready[most].clear()
    op: Op? = if end - start >= min_batch { Op.all[most] } else { none }
    if op is not none or batches.is_empty() or batches.last()?.op is not none {
      batches.push(Batch { op, end: u32(end) })
    }

    for at in order[start..end] {
      for operand in [@code[at].left, @code[at].right] {
        edit usage = usages[operand]
        usage.readers -= 1
        if usage.readers == 0 and usage.writer is some(writer) {
          ready[Int(@code[writer].op)].push(writer)
        }
      }
    }

    end = start
  }

  batches.reverse()
  (order, batches)
}

simd fn execute_batches(code: [Instruction], batches: [Batch], edit registers: [F64]) {
  proved require is_straight_line(code, registers.size), are_batches_of(batches, code)
  claim has_run(code, code.size, old registers, registers)

  var start: u32 = 0
  for number, batch in batches {
    invariant start == start_of(batches, number)
    invariant has_run(code, start, old registers, registers)

    steps = code[start..batch.end]
    start = batch.end
    if batch.op is some(op) {
      first = Int(steps[0].to)
      execute_batch(op, steps, registers[..first], edit registers[first..first + steps.size])
    } else {
      execute(steps, edit registers)
    }
  }
}

spec fn is_result(op: Op, step: Instruction, known: [F64], value: F64) -> Bool {
  step.left < known.size
    and step.right < known.size
    and identical(value, compute(op, known[step.left], known[step.right]))
}

spec fn are_results(op: Op, steps: [Instruction], known: [F64], results: [F64]) -> Bool {
  results.size == steps.size and every at, step in steps { is_result(op, step, known, results[at]) }
}

// Each arm gets a loop of its own, in which the operation is a constant.
inline fn execute_batch(op: Op, steps: [Instruction], known: [F64], edit results: [F64]) {
  claim are_results(op, steps, known, results)

  match op {
    :add => in_turn(:add, steps, known, edit results)
    :subtract => in_turn(:subtract, steps, known, edit results)
    :multiply => in_turn(:multiply, steps, known, edit results)
    :divide => in_turn(:divide, steps, known, edit results)
    :min => in_turn(:min, steps, known, edit results)
    :max => in_turn(:max, steps, known, edit results)
    :hypot => in_lanes(:hypot, steps, known, edit results)
    :atan2 => in_lanes(:atan2, steps, known, edit results)
    :with_sign => in_turn(:with_sign, steps, known, edit results)
    :square => in_turn(:square, steps, known, edit results)
    :negate => in_turn(:negate, steps, known, edit results)
    :abs => in_turn(:abs, steps, known, edit results)
    :sqrt => in_lanes(:sqrt, steps, known, edit results)
    :sin => in_lanes(:sin, steps, known, edit results)
    :cos => in_lanes(:cos, steps, known, edit results)
    :tan => in_lanes(:tan, steps, known, edit results)
    :asin => in_lanes(:asin, steps, known, edit results)
    :acos => in_lanes(:acos, steps, known, edit results)
    :atan => in_lanes(:atan, steps, known, edit results)
  }
}

inline fn in_turn(op: Op, steps: [Instruction], known: [F64], edit results: [F64]) {
  require results.size == steps.size
  claim are_results(op, steps, known, results)

  for at, step in steps {
    results[at] = compute(op, known[step.left], known[step.right])
  }
}

// Any lanes that are left over repeat the last instruction.
inline fn in_lanes(op: Op, steps: [Instruction], known: [F64], edit results: [F64]) {
  require results.size == steps.size
  claim are_results(op, steps, known, results)

  for start in 0..steps.size by lanes {
    invariant every at in 0..min(start, steps.size) { is_result(op, steps[at], known, results[at]) }

    var lefts = [0.0; lanes], rights = [0.0; lanes]
    for lane in 0..lanes {
      step = steps[min(start + lane, steps.size - 1)]
      lefts[lane] = known[step.left]
      rights[lane] = known[step.right]
    }

    for lane in 0..lanes { lefts[lane] = compute(op, lefts[lane], rights[lane]) }
    for lane in 0..lanes { results[min(start + lane, steps.size - 1)] = lefts[lane] }
  }
}
