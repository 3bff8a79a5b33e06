// Straight-line bytecode: a list of instructions with no jumps, over a file of registers.
//
// A program works in its own registers, and only `commit` touches the drawing's values. So a run
// that goes wrong has nothing to undo.
import ./formula { Measurement, Op, compute, measurement_at }
import ./limits { Limits, has_limits, limits_at }

part batches, watch

// A measurement whose value is no longer what it was, and its new value.
pub data Change { measurement: Measurement, value: F64 }

// Holds the one value that differs from run to run.
internal const input_register: u32 = 0

internal data Instruction { op: Op, to: u32, left: u32, right: u32 }
internal data Store { measurement: u32, register: u32 }

// A register that's neither the input nor written by an instruction holds a constant.
pub type Program {
  // The measurement that the input stands for, which is never stored.
  pub readonly input: u32? = none,
  internal readonly registers: List<F64> = [0.0],
  internal readonly code: List<Instruction> = [],
  internal readonly stores: List<Store> = [],
  is_stored: List<Bool> = [],  // By measurement.

  // These are empty until the code is batched. Then it's listed by where each instruction first
  // was.
  batches: List<Batch> = [],
  first_places: List<u32> = [],

  // The stores, and the input, whose measurements have limits. They're listed when first needed.
  limited: List<Store> = [],
  has_listed_limits: Bool = false,
}
  // Instructions write ever higher registers and read only lower ones. So no register is written
  // twice, or read before it's written.
  claim is_straight_line(@code, @registers.size)
  claim input_register < @registers.size
  claim @batches.is_empty() or are_batches_of(@batches, @code)

  // No measurement is stored twice.
  claim every at, store in @stores {
    store.measurement < @is_stored.size
      and @is_stored[store.measurement]
      and store.register < @registers.size
      and @input != store.measurement
      and every earlier in 0..at { @stores[earlier].measurement != store.measurement }
  }

  claim every at, is_stored in @is_stored { not is_stored or has_store(@stores, at) }

spec fn has_store(stores: [Store], measurement: Int) -> Bool {
  any store in stores { store.measurement == measurement }
}

spec fn is_straight_line(code: [Instruction], register_count: Int) -> Bool {
  every at, step in code {
    step.left < step.to
      and step.right < step.to
      and step.to < register_count
      and every earlier in 0..at { code[earlier].to < step.to }
  }
}

// The same in all but the registers that each run fills in afresh, and the list of what's limited.
pub spec fn Program.is_as_it_was(self, before: Program) -> Bool {
  @input == before.input
    and @code == before.code
    and @stores == before.stores
    and @is_stored == before.is_stored
    and @batches == before.batches
    and @first_places == before.first_places
    and @registers.size == before.registers.size
    and every at in 1..@registers.size {
      is_written(@code, at) or identical(@registers[at], before.registers[at])
    }
}

spec fn is_written(code: [Instruction], register: Int) -> Bool {
  any step in code { step.to == register }
}

pub fn Program.new() -> Program { Program {} }

// Empties the program, and keeps its memory.
internal fn Program.reset(edit self, measurement_count: Size, input: u32?) {
  claim @input == input

  for store in @stores { @is_stored[store.measurement] = false }
  @is_stored.grow_to(measurement_count, false)
  @stores.clear()
  @code.clear()
  @batches.clear()
  @first_places.clear()
  @has_listed_limits = false
  @registers.truncate(1)
  @input = input
}

// Whether the code so far gives the measurement a new value.
internal fn Program.updates(self, measurement: u32) -> Bool {
  @is_stored[measurement] or @input == measurement
}

// The measurements that a run gives new values, in the order that they're worked out.
pub spec fn Program.updated(self) -> [u32] {
  stored = @stores.map(store => store.measurement)
  if @input is some(input) { [input] + stored } else { stored }
}

internal fn Program.list_updated(self, edit updated: List<u32>) {
  claim updated == @updated()

  updated.clear()
  if @input is some(input) { updated.push(input) }
  for store in @stores { updated.push(store.measurement) }
}

internal spec fn Program.stores_to(self, measurement: Int) -> Bool {
  has_store(@stores, measurement)
}

// Whatever the input, no run gives the measurement another value.
internal spec fn Program.only_stores(self, measurement: Int, value: F64) -> Bool {
  every store in @stores {
    store.measurement != measurement or @always_holds(store.register, value)
  }
}

spec fn Program.always_holds(self, register: Int, value: F64) -> Bool {
  @is_constant(register) and @registers[register] == value
}

spec fn Program.is_constant(self, register: Int) -> Bool {
  0 < register < @registers.size and not is_written(@code, register)
}

// Pins are set before any routine is joined, so their constants come before all the results.
internal fn Program.is_preset(self, register: u32, value: F64) -> Bool {
  claim if result { @always_holds(register, value) }

  if @code.first() is some(step) and step.to <= register { return false }
  register != input_register and @registers[register] == value
}

// Returns a new register that holds the value.
internal fn Program.add_constant(edit self, value: F64) -> u32 {
  register = u32(@registers.size)
  @registers.push(value)
  register
}

internal fn Program.set_constant(edit self, register: u32, value: F64) {
  @registers[register] = value
}

// Returns a new register that will hold the result.
internal fn Program.add_instruction(edit self, op: Op, left: u32, right: u32) -> u32 {
  require left < @registers.size, right < @registers.size, @batches.is_empty()

  to = @add_constant(0.0)
  @code.push(Instruction { op, to, left, right })
  to
}

// Says that a register has a measurement's new value.
internal fn Program.add_store(edit self, measurement: u32, register: u32) {
  require register < @registers.size, not @updates(measurement)

  @is_stored[measurement] = true
  @stores.push(Store { measurement, register })
}

spec fn has_result(step: Instruction, registers: [F64]) -> Bool {
  max(step.to, max(step.left, step.right)) < registers.size
    and identical(registers[step.to], compute(step.op, registers[step.left], registers[step.right]))
}

// The first `count` instructions have their results, and no other register has changed.
spec fn has_run(code: [Instruction], count: Int, before: [F64], after: [F64]) -> Bool {
  before.size == after.size
    and (every at, step in code { at >= count or has_result(step, after) })
    and every at in 0..after.size { is_written(code, at) or identical(after[at], before[at]) }
}

pub fn Program.run(edit self, input: F64) {
  claim @is_as_it_was(old self)
  claim identical(@registers[input_register], input)
  claim every step in @code { has_result(step, @registers) }

  @registers[input_register] = input
  if @batches.is_empty() {
    execute(@code, edit @registers)
  } else {
    execute_batches(@code, @batches, edit @registers)
  }
}

fn execute(code: [Instruction], edit registers: [F64]) {
  proved require is_straight_line(code, registers.size)
  claim has_run(code, code.size, old registers, registers)

  for step in code {
    registers[step.to] = compute(step.op, registers[step.left], registers[step.right])
  }
}

// What a run leaves in the registers, even a refused one, makes no difference to the next.
pub fn runs_alike(take program: Program, take before: Program, input: F64) -> ProofOnly<Bool> {
  proved require program.is_as_it_was(before)
  claim result

  program.run(input)
  before.run(input)
  proof results_agree(program.code, program.registers, before.registers, program.registers.size)
  proof_only(program.is_as_it_was(before) and identical(program.registers, before.registers))
}

proof fn results_agree(code: [Instruction], a: [F64], b: [F64], count: Int) {
  require 0 <= count <= a.size, a.size == b.size, is_straight_line(code, a.size)
  require every step in code { has_result(step, a) and has_result(step, b) }
  require every at in 0..a.size { is_written(code, at) or identical(a[at], b[at]) }
  claim every at in 0..count { identical(a[at], b[at]) }

  if count > 0 { results_agree(code, a, b, count - 1) }
}

pub spec fn Program.is_all_finite(self) -> Bool {
  every store in @stores { @registers[store.register].is_finite() }
}

// Its registers hold a run on this input, which gave some measurement no finite value, or one
// outside its limits.
pub spec fn Program.has_failed_on(self, input: F64, limits: [Limits]) -> Bool {
  identical(@registers.get(input_register), some(input))
    and (every step in @code { has_result(step, @registers) })
    and not (@is_all_finite() and @keeps_limits(limits))
}

// Returns the first measurement that the last run gave no finite value.
pub fn Program.impossible(self) -> Measurement? {
  claim (result is none) == @is_all_finite()

  if not @batches.is_empty() and all_finite(@registers) { return none }
  store = try @stores.first_where(store => not @registers[store.register].is_finite())
  measurement_at(store.measurement)
}

// Runs the program, and returns whether each measurement got a finite value within its limits.
pub fn Program.has_answer_for(edit self, input: F64, limits: [Limits]) -> Bool {
  @run(input)
  @impossible() is none and @first_outside(limits) is none
}

pub spec fn are_finite(values: [F64]) -> Bool {
  every value in values { value.is_finite() }
}

simd fn all_finite(values: [F64]) -> Bool {
  claim result == are_finite(values)

  values.count(value => not value.is_finite()) == 0
}

// Apart from the one that's left out, a measurement is listed exactly if it differs, and then just
// once, with its new value.
pub spec fn lists_the_changes(
  changes: [Change],
  before: [F64],
  after: [F64],
  left_out: u32?,
) -> Bool {
  before.size == after.size
    and every position, change in changes {
      at = change.measurement.index
      at < after.size
        and left_out != at
        and identical(change.value, after[at])
        and after[at] != before[at]
        and every earlier in 0..position { changes[earlier].measurement.index != at }
    }
    and every at in 0..after.size {
      after[at] == before[at]
        or identical(after[at], before[at])
        or (left_out is some(skipped) and skipped == at)
        or any change in changes { change.measurement.index == at }
    }
}

// Writes the last run's results, and returns those that differ from what was there.
pub fn Program.commit(self, edit values: [F64]) -> List<Change> {
  claim values.size == (old values).size
  claim lists_the_changes(result, old values, values, @input)
  claim if @is_all_finite() and are_finite(old values) { are_finite(values) }
  claim every store in @stores {
    identical(values.get(store.measurement), some(@registers[store.register]))
  }

  claim every at, value in values { @stores_to(at) or identical(value, (old values)[at]) }

  write_all(@stores, @registers, edit values)
}

// It's given only what it reads, so that a proof can see that the rest makes no difference.
fn write_all(stores: [Store], registers: [F64], edit values: [F64]) -> List<Change> {
  proved require every at, store in stores {
    every earlier in 0..at { stores[earlier].measurement != store.measurement }
  }

  var changes = List<Change>()
  changes.reserve(stores.size)
  for at, store in stores {
    invariant every change in changes {
      every later in at..stores.size { stores[later].measurement != change.measurement.index }
    }

    value = registers[store.register]
    if value != values[store.measurement] {
      changes.push(Change { measurement: measurement_at(store.measurement), value })
    }

    values[store.measurement] = value
  }

  changes
}

// One line for each instruction, and then one for each measurement that's written.
pub fn Program.listing(self, name_of: fn(u32) -> Text) -> List<Text> {
  var operands = @registers.map(value => "{value}"), lines = List<Text>()
  operands[input_register] = "input"
  var code = copy @code
  for at, place in @first_places { code[place] = @code[at] }
  for number, step in code {
    operands[step.to] = "r{number + 1}"
    right = if step.op.operands == 2 { ", {operands[step.right]}" } else { "" }
    lines.push("{operands[step.to]} = {step.op.name} {operands[step.left]}{right}")
  }

  for store in @stores {
    lines.push("{name_of(store.measurement)} = {operands[store.register]}")
  }

  lines
}
