// Straight-line bytecode: a list of instructions with no jumps, over a file of registers.
//
// A program works in its own registers, and only `commit` touches the drawing's values. So a run
// that goes wrong has nothing to undo.
import ./formula { Measurement, Op, compute, measurement_at }

// A measurement whose value is no longer what it was, and its new value.
pub data Change { measurement: Measurement, value: F64 }

// Holds the one value that differs from run to run.
internal const input_register: u32 = 0

type Instruction { op: Op, to: u32, left: u32, right: u32 }
type Store { measurement: u32, register: u32 }

// A register that's neither the input nor written by an instruction holds a constant.
pub type Program {
  registers: List<F64> = [0.0],
  code: List<Instruction> = [],
  stores: List<Store> = [],
}

pub fn Program.new() -> Program { Program {} }

// Returns a new register that holds the value.
internal fn Program.add_constant(edit self, value: F64) -> u32 {
  register = u32(@registers.size)
  @registers.push(value)
  register
}

// Returns a new register that will hold the result.
internal fn Program.add_instruction(edit self, op: Op, left: u32, right: u32) -> u32 {
  require left < @registers.size, right < @registers.size

  to = @add_constant(0.0)
  @code.push(Instruction { op, to, left, right })
  to
}

// Says that a register has a measurement's new value.
internal fn Program.add_store(edit self, measurement: u32, register: u32) {
  require register < @registers.size

  @stores.push(Store { measurement, register })
}

pub fn Program.run(edit self, input: F64) {
  @registers[input_register] = input
  execute(@code, edit @registers)
}

fn execute(code: [Instruction], edit registers: [F64]) {
  for step in code {
    registers[step.to] = compute(step.op, registers[step.left], registers[step.right])
  }
}

// Returns the first measurement that the last run gave no finite value.
pub fn Program.impossible(self) -> Measurement? {
  store = try @stores.first_where(store => not @registers[store.register].is_finite())
  measurement_at(store.measurement)
}

// Writes the last run's results, and returns those that differ from what was there.
pub fn Program.commit(self, edit values: [F64]) -> List<Change> {
  var changes = List<Change>()
  changes.reserve(@stores.size)
  for store in @stores {
    value = @registers[store.register]
    if value != values[store.measurement] {
      changes.push(Change { measurement: measurement_at(store.measurement), value })
    }

    values[store.measurement] = value
  }

  changes
}

// One line for each instruction, and then one for each measurement that's written.
pub fn Program.listing(self, names: [Text]) -> List<Text> {
  var operands = @registers.map(value => "{value}"), lines = List<Text>()
  operands[input_register] = "input"
  for number, step in @code {
    operands[step.to] = "r{number + 1}"
    right = if step.op.operands == 2 { ", {operands[step.right]}" } else { "" }
    lines.push("{operands[step.to]} = {step.op.name} {operands[step.left]}{right}")
  }

  for store in @stores {
    lines.push("{names[store.measurement]} = {operands[store.register]}")
  }

  lines
}
