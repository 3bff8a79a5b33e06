// Joins routines into one program.
//
// Whatever doesn't depend on the input is worked out here, once, and routines share any work that
// they have in common. Operations are never reordered, so the answers are exactly the formulas'.
import ./bytecode { Program, input_register }
import ./formula { Op, compute }
import ./lookup { Lookup }
import ./packed { Packed, each_token }

type Operand = constant(F64) | register(u32)

// It's used again for each program, so that linking takes no time for what an edit leaves alone.
pub type Linker {
  pub program: Program = Program.new(),
  operands: List<Operand> = [],  // By measurement, and only valid for those that are updated.
  constants: Lookup = Lookup.new(),  // Of registers.
  instructions: Lookup = Lookup.new(),  // Of positions in the code.
  stack: List<Operand> = [],
}

pub fn Linker.new() -> Linker { Linker {} }

// Routines will read the measurement `input` from the program's input.
internal fn Linker.start(edit self, measurement_count: Size, input: u32?) {
  @program.reset(measurement_count, input)
  @operands.grow_to(measurement_count, :register(input_register))
  if input is some(measurement) { @operands[measurement] = :register(input_register) }
  @constants.clear()
  @instructions.clear()
}

internal fn Linker.set(edit self, measurement: u32, value: F64) {
  @store(measurement, :constant(value))
}

// The same, but nothing that reads it is worked out ahead, so `adjust` can give it another value.
internal fn Linker.set_adjustable(edit self, measurement: u32, value: F64) {
  register = @program.add_constant(value)
  @store(measurement, :register(register))
}

internal fn Linker.adjust(edit self, measurement: u32, value: F64) {
  require @program.updates(measurement)

  :register(register) = @operands[measurement] else panic("it was set as adjustable")
  @program.set_constant(register, value)
}

// What the measurement would be if the last run were committed to `values`.
internal fn Linker.value_after(self, measurement: u32, values: [F64]) -> F64 {
  if not @program.updates(measurement) { return values[measurement] }
  match @operands[measurement] {
    :constant(value) => value
    :register(register) => @program.registers[register]
  }
}

// A member that the program doesn't update is taken to keep what it has in `values`.
internal fn Linker.solve(edit self, output: u32, formulas: Packed, members: [u32], values: [F64]) {
  each_token(formulas, members, output, token => {
    operand: Operand = match token {
      :measurement(at) => if @program.updates(at) { @operands[at] } else { :constant(values[at]) }
      :number(number) => :constant(number)
      :apply(op) => {
        right = @pop()
        left = if op.operands == 2 { @pop() } else { right }
        @apply(op, left, right)
      }
    }

    @stack.push(operand)
  })

  answer = @pop()
  @store(output, answer)
}

fn Linker.pop(edit self) -> Operand {
  @stack.pop() else panic("a formula has an operand for each operation")
}

fn Linker.apply(edit self, op: Op, left: Operand, right: Operand) -> Operand {
  if left is :constant(a) and right is :constant(b) { return :constant(compute(op, a, b)) }

  a = @register_of(left)
  b = @register_of(right)
  :register(@result_of(op, a, b))
}

fn Linker.result_of(edit self, op: Op, left: u32, right: u32) -> u32 {
  digest = (u64(left) << 32) ^ (u64(right) << 5) ^ u64(Int(op))
  found = @instructions.find_or_add(digest, u32(@program.code.size), at => {
    step = @program.code[at]
    step.op == op and step.left == left and step.right == right
  })

  if found is some(at) { @program.code[at].to } else { @program.add_instruction(op, left, right) }
}

fn Linker.register_of(edit self, operand: Operand) -> u32 {
  match operand {
    :register(register) => register
    :constant(value) => {
      bits = value.bits()
      next = u32(@program.registers.size)
      found = @constants.find_or_add(bits, next, at => @program.registers[at].bits() == bits)
      found else @program.add_constant(value)
    }
  }
}

fn Linker.store(edit self, measurement: u32, operand: Operand) {
  register = match operand {
    :register(register) => register
    :constant(value) => @program.add_constant(value)
  }

  @program.add_store(measurement, register)
  @operands[measurement] = operand
}
