// Joins routines into one program.
//
// Whatever doesn't depend on the input is worked out here, once, and routines share any work that
// they have in common. Operations are never reordered, so the answers are exactly the formulas'.
import ./bytecode { Program, input_register }
import ./formula { Formula, Op, compute }

type Operand = constant(F64) | register(u32)

internal type Linker {
  program: Program,
  operands: List<Operand>,           // Where each measurement's latest value is.
  constants: Map<u64, u32> = Map(),  // The key is the number's bits.
  results: Map<(Op, u32, u32), u32> = Map(),
  stack: List<Operand> = [],
}

// A measurement that the program doesn't write is taken to keep the value that it has here.
// Routines read the measurement `input` from the program's input.
internal fn Linker.new(values: [F64], input: u32?) -> Linker {
  var operands = values.map(value => Operand.constant(value))
  if input is some(measurement) { operands[measurement] = :register(input_register) }
  Linker { program: Program.new(values.size, input), operands }
}

internal fn Linker.has_updated(self, measurement: u32) -> Bool { @program.updates(measurement) }

internal fn Linker.set(edit self, measurement: u32, value: F64) {
  @store(measurement, :constant(value))
}

internal fn Linker.solve(edit self, measurement: u32, formula: Formula) {
  for token in formula.tokens {
    operand: Operand = match token {
      :measurement(index) => @operands[index]
      :number(number) => :constant(number)
      :apply(op) => {
        right = @pop()
        left = if op.operands == 2 { @pop() } else { right }
        @apply(op, left, right)
      }
    }

    @stack.push(operand)
  }

  answer = @pop()
  @store(measurement, answer)
}

internal fn Linker.finish(take self) -> Program { take @program }

fn Linker.pop(edit self) -> Operand {
  @stack.pop() else panic("a formula has an operand for each operation")
}

fn Linker.apply(edit self, op: Op, left: Operand, right: Operand) -> Operand {
  if left is :constant(a) and right is :constant(b) { return :constant(compute(op, a, b)) }

  a = @register_of(left)
  b = @register_of(right)
  :register(@results.get_or_insert_by((op, a, b), () => @program.add_instruction(op, a, b)))
}

fn Linker.register_of(edit self, operand: Operand) -> u32 {
  match operand {
    :register(register) => register
    :constant(value) =>
      @constants.get_or_insert_by(value.bits(), () => @program.add_constant(value))
  }
}

fn Linker.store(edit self, measurement: u32, operand: Operand) {
  register = match operand {
    :register(register) => register
    :constant(value) => @program.add_constant(value)
  }

  @program.add_store(measurement, register)
  @operands[measurement] = operand
}
