import ./bytecode { Change }
import ./formula { Formula, Term, Token, measurement_at }
import ./limits { Limits }
import ./plain { evaluate }
import ./relationship { Relationship }

const names: List<Text> = ["a", "b", "c", "d"]
const a = measurement_at(0)
const b = measurement_at(1)
const c = measurement_at(2)
const d = measurement_at(3)

// The input stands for measurement 0.
fn started() -> Linker {
  var linker = Linker.new()
  linker.start(4, input: 0)
  linker
}

fn Linker.add(edit self, output: u32, take formula: Formula, values: [F64]) {
  routine = Relationship("routine", [measurement_at(output).from(formula)])
  @solve(output, routine.formulas, routine.members, values)
}

test "work that doesn't depend on the input is done once, and common work is shared" {
  values = [1.0, 9.0, 0.0, 0.0]
  var linker = started()
  linker.add(2, a.times(2.0).sin().plus(b.sqrt()), values)
  linker.add(3, c.over(a.times(2.0).sin()), values)
  expect linker.program.listing(at => names[at]) == [
    "r1 = multiply input, 2",
    "r2 = sin r1",
    "r3 = add r2, 3",
    "r4 = divide r3, r2",
    "c = r3",
    "d = r4",
  ]
}

test "a commit returns only the values that differ" {
  var values = [1.0, 2.0, 3.0, 4.0], linker = started()
  linker.set(1, 2.0)
  linker.add(2, a.at_most(3.0), values)
  linker.add(3, a.plus(b), values)
  var program = take linker.program
  program.run(8.0)
  expect program.commit(edit values) == [Change { measurement: d, value: 10.0 }]
  expect values == [1.0, 2.0, 3.0, 10.0]
}

test "an adjustable value can be changed between runs, and an equal constant stays as it was" {
  values = [1.0, 2.0, 3.0, 4.0]
  var linker = Linker.new()
  linker.start(4, none)
  linker.set_adjustable(0, 2.0)
  linker.add(2, a.times(b), values)
  linker.add(3, b.squared(), values)
  for value in [2.0, 5.0] {
    linker.adjust(0, value)
    linker.program.run(0.0)
    expect List.filled_by(4, at => linker.value_after(u32(at), values))
      == [value, 2.0, 2.0 * value, 4.0]
  }
}

test "the first impossible value is found, and doesn't spoil the next run" {
  values = [1.0, 1.0, 1.0, 1.0]
  var linker = started()
  linker.add(1, a.sqrt(), values)
  linker.add(2, 1.0.over(b), values)
  var program = take linker.program
  program.run(-1.0)
  expect program.impossible() == b
  program.run(0.0)
  expect program.impossible() == c
  program.run(4.0)
  expect program.impossible() is none
}

test "the oldest measurement that's outside its limits is found, and it may be the input" {
  values = [0.0; 4]
  var linker = started()
  linker.add(3, a.times(4.0), values)
  linker.add(1, d.over(2.0), values)
  linker.add(2, b.plus(1.0), values)
  var program = take linker.program
  var limits = [Limits { highest: 10.0 }; 4]
  limits[2] = Limits {}
  program.run(2.5)
  expect program.first_outside(limits) is none
  for (input, expected) in [
    (5.0, Change { measurement: d, value: 20.0 }),
    (6.0, Change { measurement: b, value: 12.0 }),
    (11.0, Change { measurement: a, value: 11.0 }),
  ] {
    program.run(input)
    expect program.first_outside(limits) == expected
  }

  program.run(5.0)
  limits[2].highest = 10.0
  program.forget_limits()
  expect program.first_outside(limits) == Change { measurement: c, value: 11.0 }
}

type Part = read(u8) | number(F64) | apply(Op)

// Makes a formula of any parts, which reads only the first `count` measurements.
fn formula_of(parts: [Part], count: u8) -> Formula {
  var tokens: List<Token> = [:measurement(0)], depth = 1
  for part in parts {
    match part {
      :read(pick) => tokens.push(:measurement(pick % count))
      :number(number) => tokens.push(:number(number))
      :apply(op) => if op.operands <= depth { tokens.push(:apply(op)) } else { continue }
    }

    depth += if part is :apply(op) { 1 - op.operands } else { 1 }
  }

  for _ in 1..depth { tokens.push(:apply(:subtract)) }
  Formula { tokens }
}

test "bytecode gives exactly the formulas' answers, run after run" (
  first: List<Part>,
  second: List<Part>,
  fixed: F64,
  inputs: [F64; 3],
) {
  for_c = formula_of(first, 2)
  for_d = formula_of(second + first, 3)
  var values = [0.0, fixed, 0.0, 0.0], linker = started()
  linker.add(2, for_c, values)
  linker.add(3, for_d, values)
  var program = take linker.program
  for input in inputs {
    var expected = [input, fixed, 0.0, 0.0]
    expected[2] = evaluate(for_c, expected)
    expected[3] = evaluate(for_d, expected)
    program.run(input)
    _ = program.commit(edit values)
    for at in 2..4 {
      expect values[at].bits() == expected[at].bits()
        or (values[at].is_nan() and expected[at].is_nan())
    }
  }
}
