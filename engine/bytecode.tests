import random

const odd_values = [0.0, -0.0, 1.0, -1.0, 0.5, 5e-324, 1e-160, 3e8, 1e16, 1e308, F64.infinity()]

fn any_value(edit rng: random.Rng) -> F64 {
  if rng.below(4) == 0 { odd_values[rng.below(odd_values.size)] } else { 4.0 * rng.float() - 2.0 }
}

test "a batched program gives the same answers and the same listing" (seed: u64) {
  var rng = random.new(seed), plain = Program.new(), spare = Program.new()
  size = 1 + rng.below(300)
  plain.reset(size, none)

  // Reading only the first few registers makes wide batches, and reading any makes narrow ones.
  reach = 1 + rng.below(size)
  ops = Op.all[rng.below(Op.all.size)..].first_items(1 + rng.below(Op.all.size))
  for at in 0..size {
    if rng.below(2) == 0 { _ = plain.add_constant(any_value(edit rng)) }
    count = min(reach, plain.registers.size)
    op = ops[rng.below(ops.size)]
    register = plain.add_instruction(op, u32(rng.below(count)), u32(rng.below(count)))
    plain.add_store(u32(at), register)
  }

  var batched = copy plain
  batched.batch(edit spare)
  expect batched.listing(at => "m{at}") == plain.listing(at => "m{at}")
  var expected = List.filled(size, 0.0), values = copy expected
  for _ in 0..4 {
    input = any_value(edit rng)
    plain.run(input)
    batched.run(input)
    expect batched.impossible() == plain.impossible()
    expect batched.commit(edit values).size == plain.commit(edit expected).size
    expect values.map(value => value.bits()) == expected.map(value => value.bits())
  }
}

test "the check catches each way that batches can differ from their code" {
  steps: [(Op, u32)] = [(:sin, 1), (:sin, 2), (:cos, 3), (:cos, 5)]
  code = steps.map(((op, to)) => Instruction { op, to, left: 0, right: 0 })
  sines = Batch { op: :sin, end: 2 }
  rest = Batch { op: none, end: 4 }
  expect check_batches([sines, rest], code)
  expect not check_batches([sines], code)
  expect not check_batches([Batch { op: :sin, end: 3 }, rest], code)
  expect not check_batches([sines, Batch { op: :cos, end: 4 }], code)
}
