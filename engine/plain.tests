// The plain way to work out a formula, which the bytecode is tested against.
import ./formula { Formula, Token, compute }
import ./packed { each_token }
import ./relationship { Relationship }

pub fn formula_for(relationship: Relationship, output: u32) -> Formula {
  var tokens = List<Token>()
  each_token(relationship.formulas, relationship.members, output, token => tokens.push(token))
  Formula { tokens }
}

pub fn evaluate(formula: Formula, values: [F64]) -> F64 {
  var stack = List<F64>()
  for token in formula.tokens {
    match token {
      :measurement(index) => stack.push(values[index])
      :number(number) => stack.push(number)
      :apply(op) => {
        right = stack.remove(stack.size - 1)
        left = if op.operands == 2 { stack.remove(stack.size - 1) } else { right }
        stack.push(compute(op, left, right))
      }
    }
  }

  [answer] = stack else panic("a formula leaves one value")
  answer
}
