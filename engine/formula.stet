// Arithmetic on measurements, built by calls, as in `stack.over(seat_angle.tan())`.

// Refers to a measurement. Use it only with the drawing that it came from. A drawing numbers its
// measurements from 0, so `index` can be used for a list of your own.
pub type Measurement { pub readonly index: u32 }

pub Measurement is Equal

pub fn measurement_at(index: u32) -> Measurement { Measurement { index } }

// The instruction set, which formulas and bytecode share.
pub table Op | operands: Int {
  add        | 2
  subtract   | 2
  multiply   | 2
  divide     | 2
  min        | 2
  max        | 2
  hypot      | 2
  atan2      | 2
  with_sign  | 2
  square     | 1
  negate     | 1
  abs        | 1
  sqrt       | 1
  sin        | 1
  cos        | 1
  tan        | 1
  asin       | 1
  acos       | 1
  atan       | 1
}

// An operation with one operand ignores `right`.
pub inline fn compute(op: Op, left: F64, right: F64) -> F64 {
  match op {
    :add => left + right
    :subtract => left - right
    :multiply => left * right
    :divide => left / right
    :min => min(left, right)
    :max => max(left, right)
    :hypot => left.hypot(right)
    :atan2 => left.atan2(right)
    :with_sign => with_sign(left, right)
    :square => left * left
    :negate => -left
    :abs => left.abs()
    :sqrt => left.sqrt()
    :sin => left.sin()
    :cos => left.cos()
    :tan => left.tan()
    :asin => left.asin()
    :acos => left.acos()
    :atan => left.atan()
  }
}

// Unlike `copysign`, this counts −0 as positive, and never returns it.
inline fn with_sign(size: F64, sign: F64) -> F64 {
  claim if sign < 0.0 { not (result > 0.0) } else { not (result < 0.0) }
  claim if size.is_nan() { result.is_nan() } else { result.abs() == size.abs() }

  if sign < 0.0 { 0.0 - size.abs() } else { size.abs() }
}

internal type Token = measurement(u32) | number(F64) | apply(Op)

// The tokens are in postfix order, so nothing that reads a formula has to recurse.
pub type Formula { internal tokens: List<Token> }

// Whatever can stand in a formula: a measurement, a number or another formula.
pub trait Term { formula(take self) -> Formula }

pub Formula is Term {
  fn formula(take self) -> Formula { self }
}

pub Measurement is Term {
  fn formula(take self) -> Formula { Formula { tokens: [:measurement(@index)] } }
}

pub F64 is Term {
  fn formula(take self) -> Formula { Formula { tokens: [:number(self)] } }
}

pub fn Term.plus(take self, take other: any Term) -> Formula { binary(:add, self, other) }
pub fn Term.minus(take self, take other: any Term) -> Formula { binary(:subtract, self, other) }
pub fn Term.times(take self, take other: any Term) -> Formula { binary(:multiply, self, other) }
pub fn Term.over(take self, take other: any Term) -> Formula { binary(:divide, self, other) }
pub fn Term.at_most(take self, take other: any Term) -> Formula { binary(:min, self, other) }
pub fn Term.at_least(take self, take other: any Term) -> Formula { binary(:max, self, other) }
pub fn Term.hypot(take self, take other: any Term) -> Formula { binary(:hypot, self, other) }
pub fn Term.squared(take self) -> Formula { unary(:square, self) }
pub fn Term.negated(take self) -> Formula { unary(:negate, self) }
pub fn Term.abs(take self) -> Formula { unary(:abs, self) }
pub fn Term.sqrt(take self) -> Formula { unary(:sqrt, self) }

// Angles are in radians. `rise.atan2(run)` is the angle of a slope.
pub fn Term.sin(take self) -> Formula { unary(:sin, self) }
pub fn Term.cos(take self) -> Formula { unary(:cos, self) }
pub fn Term.tan(take self) -> Formula { unary(:tan, self) }
pub fn Term.asin(take self) -> Formula { unary(:asin, self) }
pub fn Term.acos(take self) -> Formula { unary(:acos, self) }
pub fn Term.atan(take self) -> Formula { unary(:atan, self) }
pub fn Term.atan2(take self, take run: any Term) -> Formula { binary(:atan2, self, run) }
pub fn Term.to_radians(take self) -> Formula { binary(:multiply, self, 1.0.to_radians()) }
pub fn Term.to_degrees(take self) -> Formula { binary(:multiply, self, 1.0.to_degrees()) }

pub type Routine {
  internal target: Measurement,
  internal formula: Formula,
  keeps_sign: Bool = false,
}

// The routine that works out this measurement from a formula of the others.
pub fn Measurement.from(self, take formula: any Term) -> Routine {
  Routine { target: self, formula: formula.formula() }
}

// The formula only gives the size, and the measurement keeps the sign that it had just before the
// edit or the drag. Zero counts as positive.
pub fn Routine.keeping_sign(take self) -> Routine { Routine { ..self, keeps_sign: true } }

// Visits all that the routine works out. Nothing else in a plan writes its target, so reading that
// gives the value from when the plan was linked, at every move of a drag.
internal inline fn Routine.each_token(self, visit: fn(Token)) {
  for token in @formula.tokens { visit(token) }
  if @keeps_sign {
    visit(:measurement(@target.index))
    visit(:apply(:with_sign))
  }
}

fn unary(op: Op, take operand: any Term) -> Formula {
  var built = operand.formula()
  built.tokens.push(:apply(op))
  built
}

fn binary(op: Op, take left: any Term, take right: any Term) -> Formula {
  var built = left.formula()
  built.tokens.extend(right.formula().tokens)
  built.tokens.push(:apply(op))
  built
}
