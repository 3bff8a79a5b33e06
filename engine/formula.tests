import math { pi }
import ./plain { evaluate }

const x = measurement_at(0)
const y = measurement_at(1)

fn value_of(formula: Formula) -> F64 { evaluate(formula, [3.0, 4.0]) }

fn is_about(formula: Formula, expected: F64) -> Bool { value_of(formula).is_near(expected, 1e-12) }

test "each arithmetic call means what its name says" {
  expect value_of(x.plus(y)) == 7.0
  expect value_of(x.minus(y)) == -1.0
  expect value_of(x.times(y)) == 12.0
  expect value_of(x.over(y)) == 0.75
  expect value_of(x.at_most(y)) == 3.0 and value_of(y.at_most(x)) == 3.0
  expect value_of(x.at_least(y)) == 4.0 and value_of(y.at_least(x)) == 4.0
  expect value_of(x.hypot(y)) == 5.0
  expect value_of(x.squared()) == 9.0
  expect value_of(x.negated()) == -3.0
  expect value_of(x.negated().abs()) == 3.0
  expect value_of(y.sqrt()) == 2.0
}

test "each trigonometric call means what its name says" {
  slope = x.atan2(y)
  expect is_about(slope.sin(), 0.6) and is_about(slope.cos(), 0.8) and is_about(slope.tan(), 0.75)
  expect is_about(x.over(5.0).asin(), value_of(slope))
  expect is_about(y.over(5.0).acos(), value_of(slope))
  expect is_about(x.over(y).atan(), value_of(slope))
  expect is_about(x.times(60.0).to_radians(), pi)
  expect is_about(x.over(x).atan().to_degrees(), 45.0)
}

test "calls apply from left to right, and an argument is worked out as a whole" {
  expect value_of(x.minus(y).times(2.0)) == -2.0
  expect value_of(x.minus(y.times(2.0))) == -5.0
  expect value_of(10.0.minus(x)) == 7.0
}

test "a limit doesn't hide an impossible value" {
  impossible = x.negated().sqrt()
  expect value_of(impossible.at_most(y)).is_nan() and value_of(y.at_most(impossible)).is_nan()
  expect value_of(impossible.at_least(y)).is_nan() and value_of(y.at_least(impossible)).is_nan()
}
