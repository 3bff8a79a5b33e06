// The lowest and highest values that a measurement may have.

// The ends are included, and either may be missing.
pub data Limits { lowest: F64? = none, highest: F64? = none }

pub fn Limits.is_unlimited(self) -> Bool { @lowest is none and @highest is none }

// The end that the value is beyond.
pub fn Limits.broken_by(self, value: F64) -> F64? {
  if @lowest is some(lowest) and value < lowest { return lowest }
  if @highest is some(highest) and value > highest { return highest }
  none
}

// A drawing's limits are listed by measurement, but only as far as the last that's been given any.
pub fn limits_at(limits: [Limits], measurement: Int) -> Limits {
  limits.get(measurement) else Limits {}
}

test "the ends are included, exactly" {
  limits = Limits { lowest: 0.0, highest: 1.0 }
  expect limits.broken_by(each(-0.0, 0.0, 0.5, 1.0)) is none
  expect limits.broken_by(-5e-324) == 0.0
  expect limits.broken_by(1.0 + F64.epsilon()) == 1.0
  expect Limits { highest: 1.0 }.broken_by(F64.min_value()) is none
  expect Limits { lowest: 0.0 }.broken_by(F64.max_value()) is none
}
