// The lowest and highest values that a measurement may have.

// The ends are included, and either may be missing.
pub data Limits { lowest: F64? = none, highest: F64? = none }

pub spec fn Limits.allows(self, value: F64) -> Bool {
  (@lowest is not some(lowest) or lowest <= value)
    and (@highest is not some(highest) or value <= highest)
}

// `limit` is one of the ends, and the value is on its wrong side.
pub spec fn Limits.is_broken_at(self, limit: F64, value: F64) -> Bool {
  (identical(@lowest, some(limit)) and not (limit <= value))
    or (identical(@highest, some(limit)) and not (value <= limit))
}

// The end that the value is beyond.
pub fn Limits.broken_by(self, value: F64) -> F64? {
  claim (result is none) == @allows(value)
  claim if result is some(limit) { @is_broken_at(limit, value) }

  if @lowest is some(lowest) and not (lowest <= value) { return lowest }
  if @highest is some(highest) and not (value <= highest) { return highest }
  none
}

// A drawing's limits are listed by measurement, but only as far as the last that's been given any.
pub fn limits_at(limits: [Limits], measurement: Int) -> Limits {
  limits.get(measurement) else Limits {}
}

pub fn has_limits(limits: [Limits], measurement: Int) -> Bool {
  Limits { lowest, highest } = limits_at(limits, measurement)
  lowest is not none or highest is not none
}

pub spec fn are_within(limits: [Limits], values: [F64]) -> Bool {
  limits.size <= values.size and every at, own in limits { own.allows(values[at]) }
}

test "the ends are included, exactly" {
  limits = Limits { lowest: 0.0, highest: 1.0 }
  expect limits.broken_by(each(-0.0, 0.0, 0.5, 1.0)) is none
  expect limits.broken_by(-5e-324) == 0.0
  expect limits.broken_by(1.0 + F64.epsilon()) == 1.0
  expect Limits { highest: 1.0 }.broken_by(F64.min_value()) is none
  expect Limits { lowest: 0.0 }.broken_by(F64.max_value()) is none
}
