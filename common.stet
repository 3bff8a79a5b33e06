// Ready-made routines for common relationships, as in `Relationship("name", sum(total, a, b))`.

pub module

import ./eitherway { Formula, Measurement, Routine, Term }

// The routines for a = b.
pub fn equal(a: Measurement, b: Measurement) -> List<Routine> { [a.from(b), b.from(a)] }

// The routines for total = a + b.
pub fn sum(total: Measurement, a: Measurement, b: Measurement) -> List<Routine> {
  [total.from(a.plus(b)), a.from(total.minus(b)), b.from(total.minus(a))]
}

// The routines for total = a × b.
pub fn product(total: Measurement, a: Measurement, b: Measurement) -> List<Routine> {
  [total.from(a.times(b)), a.from(total.over(b)), b.from(total.over(a))]
}

// The routines for the sides of a right triangle. A short side that's solved for keeps its sign.
pub fn right_triangle(hypotenuse: Measurement, a: Measurement, b: Measurement) -> List<Routine> {
  [
    hypotenuse.from(a.hypot(b)),
    a.from(other_leg(hypotenuse, b)).keeping_sign(),
    b.from(other_leg(hypotenuse, a)).keeping_sign(),
  ]
}

// √(h² − leg²), factored so that a negative hypotenuse has no answer either.
fn other_leg(hypotenuse: Measurement, leg: Measurement) -> Formula {
  hypotenuse.minus(leg.abs()).times(hypotenuse.abs().plus(leg.abs())).sqrt()
}
