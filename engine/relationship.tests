import ./formula { measurement_at }
import ./plain { evaluate }

const a = measurement_at(0)
const b = measurement_at(1)
const c = measurement_at(2)

test "a relationship has its targets, and then what it only reads" {
  relationship = Relationship("scale", [c.from(b.times(a).plus(a)), b.from(c.over(a).minus(1.0))])
  expect relationship.members == [2, 1, 0]
  expect evaluate(relationship.formula_for(1), [2.0, 0.0, 8.0]) == 3.0
}

test "routines that couldn't run in a plan are refused" {
  expect Relationship("empty", []) fails :no_routines
  expect Relationship("twice", [a.from(b), a.from(c)]) fails :solved_twice(Measurement { index: 0 })
  expect Relationship("stale", [b.from(b.plus(1.0))]) fails :reads_its_target(Measurement {
    index: 1,
  })
}

fn all_agree(routines: [Routine], values: [F64]) -> Bool {
  routines.size == values.size and routines.all(routine => {
    evaluate(routine.formula, values).is_near(values[routine.target.index], 1e-12)
  })
}

test "each ready-made relationship says the same thing in every direction" {
  expect all_agree(equal(a, b), [7.0, 7.0])
  expect all_agree(sum(a, b, c), [7.0, 3.0, 4.0])
  expect all_agree(product(a, b, c), [12.0, 3.0, 4.0])
  expect all_agree(right_triangle(a, b, c), [5.0, 3.0, 4.0])
}

test "a hypotenuse that's too short or negative leaves no triangle" {
  expect evaluate(other_leg(a, b), [each(2.0, -5.0), each(3.0, -3.0)]).is_nan()
}
