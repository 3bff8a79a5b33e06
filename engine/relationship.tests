import ./formula { Term, measurement_at }
import ./plain { evaluate }

const a = measurement_at(0)
const b = measurement_at(1)
const c = measurement_at(2)

test "a relationship has its targets, and then what it only reads" {
  relationship = Relationship("scale", [c.from(b.times(a).plus(a)), b.from(c.over(a).minus(1.0))])
  expect relationship.members == [2, 1, 0]
  expect evaluate(relationship.formula_for(1), [2.0, 0.0, 8.0]) == 3.0
}

test "routines that couldn't run in a plan are refused" {
  expect Relationship("empty", []) fails :no_routines
  expect Relationship("twice", [a.from(b), a.from(c)]) fails :solved_twice(Measurement { index: 0 })
  expect Relationship("stale", [b.from(b.plus(1.0))]) fails :reads_its_target(Measurement {
    index: 1,
  })
}
