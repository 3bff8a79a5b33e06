import ./formula { Term, measurement_at }
import ./plain { evaluate, formula_for }

const a = measurement_at(0)
const b = measurement_at(1)
const c = measurement_at(2)

test "a relationship has its targets, and then what it only reads" {
  relationship = Relationship("scale", [c.from(b.times(a).plus(a)), b.from(c.over(a).minus(1.0))])
  expect relationship.members == [2, 1, 0]
  expect evaluate(formula_for(relationship, 1), [2.0, 0.0, 8.0]) == 3.0
}

test "formulas come back as they were packed, however many members there are" {
  var total = 0.5.formula()
  for at in 2..each(3, 111, 112, 20_000) { total = total.plus(measurement_at(u32(at)).atan()) }
  relationship = Relationship("wide", [b.from(a.negated()), a.from(total)])
  expect formula_for(relationship, 0) == total and formula_for(relationship, 1) == a.negated()
}

test "routines that couldn't run in a plan are refused" {
  expect Relationship("empty", []) fails :no_routines
  expect Relationship("twice", [a.from(b), a.from(c)]) fails :solved_twice(Measurement { index: 0 })
  expect Relationship("stale", [b.from(b.plus(1.0))]) fails :reads_its_target(Measurement {
    index: 1,
  })
}
