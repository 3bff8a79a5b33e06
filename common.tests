import ./eitherway { Drawing, Relationship }
import ./engine/formula { measurement_at }
import ./engine/plain { evaluate }

const a = measurement_at(0)
const b = measurement_at(1)
const c = measurement_at(2)

// Whether the routines can solve for each of the values, given the others.
fn all_agree(routines: [Routine], values: [F64]) -> Bool {
  for unknown, expected in values {
    var drawing = Drawing.new()
    for at, value in values {
      measurement = drawing.measure("m{at}", 1.0)
      if at != unknown { _ = drawing.pin(measurement, value, :required) }
    }

    _ = drawing.relate(Relationship("tested", routines))
    if drawing.value(measurement_at(u32(unknown))) != expected { return false }
  }

  true
}

test "each ready-made relationship says the same thing in every direction" {
  expect all_agree(equal(a, b), [7.0, 7.0])
  expect all_agree(sum(a, b, c), [7.0, 3.0, 4.0])
  expect all_agree(product(a, b, c), [12.0, 3.0, 4.0])
  expect all_agree(right_triangle(a, b, c), [5.0, 3.0, 4.0])
}

test "a hypotenuse that's too short or negative leaves no triangle" {
  expect evaluate(other_leg(a, b), [each(2.0, -5.0), each(3.0, -3.0)]).is_nan()
}
