// A frame builder's afternoon: first from a rider's fit, and then from a tube that's already cut.
import eitherway { Adjustment, Change, Drawing, Goal }
import ./frame

fn show(drawing: Drawing, title: Str, changes: [Change]) {
  Console.print(title)
  for change in changes {
    name = drawing.name(change.measurement).pad_end(12)
    origin = if drawing.source(change.measurement) is :relationship(by) {
      "by {by}"
    } else {
      "pinned"
    }

    Console.print("  {name}{change.value.to_fixed(1).pad_start(7)}  {origin}")
  }

  for yielded in drawing.yielded_pins() {
    Console.print("  The pin on {drawing.name(yielded)} has given way.")
  }
}

fn main() {
  var drawing = Drawing.new()
  bike = frame.draw(edit drawing)
  for part in [bike.fork, bike.rake, bike.wheel_radius] {
    _ = drawing.pin(part, drawing.value(part), :required)
  }

  for choice in [bike.stack, bike.head_angle, bike.drop] {
    _ = drawing.pin(choice, drawing.value(choice), :strong)
  }

  _ = drawing.pin(bike.seat_angle, 73.5, :weak)
  var changes = drawing.pin(bike.reach, 392.0, :medium)
  show(drawing, "The rider needs a reach of 392.", changes)

  changes = drawing.pin(bike.top_tube, 550.0, :required)
  show(drawing, "\nThe top tube is already cut to 550.", changes)

  for stack in [570.0, 575.0] {
    changes = drawing.drag(bike.stack, stack)
    show(drawing, "\nDragging the stack to {stack}.", changes)
  }

  Console.print("\nEach move of that drag runs:")
  for line in drawing.listing() { Console.print("  {line}") }
  _ = drawing.release()

  Console.print("\nDragging the chainstay to 60.")
  _ = drawing.drag(bike.chainstay, 60.0) catch refusal { Console.print("  Refused: {refusal}.") }

  Console.print("\nKeeping the head tube from 100 to 220, and dragging the stack to 380.")
  drawing.set_limits(bike.head_tube, 100.0, 220.0)
  _ = drawing.drag(bike.stack, 380.0) catch :outside_limits(breach) {
    Console.print(
      "  Refused: {breach.name} would be {breach.value.to_fixed(1)}, and its limit is {breach.limit}."
    )
  }

  Console.print("\nInsisting on the seat angle, the head tube and the down tube too.")
  for fixed in [bike.seat_angle, bike.head_tube, bike.down_tube] {
    _ = drawing.pin(fixed, drawing.value(fixed), :required) catch refusal {
      Console.print("  Refused {drawing.name(fixed)}: {refusal}.")
    }
  }

  changes = drawing.seek([Goal(bike.down_tube, 600.0)], [Adjustment(bike.head_angle, 68.0, 76.0)])
  show(drawing, "\nSeeking the head angle that fits a down tube of 600 instead.", changes)
}
