import eitherway { Adjustment, Change, Goal, Limits, Pin, Refusal }
import random
import ../engine/plain_drawing { Edit, PlainDrawing }

fn expect_near(drawing: Drawing, measurement: Measurement, expected: F64) {
  expect drawing.value(measurement).is_near(expected, 1e-6)
}

// Lays the frame out as points, from the top of the head tube down, and measures between them.
fn expect_frame_closes(drawing: Drawing, frame: Frame) {
  (x, y) = (drawing.value(frame.reach), drawing.value(frame.stack))
  head = drawing.value(frame.head_angle).to_radians()
  (along_x, along_y) = (head.cos(), -head.sin())
  tube = drawing.value(frame.head_tube)
  expect_near(drawing, frame.down_tube, (x + tube * along_x).hypot(y + tube * along_y))

  axis = tube + drawing.value(frame.fork)
  rake = drawing.value(frame.rake)
  (axle_x, axle_y) = (x + axis * along_x - rake * along_y, y + axis * along_y + rake * along_x)
  expect_near(drawing, frame.front, axle_x)
  expect_near(drawing, frame.drop, axle_y)
  to_ground = (axle_y - drawing.value(frame.wheel_radius) - y) / along_y
  expect_near(drawing, frame.trail, x + to_ground * along_x - axle_x)

  seat_x = -y / drawing.value(frame.seat_angle).to_radians().tan()
  rear_x = axle_x - drawing.value(frame.wheelbase)
  expect_near(drawing, frame.setback, -seat_x)
  expect_near(drawing, frame.top_tube, x - seat_x)
  expect_near(drawing, frame.rear, -rear_x)
  expect_near(drawing, frame.chainstay, rear_x.hypot(axle_y))
}

// Makes the edits to a plain drawing of the frame, which has to refuse the last in just this way.
fn expect_plainly_impossible(edits: [Edit], name: Str) {
  var drawing = Drawing.new(), plain = PlainDrawing.new()
  frame = measure(edit drawing)
  for part in frame.all() { plain.measure(drawing.name(part), drawing.value(part)) }
  _ = plain.perform(:relate(relationships(frame)))
  for action in edits[..edits.size - 1] { _ = plain.perform(action) }
  expect plain.perform(edits[edits.size - 1]) fails :impossible(found) and found == name
}

// Returns the measurements that had no answer. Even a nudge can bring back a pin that's far off.
fn nudge_each_part(seed: u64) -> List<Text> {
  var rng = random.new(seed), drawing = Drawing.new(), impossible = List<Text>()
  frame = draw(edit drawing)
  var parts = frame.all()
  rng.shuffle(edit parts)
  var edits = parts.map(part => Edit.pin(part, drawing.value(part), :weak))
  for part in parts { _ = drawing.pin(part, drawing.value(part), :weak) }
  for part in parts {
    start = drawing.value(part)
    for nudge in [0.01, -0.01] {
      move = Edit.drag(part, start + nudge, :strong)
      _ = drawing.drag(part, start + nudge) catch :impossible(name) {
        expect_plainly_impossible(edits + [move], name)
        impossible.push(name)
        continue
      }

      edits.push(move)
      expect drawing.value(part) == start + nudge
      expect_frame_closes(drawing, frame)
    }

    _ = drawing.release()
    edits.push(:release)
    expect_frame_closes(drawing, frame)
  }

  impossible
}

test "the frame closes whatever is pinned and whatever is dragged" (seed: u64) {
  _ = nudge_each_part(seed)
}

test "a nudge is refused if it would leave the rear triangle open" {
  expect nudge_each_part(5_403_970_347_877_311_056) == ["drop", "drop"]
}

fn shown(drawing: Drawing, parts: [Measurement]) -> Text {
  parts.map(part => drawing.value(part).to_fixed(2)).join(" ")
}

// The bottom bracket is above the axles, as on a BMX, and the drop is left free to move.
fn with_a_rise() -> (Drawing, Frame) {
  var drawing = Drawing.new()
  frame = draw(edit drawing)
  _ = drawing.pin(frame.drop, -20.0, :weak)
  _ = drawing.pin(frame.rear, 399.75, :required)
  _ = drawing.unpin(frame.drop)
  expect shown(drawing, [frame.chainstay, frame.head_tube]) == "400.25 255.49"
  (drawing, frame)
}

test "a rise stays a rise when the chainstay is dragged" {
  var (drawing, frame) = with_a_rise()
  expect drawing.drag(frame.chainstay, 400.25) == []
  expect shown(drawing, [frame.drop, frame.head_tube]) == "-20.00 255.49"
  _ = drawing.drag(frame.chainstay, 409.75)
  expect shown(drawing, [frame.drop, frame.head_tube]) == "-89.97 328.66"
  expect drawing.release() == []
}

test "a rise survives touching zero during a drag, but not being left there" {
  var (drawing, frame) = with_a_rise()
  _ = drawing.drag(frame.chainstay, 409.75)
  expect shown(drawing, [frame.drop]) == "-89.97"
  _ = drawing.drag(frame.chainstay, 399.75)
  expect drawing.value(frame.drop).bits() == 0.0.bits()
  expect drawing.drag(frame.chainstay, 399.0) fails :impossible("drop")
  _ = drawing.drag(frame.chainstay, 400.25)
  expect shown(drawing, [frame.drop]) == "-20.00"

  _ = drawing.drag(frame.chainstay, 399.75)
  _ = drawing.release()
  _ = drawing.drag(frame.chainstay, 400.25)
  expect shown(drawing, [frame.drop]) == "20.00"
}

// The reach's pin gives way to the front center, and no drop would fit if it came back.
fn in_a_long_drag(own: Pin? = none) -> (Drawing, Frame) {
  var drawing = Drawing.new()
  frame = draw(edit drawing)
  _ = drawing.pin(frame.wheelbase, 987.0, :strong)
  _ = drawing.pin(frame.chainstay, 410.0, :weak)
  _ = drawing.pin(frame.reach, 385.0, :medium)
  if own is some(pin) { _ = drawing.pin(frame.front, pin.value, pin.strength) }
  _ = drawing.drag(frame.front, 605.0, :strong)
  expect shown(drawing, [frame.reach, frame.drop]) == "430.09 148.92"
  (drawing, frame)
}

const left_pin = Pin { value: 605.0, strength: :strong }

test "a release that can't spring back leaves an ordinary pin, in place of any other" {
  var (drawing, frame) = in_a_long_drag(each(none, Pin { value: 584.0, strength: :weak }))
  expect drawing.release() == []
  expect drawing.pin_of(frame.front) == left_pin and drawing.source(frame.front) == :pin
  expect drawing.pin_of(frame.reach) == Pin { value: 385.0, strength: :medium }
  expect drawing.yielded_pins() == [frame.reach]
  expect drawing.pin_of(frame.stack) is none
  expect drawing.unpin(frame.front) fails :impossible("drop")
  expect drawing.unpin(frame.reach) == []
  expect drawing.unpin(frame.front) == []
}

test "a pin elsewhere ends a drag that can't spring back" {
  var (drawing, frame) = in_a_long_drag()
  moved = drawing.pin(frame.seat_angle, 74.0, :medium).map(change => change.measurement)
  expect moved == [frame.seat_angle, frame.setback, frame.top_tube]
  expect shown(drawing, moved) == "74.00 162.62 592.71"
  expect drawing.pin_of(frame.front) == left_pin
}

test "another drag ends a drag that can't spring back" {
  var (drawing, frame) = in_a_long_drag()
  for (angle, length) in [(74.0, "592.71"), (75.0, "582.05")] {
    _ = drawing.drag(frame.seat_angle, angle)
    expect shown(drawing, [frame.top_tube]) == length
    expect drawing.pin_of(frame.front) == left_pin
  }
}

test "an edit that's refused either way leaves no pin, and the drag in force" {
  var (drawing, frame) = in_a_long_drag()
  expect drawing.pin(frame.chainstay, -1.0, :required) fails :impossible("drop")
  expect drawing.pin_of(frame.front) is none and drawing.source(frame.front) == :drag
  _ = drawing.drag(frame.front, 583.0)
  _ = drawing.release()
  expect shown(drawing, [frame.reach, frame.front]) == "385.00 584.08"
  expect drawing.pin_of(frame.front) is none
}

test "an edit that clears the way for springing back leaves no pin" {
  var (drawing, frame) = in_a_long_drag()
  expect drawing.unpin(frame.reach) == []
  expect drawing.pin_of(frame.front) is none and drawing.source(frame.front) == :free
}

test "a drag that's refused either way gets through once its value fits with the pin" {
  var (drawing, frame) = in_a_long_drag()
  for _ in 0..2 {
    expect drawing.drag(frame.wheelbase, 2000.0) fails :impossible("drop")
  }

  expect drawing.pin_of(frame.front) is none and drawing.source(frame.front) == :drag
  expect drawing.drag(frame.wheelbase, 987.0) == []
  expect drawing.pin_of(frame.front) == left_pin
}

fn pin_all(edit drawing: Drawing, pins: [(Measurement, F64)]) {
  for (part, value) in pins { _ = drawing.pin(part, value, :required) }
}

fn with_the_parts(has_drop: Bool = true) -> (Drawing, Frame) {
  var (drawing, frame) = with_the_fork_and_wheel()
  if has_drop { pin_all(edit drawing, [(frame.drop, 70.0)]) }
  pin_all(edit drawing, [(frame.chainstay, 410.0)])
  (drawing, frame)
}

fn with_the_rider() -> (Drawing, Frame) {
  var (drawing, frame) = with_the_parts()
  pin_all(edit drawing, [(frame.reach, 385.0), (frame.stack, 565.0), (frame.seat_angle, 73.5)])
  (drawing, frame)
}

fn with_cut_tubes(has_drop: Bool) -> (Drawing, Frame) {
  var (drawing, frame) = with_the_parts(has_drop)
  pin_all(edit drawing, [
    (frame.head_tube, 150.0),
    (frame.top_tube, 550.0),
    (frame.seat_angle, 74.0),
  ])
  (drawing, frame)
}

fn head_angles(frame: Frame) -> Adjustment { Adjustment(frame.head_angle, 68.0, 76.0) }
fn seat_angles(frame: Frame) -> Adjustment { Adjustment(frame.seat_angle, 70.0, 78.0) }

fn listed(drawing: Drawing, changes: [Change]) -> List<Text> {
  changes.map(change => "{drawing.name(change.measurement)} {change.value.to_fixed(2)}")
}

test "a seek finds the head angle that clears the toes" {
  var (drawing, frame) = with_the_rider()
  expect drawing.pin(frame.front, 595.0, :required) fails :conflict(_)
  changes = drawing.seek([Goal(frame.front, 595.0)], [head_angles(frame)])
  expect listed(drawing, changes) == [
    "head angle 71.81",
    "head tube 165.82",
    "front center 595.00",
    "down tube 597.32",
    "trail 64.34",
    "wheelbase 998.98",
  ]
  expect_frame_closes(drawing, frame)
  found = Pin { value: drawing.value(frame.head_angle), strength: :strong }
  expect drawing.pin_of(frame.head_angle) == found and drawing.pin_of(frame.front) is none
  expect drawing.seek([Goal(frame.front, 595.0)], [head_angles(frame)]) == []

  before = frame.all().map(part => (drawing.value(part), drawing.pin_of(part)))
  expect drawing.seek([Goal(frame.front, 700.0)], [head_angles(frame)]) fails :no_answer([
    "front center",
  ])
  expect frame.all().map(part => (drawing.value(part), drawing.pin_of(part))) == before
}

test "a seek finds the head angle that joins tubes that are already cut" {
  var (drawing, frame) = with_cut_tubes(has_drop: true)
  expect drawing.pin(frame.down_tube, 600.0, :required) fails :cycle(_)
  _ = drawing.seek([Goal(frame.down_tube, 600.0)], [head_angles(frame)])
  expect shown(drawing, [frame.head_angle, frame.reach, frame.stack]) == "70.42 393.77 544.84"
  expect_frame_closes(drawing, frame)
}

test "a seek copies a frame by adjusting two measurements" {
  var (drawing, frame) = with_cut_tubes(has_drop: false)
  goals = [Goal(frame.down_tube, 600.0), Goal(frame.wheelbase, 990.0)]
  expect drawing.seek(goals, [head_angles(frame)]) fails :unequal_counts
  expect drawing.seek(goals, [
    head_angles(frame),
    Adjustment(frame.wheelbase, 900.0, 1100.0),
  ]) fails :named_twice("wheelbase")
  _ = drawing.seek(goals, [head_angles(frame), Adjustment(frame.drop, 40.0, 100.0)])
  expect shown(drawing, [frame.head_angle, frame.drop, frame.reach, frame.stack])
    == "72.84 73.51 390.25 557.10"
  expect_frame_closes(drawing, frame)
}

test "a seek's pin gives way and displaces others as any pin does" {
  var (drawing, frame) = with_the_rider()
  _ = drawing.pin(frame.trail, 59.0, :medium)
  _ = drawing.pin(frame.front, 600.0, :weak)
  goals = [Goal(frame.front, 595.0)]
  expect drawing.seek(goals, [head_angles(frame)], :weak) fails :conflict(_)
  expect drawing.pin_of(frame.front) == Pin { value: 600.0, strength: :weak }
  expect drawing.seek(goals, [Adjustment(frame.stack, 500.0, 600.0)]) fails :pinned("stack")
  _ = drawing.seek(goals, [head_angles(frame)])
  expect shown(drawing, [frame.head_angle]) == "71.81"
  expect drawing.yielded_pins() == [frame.trail] and drawing.pin_of(frame.front) is none
  _ = drawing.unpin(frame.head_angle)
  expect shown(drawing, [frame.head_angle, frame.trail, frame.front]) == "72.66 59.00 586.67"
}

test "a rise stays a rise in a seek whose range is mostly impossible" {
  var (drawing, frame) = with_a_rise()
  _ = drawing.seek([Goal(frame.head_tube, 300.0)], [Adjustment(frame.chainstay, 300.0, 450.0)])
  expect shown(drawing, [frame.chainstay, frame.drop]) == "404.62 -62.57"
}

test "a goal moves even if it would have stayed still" {
  var drawing = Drawing.new()
  frame = draw(edit drawing)
  _ = drawing.pin(frame.top_tube, 550.0, :weak)
  _ = drawing.unpin(frame.top_tube)
  changes = drawing.seek([Goal(frame.top_tube, 560.0)], [seat_angles(frame)])
  expect listed(drawing, changes) == ["seat angle 72.79", "setback 175.00", "top tube 560.00"]
}

test "a seek ends a drag that can't spring back, unless it finds no answer either way" {
  var (drawing, frame) = in_a_long_drag()
  expect drawing.seek([Goal(frame.top_tube, 100.0)], [seat_angles(frame)]) fails :no_answer([
    "top tube",
  ])
  expect drawing.pin_of(frame.front) is none and drawing.source(frame.front) == :drag
  changes = drawing.seek([Goal(frame.top_tube, 590.0)], [seat_angles(frame)])
  expect listed(drawing, changes) == ["seat angle 74.25", "setback 159.91", "top tube 590.00"]
  expect drawing.pin_of(frame.front) == left_pin
}

test "a seek that clears the way for springing back leaves no pin" {
  var (drawing, frame) = in_a_long_drag()
  _ = drawing.seek([Goal(frame.drop, 80.0)], [Adjustment(frame.reach, 380.0, 440.0)])
  expect drawing.pin_of(frame.front) is none
  expect_frame_closes(drawing, frame)
}

test "a seek leaves no pin if the drag can spring back, even one that would give it an answer" {
  var (drawing, frame) = with_the_parts()
  _ = drawing.pin(frame.stack, 565.0, :required)
  _ = drawing.pin(frame.reach, 385.0, :medium)
  _ = drawing.pin(frame.head_angle, 73.0, :required)
  _ = drawing.drag(frame.front, 620.0)
  (goals, narrow) = ([Goal(frame.top_tube, 588.0)], [Adjustment(frame.seat_angle, 73.0, 74.0)])
  expect drawing.seek(goals, narrow) fails :no_answer(["top tube"])
  expect drawing.pin_of(frame.front) is none and drawing.source(frame.front) == :drag
  _ = drawing.pin(frame.front, 620.0, :strong)
  expect drawing.seek(goals, narrow) succeeds
}

fn with_the_fork_and_wheel() -> (Drawing, Frame) {
  var drawing = Drawing.new()
  frame = draw(edit drawing)
  pin_all(edit drawing, [(frame.fork, 370.0), (frame.rake, 45.0), (frame.wheel_radius, 340.0)])
  (drawing, frame)
}

fn any_ordinary_frame(edit rng: random.Rng) -> Drawing {
  var (drawing, frame) = with_the_fork_and_wheel()
  for (part, low, high) in [
    (frame.reach, 340.0, 480.0),
    (frame.stack, 490.0, 660.0),
    (frame.head_angle, 64.0, 76.0),
    (frame.seat_angle, 70.0, 78.0),
    (frame.drop, 30.0, 100.0),
    (frame.chainstay, 395.0, 460.0),
  ] {
    _ = drawing.pin(part, low + (high - low) * rng.float(), :required)
  }

  drawing
}

// Takes six of the usual twelve from some other frame, pins a few, and seeks the rest by adjusting
// as many others. Returns whether the seek found an answer, or none if there may not be one.
fn copy_a_frame(edit rng: random.Rng, goal_count: Size) -> Bool? {
  original = any_ordinary_frame(edit rng)
  var (drawing, frame) = with_the_fork_and_wheel()
  unusual = [frame.fork, frame.rake, frame.wheel_radius, frame.setback, frame.rear]
  var parts = frame.all().filter(part => not unusual.has(part))
  rng.shuffle(edit parts)
  goals = parts[..goal_count].map(part => Goal(part, original.value(part)))
  adjusted = parts[6..6 + goal_count].map(part => {
    width = if part == frame.head_angle or part == frame.seat_angle { 8.0 } else { 80.0 }
    (value, below) = (original.value(part), width * rng.float())
    Adjustment(part, value - below, value + (width - below))
  })

  pins = parts[goal_count..6].map(part => (part, original.value(part)))
  pin_all(edit drawing, pins) catch _ { return none }

  // The original's own values are an answer, unless that would take another root or another sign.
  var told = copy drawing
  exact = parts[6..6 + goal_count].map(
    part => Adjustment(part, original.value(part), original.value(part))
  )
  _ = told.seek(goals, exact) catch _ { return none }

  _ = drawing.seek(goals, adjusted) catch :no_answer(_) { return false }
  expect goals.all(goal => (drawing.value(goal.measurement) - goal.target).abs() <= 0.000001)
  expect adjusted.all(range => range.low <= drawing.value(range.measurement) <= range.high)
  expect_frame_closes(drawing, frame)
  true
}

// The seed is fixed, since the search is allowed to miss now and then.
test "a seek copies ordinary frames from any six knowns" {
  var rng = random.new(0), copied = 0
  goal_count = each(1..=4)
  while copied < 500 {
    is_found = copy_a_frame(edit rng, goal_count) else continue
    expect is_found
    copied += 1
  }
}

fn first_drawn() -> (Drawing, Frame) {
  var drawing = Drawing.new()
  frame = draw(edit drawing)
  (drawing, frame)
}

// The edit has to be refused for a limit. Returns the name, the value and the limit.
fn breach_of(action: fn() -> List<Change> fails Refusal) -> Text {
  _ = action() catch :outside_limits(breach) {
    return "{breach.name} {breach.value.to_fixed(2)} {breach.limit}"
  }

  panic("the edit should be refused")
}

test "a drag is refused while it would make the head tube too short" {
  var (drawing, frame) = first_drawn()
  drawing.set_limits(frame.head_tube, 100.0, 220.0)
  expect breach_of(() => drawing.drag(frame.stack, 380.0)) == "head tube -32.08 100"
  expect shown(drawing, [frame.stack, frame.head_tube]) == "565.00 161.38"
  _ = drawing.drag(frame.stack, 520.0)
  expect shown(drawing, [frame.head_tube]) == "114.32"
  expect breach_of(() => drawing.drag(frame.stack, 500.0)) == "head tube 93.41 100"
  expect shown(drawing, [frame.stack, frame.head_tube]) == "520.00 114.32"
  _ = drawing.drag(frame.stack, 540.0)
  expect shown(drawing, [frame.head_tube]) == "135.23"
}

test "new limits replace all the old ones, unless they're refused" {
  var (drawing, frame) = first_drawn()
  drawing.set_limits(frame.head_tube, 100.0, 220.0)
  expect drawing.set_limits(frame.head_tube, 200.0, 100.0) fails :backward_range("head tube")
  expect drawing.set_limits(frame.head_tube, lowest: F64.nan()) fails :not_finite("head tube")
  expect drawing.set_limits(frame.head_tube, lowest: 170.0) fails :already_outside(breach)
    and breach.limit == 170.0
  expect drawing.limits_of(frame.head_tube) == Limits { lowest: 100.0, highest: 220.0 }
  drawing.set_limits(frame.head_tube, highest: 180.0)
  expect drawing.limits_of(frame.head_tube) == Limits { lowest: none, highest: 180.0 }
  _ = drawing.drag(frame.stack, 380.0)
  expect shown(drawing, [frame.head_tube]) == "-32.08"
}

test "a limit's end is allowed, and of two that are broken, the older measurement's is named" {
  var (drawing, frame) = first_drawn()
  drawing.set_limits(frame.trail, lowest: 50.0)
  drawing.set_limits(frame.head_angle, 72.0, 74.0)
  _ = drawing.drag(frame.head_angle, 74.0)
  expect shown(drawing, [frame.trail]) == "50.68"
  expect breach_of(() => drawing.drag(frame.head_angle, 74.001)) == "head angle 74.00 74"
  expect breach_of(() => drawing.drag(frame.head_angle, 75.0)) == "head angle 75.00 74"
  expect breach_of(() => drawing.pin(frame.head_angle, 71.0, :required)) == "head angle 71.00 72"
  expect drawing.pin_of(frame.head_angle) is none
}

test "limits that are set or removed during a drag count from its next move" {
  var (drawing, frame) = first_drawn()
  _ = drawing.drag(frame.stack, 600.0)
  drawing.set_limits(frame.head_tube, highest: 200.0)
  expect shown(drawing, [frame.head_tube]) == "197.97" and drawing.source(frame.stack) == :drag
  expect breach_of(() => drawing.drag(frame.stack, 610.0)) == "head tube 208.43 200"
  drawing.remove_limits(frame.head_tube)
  expect drawing.limits_of(frame.head_tube) == Limits {} and drawing.source(frame.stack) == :drag
  _ = drawing.drag(frame.stack, 610.0)
  expect shown(drawing, [frame.head_tube]) == "208.43"
}

test "a pin outside the limits is accepted if it gives way, but can't come back" {
  var (drawing, frame) = with_the_rider()
  _ = drawing.pin(frame.head_angle, 73.0, :required)
  drawing.set_limits(frame.head_tube, 100.0, 220.0)
  expect drawing.pin(frame.head_tube, 90.0, :weak) == []
  expect drawing.yielded_pins() == [frame.head_tube]
  expect breach_of(() => drawing.unpin(frame.stack)) == "head tube 90.00 100"
  expect drawing.pin_of(frame.stack) == Pin { value: 565.0, strength: :required }
}

test "a seek counts a value that breaks a limit as impossible" {
  var (drawing, frame) = with_the_rider()
  drawing.set_limits(frame.trail, highest: 62.0)
  expect drawing.seek([Goal(frame.front, 595.0)], [head_angles(frame)]) fails :no_answer(_)
  _ = drawing.seek([Goal(frame.front, 590.0)], [head_angles(frame)])
  expect shown(drawing, [frame.head_angle, frame.trail]) == "72.32 61.14"
}
