// A road frame's geometry, in millimeters and degrees. Reach and stack go from the bottom bracket
// to the top of the head tube, and tube lengths are center to center.
import eitherway { Drawing, Formula, Measurement, Relationship, Routine, Term }
import eitherway/common { right_triangle, sum }

pub data Frame {
  reach: Measurement,
  stack: Measurement,
  head_angle: Measurement,
  seat_angle: Measurement,
  fork: Measurement,  // From the axle to the crown, along the steering axis.
  rake: Measurement,
  drop: Measurement,
  chainstay: Measurement,
  wheel_radius: Measurement,
  head_tube: Measurement,
  setback: Measurement,  // How far the seat tube has leaned back at the stack's height.
  top_tube: Measurement,
  down_tube: Measurement,
  front: Measurement,  // The level distances from the bottom bracket to the axles.
  rear: Measurement,
  wheelbase: Measurement,
  trail: Measurement,
}

pub fn Frame.all(self) -> List<Measurement> {
  [@reach, @stack, @head_angle, @seat_angle, @fork, @rake, @drop, @chainstay, @wheel_radius].list()
    + [@head_tube, @setback, @top_tube, @down_tube, @front, @rear, @wheelbase, @trail]
}

pub fn draw(edit drawing: Drawing) -> Frame {
  frame = measure(edit drawing)
  _ = drawing.relate_all(relationships(frame))
  frame
}

// The later measurements are the first to move, so the relationships fill in those that start at 0.
// Each name begins with the prefix, which tells a drawing's frames apart.
pub fn measure(edit drawing: Drawing, prefix: Str = "") -> Frame {
  Frame {
    reach: drawing.measure("{prefix}reach", 385.0),
    stack: drawing.measure("{prefix}stack", 565.0),
    head_angle: drawing.measure("{prefix}head angle", 73.0),
    seat_angle: drawing.measure("{prefix}seat angle", 73.5),
    fork: drawing.measure("{prefix}fork", 370.0),
    rake: drawing.measure("{prefix}rake", 45.0),
    drop: drawing.measure("{prefix}drop", 70.0),
    chainstay: drawing.measure("{prefix}chainstay", 410.0),
    wheel_radius: drawing.measure("{prefix}wheel radius", 340.0),
    head_tube: drawing.measure("{prefix}head tube", 0.0),
    setback: drawing.measure("{prefix}setback", 0.0),
    top_tube: drawing.measure("{prefix}top tube", 0.0),
    down_tube: drawing.measure("{prefix}down tube", 0.0),
    front: drawing.measure("{prefix}front center", 0.0),
    rear: drawing.measure("{prefix}rear center", 0.0),
    wheelbase: drawing.measure("{prefix}wheelbase", 0.0),
    trail: drawing.measure("{prefix}trail", 0.0),
  }
}

pub fn relationships(frame: Frame, prefix: Str = "") -> List<Relationship> {
  [
    Relationship("{prefix}seat tube lean", seat_tube_lean(frame)),
    Relationship("{prefix}front end height", front_end_height(frame)),
    Relationship("{prefix}front end length", front_end_length(frame)),
    Relationship("{prefix}down tube span", down_tube_span(frame)),
    Relationship("{prefix}steering", steering(frame)),
    Relationship("{prefix}top tube span", sum(frame.top_tube, frame.reach, frame.setback)),
    Relationship("{prefix}rear triangle", right_triangle(frame.chainstay, frame.rear, frame.drop)),
    Relationship("{prefix}axle to axle", sum(frame.wheelbase, frame.front, frame.rear)),
  ]
}

fn sin(degrees: Measurement) -> Formula { degrees.to_radians().sin() }
fn cos(degrees: Measurement) -> Formula { degrees.to_radians().cos() }
fn tan(degrees: Measurement) -> Formula { degrees.to_radians().tan() }

// stack = setback × tan(seat angle)
fn seat_tube_lean(frame: Frame) -> List<Routine> {
  Frame { stack, setback, seat_angle, .. } = frame
  [
    stack.from(setback.times(tan(seat_angle))),
    setback.from(stack.over(tan(seat_angle))),
    seat_angle.from(stack.atan2(setback).to_degrees()),
  ]
}

// stack = drop + (fork + head tube) × sin(head angle) − rake × cos(head angle)
fn front_end_height(frame: Frame) -> List<Routine> {
  Frame { stack, drop, fork, head_tube, head_angle, rake, .. } = frame
  axis = fork.plus(head_tube)
  rise = axis.times(sin(head_angle)).minus(rake.times(cos(head_angle)))
  needed_axis = stack.minus(drop).plus(rake.times(cos(head_angle))).over(sin(head_angle))
  needed_angle = stack.minus(drop).over(axis.hypot(rake)).asin().plus(rake.atan2(axis))
  [
    stack.from(drop.plus(rise)),
    drop.from(stack.minus(rise)),
    head_tube.from(needed_axis.minus(fork)),
    fork.from(needed_axis.minus(head_tube)),
    head_angle.from(needed_angle.to_degrees()),
  ]
}

// front = reach + (fork + head tube) × cos(head angle) + rake × sin(head angle)
fn front_end_length(frame: Frame) -> List<Routine> {
  Frame { front, reach, fork, head_tube, head_angle, rake, .. } = frame
  run = fork.plus(head_tube).times(cos(head_angle)).plus(rake.times(sin(head_angle)))
  [front.from(reach.plus(run)), reach.from(front.minus(run))]
}

// The down tube goes from the bottom bracket to the bottom of the head tube.
fn down_tube_span(frame: Frame) -> List<Routine> {
  Frame { down_tube, reach, stack, head_tube, head_angle, .. } = frame
  forward = head_tube.times(cos(head_angle))
  downward = head_tube.times(sin(head_angle))
  run = reach.plus(forward)
  rise = stack.minus(downward)
  [
    down_tube.from(run.hypot(rise)),
    reach.from(down_tube.squared().minus(rise.squared()).sqrt().minus(forward)),
    stack.from(down_tube.squared().minus(run.squared()).sqrt().plus(downward)),
  ]
}

// trail × sin(head angle) = wheel radius × cos(head angle) − rake
fn steering(frame: Frame) -> List<Routine> {
  Frame { trail, rake, head_angle, wheel_radius, .. } = frame
  lean = wheel_radius.times(cos(head_angle))
  needed_angle = rake.over(wheel_radius.hypot(trail)).acos().minus(trail.atan2(wheel_radius))
  [
    trail.from(lean.minus(rake).over(sin(head_angle))),
    rake.from(lean.minus(trail.times(sin(head_angle)))),
    head_angle.from(needed_angle.to_degrees()),
  ]
}
