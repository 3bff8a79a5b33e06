import random
import ./common { equal, product, right_triangle, sum }

const reach = formula.measurement_at(0)
const setback = formula.measurement_at(1)
const top_tube = formula.measurement_at(2)

// top tube = reach + setback
fn sketch() -> Drawing {
  var drawing = Drawing.new()
  expect drawing.measure("reach", 380.0) == reach
  expect drawing.measure("setback", 170.0) == setback
  expect drawing.measure("top tube", 0.0) == top_tube
  _ = drawing.relate(Relationship("top tube", sum(top_tube, reach, setback)))
  drawing
}

// All but the scratch space. The network has some of its own, so it's judged by what it shows.
data State {
  values: List<F64>,
  asked: Setup,
  program: Program,
  sources: List<Source>,
  yielded: List<Text>,
}

fn Drawing.state(self) -> State {
  sources = List.filled_by(@values.size, at => @source(formula.measurement_at(u32(at))))
  State {
    values: @values,
    asked: @setup,
    program: @program,
    sources,
    yielded: @yielded_relationships(),
  }
}

fn change(measurement: Measurement, value: F64) -> Change { Change { measurement, value } }

test "a formula runs from the rider's reach, or from a tube that's already cut" {
  var drawing = sketch()
  expect drawing.value(top_tube) == 550.0
  expect drawing.pin(setback, 170.0, :required) == []
  expect drawing.pin(reach, 390.0, :medium) == [change(reach, 390.0), change(top_tube, 560.0)]
  expect drawing.pin(top_tube, 545.0, :required) == [change(top_tube, 545.0), change(reach, 375.0)]
}

test "the weakest pin gives way, in whatever order they were placed, and later comes back" {
  var drawing = sketch()
  var pins: List<(Measurement, F64, Strength)> = [
    (reach, 400.0, :weak),
    (setback, 160.0, :medium),
    (top_tube, 540.0, :strong),
  ]
  pins.swap(0, each(0..3))
  pins.swap(1, each(1..3))
  for (measurement, value, strength) in pins { _ = drawing.pin(measurement, value, strength) }
  expect drawing.values == [380.0, 160.0, 540.0]
  _ = drawing.unpin(top_tube)
  expect drawing.values == [400.0, 160.0, 560.0]
}

test "of equal pins, the oldest gives way" {
  var drawing = sketch()
  for measurement in [setback, top_tube, reach] { _ = drawing.pin(measurement, 100.0, :medium) }
  expect drawing.values == [100.0, 0.0, 100.0]
}

test "a relationship that isn't required gives way to a pin that's as strong, and comes back" {
  var drawing = Drawing.new()
  head = drawing.measure("head angle", 73.0)
  seat = drawing.measure("seat angle", 70.0)
  expect drawing.relate(Relationship("parallel", equal(head, seat), :medium))
    == [change(seat, 73.0)]
  _ = drawing.pin(head, 72.0, :strong)
  expect drawing.pin(seat, 75.0, :weak) == []
  expect drawing.pin(seat, 75.0, :medium) == [change(seat, 75.0)]
  expect drawing.unpin(seat) == [change(seat, 72.0)]
  expect drawing.unrelate("parallel") == []
  expect drawing.pin(head, 71.0, :strong) == [change(head, 71.0)]
}

test "a cycle is refused, whether a pin or a relationship closes it" {
  var drawing = sketch()
  gap = drawing.measure("gap", 210.0)
  difference = Relationship("gap", sum(reach, setback, gap))
  _ = drawing.pin(top_tube, 550.0, :required)
  _ = drawing.pin(gap, 200.0, :required)
  var before = drawing
  expect drawing.relate(difference) fails :cycle(["top tube", "gap"])
  expect drawing.state() == before.state()
  _ = drawing.unpin(gap)
  _ = drawing.relate(difference)
  before = drawing
  expect drawing.pin(gap, 200.0, :required) fails :cycle(["top tube", "gap"])
  expect drawing.state() == before.state()
}

test "required pins that conflict are refused" {
  var drawing = sketch()
  for measurement in [reach, setback] { _ = drawing.pin(measurement, 100.0, :required) }
  before = drawing
  expect drawing.pin(top_tube, 500.0, :required) fails :conflict(["top tube"])
  expect drawing.state() == before.state()
}

test "a drag's conflict names every relationship between it and the pins" {
  var drawing = sketch()
  offset = drawing.measure("saddle offset", 170.0)
  _ = drawing.relate(Relationship("saddle", equal(setback, offset)))
  for fixed in [reach, offset] { _ = drawing.pin(fixed, drawing.value(fixed), :required) }
  expect drawing.drag(top_tube, 560.0, each(Strength.all)) fails :conflict(["top tube", "saddle"])
}

test "a triangle that can't close is refused" {
  var drawing = Drawing.new()
  drop = drawing.measure("drop", 70.0)
  rear = drawing.measure("rear center", 400.0)
  stay = drawing.measure("chainstay", 0.0)
  _ = drawing.relate(Relationship("chainstay", right_triangle(stay, drop, rear)))
  before = drawing
  expect drawing.pin(stay, 60.0, :strong) fails :impossible("rear center")
  expect drawing.state() == before.state()
}

test "a routine keeps its measurement's sign only if it asks to" {
  var drawing = Drawing.new()
  (area, x) = (drawing.measure("area", 9.0), drawing.measure("x", -3.0))
  root = x.from(area.sqrt())
  (routine, expected) = each((root.keeping_sign(), -4.0), (root, 4.0))
  _ = drawing.relate(Relationship("square", [area.from(x.squared()), routine]))
  _ = drawing.pin(area, 16.0, :required)
  expect drawing.value(x) == expected
}

test "a kept sign wins over the formula's, and either zero counts as positive" {
  (start, expected) = each((-5e-324, -2.0), (-0.0, 2.0), (0.0, 2.0), (7.0, 2.0))
  var drawing = Drawing.new()
  (size, x) = (drawing.measure("size", each(2.0, -2.0)), drawing.measure("x", start))
  expect drawing.relate(Relationship("size", [x.from(size).keeping_sign()]))
    == [change(x, expected)]
}

test "a relationship that's only turned around isn't run" {
  var drawing = Drawing.new()
  width = drawing.measure("width", 0.0)
  height = drawing.measure("height", 5.0)
  area = drawing.measure("area", 1.0)
  _ = drawing.relate(Relationship("area", product(area, width, height)))

  // The plan now has height = area / width, which would be 0 / 0.
  expect drawing.pin(area, 0.0, :strong) == []
  expect drawing.value(height) == 5.0
}

test "bad numbers and names are refused" {
  var drawing = sketch()
  bad = each(F64.nan(), F64.infinity(), -F64.infinity())
  expect drawing.measure("stack", bad) fails :not_finite("stack")
  expect drawing.pin(reach, bad, :weak) fails :not_finite("reach")
  expect drawing.unrelate("trail") fails :unknown_relationship("trail")
  expect drawing.relate(
    Relationship("top tube", equal(reach, setback))
  ) fails :duplicate_relationship("top tube")
  square = Relationship("square", equal(reach, setback), :weak)
  expect drawing.relate_all([square, square]) fails :duplicate_relationship("square")
  expect drawing.state() == sketch().state()
}

test "a drag returns the others that changed, and leaves them there" {
  var drawing = sketch()
  expect drawing.drag(reach, 390.0) == [change(top_tube, 560.0)]
  expect drawing.drag(reach, 395.0) == [change(top_tube, 565.0)]
  expect drawing.drag(reach, 395.0) == []
  expect drawing.drag(top_tube, 575.0) == [change(setback, 180.0)]
  expect drawing.release() == []
  expect drawing.values == [395.0, 180.0, 575.0]
}

test "what was touched last is the last to move" {
  var drawing = sketch()
  _ = drawing.drag(setback, 160.0)
  expect drawing.drag(top_tube, 550.0) == [change(reach, 390.0)]
}

test "a pin gives way to a drag that's as strong, and comes back at the release" {
  var drawing = sketch()
  _ = drawing.pin(setback, 170.0, :required)
  _ = drawing.pin(reach, 380.0, :strong)
  expect drawing.drag(top_tube, 560.0, :medium) fails :conflict(["top tube"])
  expect drawing.drag(top_tube, 560.0) == [change(reach, 390.0)]
  expect drawing.drag(top_tube, 561.0, :medium) fails :conflict(["top tube"])
  expect drawing.release() == [change(reach, 380.0), change(top_tube, 550.0)]
}

test "a drag takes its own pin along, unless the pin is stronger" {
  var drawing = sketch()
  _ = drawing.pin(reach, 380.0, :required)
  expect drawing.drag(reach, 390.0) fails :pinned("reach")
  for value in [390.0, 400.0] { _ = drawing.drag(reach, value, :required) }
  expect drawing.release() == []
  expect drawing.drag(top_tube, 580.0) == [change(setback, 180.0)]
  expect drawing.value(reach) == 400.0
}

test "a drag that would need a cycle is refused" {
  var drawing = sketch()
  gap = drawing.measure("gap", 210.0)
  _ = drawing.relate(Relationship("gap", sum(reach, setback, gap)))
  _ = drawing.pin(top_tube, 550.0, :required)
  before = drawing
  expect drawing.drag(gap, 200.0, each(Strength.all)) fails :cycle(["top tube", "gap"])
  expect drawing.state() == before.state()
}

test "a drag can go out of range and come back" {
  var drawing = sketch()
  root = drawing.measure("root", 0.0)
  _ = drawing.relate(Relationship("root", [root.from(reach.sqrt())]))
  _ = drawing.drag(reach, 400.0)
  expect drawing.drag(reach, -1.0) fails :impossible("root")
  expect drawing.drag(reach, F64.nan()) fails :not_finite("reach")
  expect drawing.values == [400.0, 170.0, 570.0, 20.0]
  _ = drawing.drag(reach, 441.0)
  expect drawing.values == [441.0, 170.0, 611.0, 21.0]
}

test "a drag that was refused is judged again when its value or the drawing changes" {
  var drawing = sketch()
  root = drawing.measure("root", 0.0)
  _ = drawing.relate(Relationship("root", [root.from(reach.minus(setback).sqrt())]))
  _ = drawing.drag(setback, 180.0)
  for value in [100.0, 104.0] { expect drawing.drag(reach, value) fails :impossible("root") }
  _ = drawing.drag(setback, 100.0)
  expect drawing.drag(reach, 104.0) succeeds
  expect drawing.drag(setback, 105.0) fails :impossible("root")
  expect drawing.drag(setback, 95.0) succeeds
  expect drawing.value(root) == 3.0
  for _ in 0..2 { expect drawing.drag(root, 1.0) fails :conflict(["root"]) }
  _ = drawing.unrelate("root")
  expect drawing.drag(root, 1.0) == []
}

test "an edit in the middle of a drag isn't lost to the old plan" {
  var drawing = sketch()
  _ = drawing.drag(reach, 390.0)
  _ = drawing.pin(setback, 100.0, :weak)
  expect drawing.drag(reach, 400.0) == [change(top_tube, 500.0)]
}

test "a drawing says what decides each measurement, and what has given way" {
  var drawing = sketch()
  _ = drawing.relate(Relationship("square", equal(reach, setback), :weak))
  _ = drawing.pin(reach, 380.0, :medium)
  _ = drawing.pin(setback, 170.0, :strong)
  _ = drawing.drag(top_tube, 560.0)
  expect drawing.source(top_tube) == :drag and drawing.source(setback) == :pin
  expect drawing.source(reach) == :relationship("top tube")
  expect drawing.source(drawing.measure("stack", 560.0)) == :free
  expect drawing.yielded_pins() == [reach] and drawing.yielded_relationships() == ["square"]
}

test "a pin can be read whether it holds, has given way or is being dragged" {
  var drawing = sketch()
  _ = drawing.pin(reach, 380.0, :medium)
  _ = drawing.pin(setback, 170.0, :strong)
  expect drawing.drag(top_tube, 560.0) == [change(reach, 390.0)]
  expect drawing.pin_of(setback) == Pin { value: 170.0, strength: :strong }
  expect drawing.pin_of(reach) == Pin { value: 380.0, strength: :medium }
  expect drawing.pin_of(top_tube) is none
  _ = drawing.drag(reach, 400.0)
  expect drawing.pin_of(reach) == Pin { value: 400.0, strength: :medium }
}

test "a drag's bytecode has only what the drag disturbs" {
  var drawing = sketch()
  doubled = drawing.measure("doubled", 0.0)
  _ = drawing.relate(Relationship("doubled", [doubled.from(setback.times(2.0))]))
  expect drawing.listing() == []
  _ = drawing.drag(reach, 390.0)
  expect drawing.listing() == ["r1 = add input, 170", "top tube = r1"]
}

test "a refusal reads as a sentence" {
  expect "{Refusal.conflict(["top tube", "gap"])}" == "too much is fixed to satisfy: top tube, gap"
  expect "{Refusal.pinned("reach")}" == "reach is pinned more strongly than it's being dragged"
  expect "{Refusal.no_answer(["reach", "gap"])}" == "no answer was found for: reach, gap"
  low = Breach { measurement: reach, name: "reach", value: 299.5, limit: 300.0 }
  expect "{Refusal.outside_limits(low)}" == "reach would be 299.5, below its limit of 300"
  expect "{Refusal.already_outside(Breach { ..low, limit: 200.0 })}"
    == "reach is already 299.5, above its limit of 200"
  expect "{Flaw.reads_its_target(reach)}" == "a routine reads the measurement that it solves for"
}

// Mostly medium, so that long chains stay whole.
fn any_strength(edit rng: random.Rng) -> Strength {
  if rng.below(3) == 0 { Strength.all[rng.below(4)] } else { :medium }
}

// A part of a ladder: a link in one of its two rails, or a rung that adds them up. Pinning two
// rungs makes a cycle through all the links between them.
fn ladder_part(at: Size, strength: Strength) -> Relationship {
  near = List.filled_by(4, back => formula.measurement_at(u32(at - back)))
  routines = if at % 3 == 2 { sum(near[0], near[2], near[1]) } else { equal(near[3], near[0]) }
  Relationship("r{at}", routines, strength)
}

fn edit_a_large_ladder(seed: u64) {
  var rng = random.new(seed), drawing = Drawing.new()
  handles = List.filled_by(105, at => drawing.measure("m{at}", 1.0))
  _ = drawing.relate_all(List.filled_by(102, at => ladder_part(at + 3, any_strength(edit rng))))
  expect not drawing.network.is_small()
  for _ in 0..80 {
    at = 3 + rng.below(102)
    (strength, value) = (Strength.all[min(rng.below(8), 3)], F64(rng.below(9)))
    (grip, outputs) = (drawing.setup.grip, drawing.network.settled.outputs)
    _ = {
      match rng.below(8) {
        0 if drawing.setup.names.has("r{at}") => drawing.unrelate("r{at}")
        0 => drawing.relate(ladder_part(at, strength))
        1..=2 => drawing.unpin(handles[at])
        3..=5 =>
          drawing.pin(handles[if rng.below(6) == 0 { at } else { at / 3 * 3 + 2 }], value, strength)
        else => drawing.drag(handles[at], value, strength)
      }
    } catch refusal {
      expect refusal is :cycle(_) | :conflict(_) | :pinned(_)
      continue
    }

    // A move keeps the plan that was checked when its drag began. That can't be checked again,
    // since a refusal in between leaves the drag out of the ranks.
    if grip is not none and drawing.setup.grip == grip {
      expect drawing.network.settled.outputs == outputs
    } else {
      expect drawing.network.check_priorities()
    }
  }
}

test "nothing gives way wrongly in a drawing that's too large to be checked as it runs" (
  seed: u64,
) {
  edit_a_large_ladder(seed)
}

test "a ladder's drag keeps its plan when it carries on after a refusal" {
  edit_a_large_ladder(7_500_986_461_436_770_034)
}

// Returns the start of a chain that's long enough to be batched, and has no answer if it's
// negative.
fn long_chain(edit drawing: Drawing, name: Str) -> Measurement {
  links = List.filled_by(36, at => drawing.measure("{name} {at}", 1.0))
  _ = drawing.relate_all(List.filled_by(35, at => {
    Relationship("{name} {at}", [links[at + 1].from(links[at].sqrt().plus(1.0))])
  }))

  links[0]
}

test "batching one drag doesn't spoil another that was refused" {
  var drawing = Drawing.new()
  long = long_chain(edit drawing, "long")
  (short, root) = (drawing.measure("short", -1.0), drawing.measure("root", 1.0))
  _ = drawing.relate(Relationship("root", [root.from(short.negated().sqrt())]))
  _ = drawing.drag(long, 4.0)
  expect drawing.drag(short, 4.0) fails :impossible("root")
  expect drawing.program.is_worth_batching()
  _ = drawing.drag(long, 9.0)
  expect not drawing.program.is_worth_batching()

  // The linker now has the long program, which would refuse this value.
  expect drawing.drag(short, -4.0) == [change(root, 2.0)]
}

test "a drawing that's had refusals answers as one that never saw them" (seed: u64) {
  var rng = random.new(seed), drawing = Drawing.new()
  starts = [long_chain(edit drawing, "left"), long_chain(edit drawing, "right")]
  total = drawing.measure("total", 2.0)
  _ = drawing.relate(Relationship("total", sum(total, starts[0], starts[1])))
  handles = [starts[0], starts[1], total, formula.measurement_at(1)]
  var spared = copy drawing
  for _ in 0..40 {
    handle = handles[rng.below(4)]
    grip = Grip { measurement: handle.index, strength: Strength.all[1 + rng.below(2)] }
    (value, is_pin) = (F64(rng.below(7) - 2), rng.below(6) == 0)
    var trial = copy spared
    answer = drawing.pin_or_move(is_pin, grip, value)
    expect answer == trial.pin_or_move(is_pin, grip, value)
    if answer is :changes(_) { spared = trial }
    expect drawing.values == spared.values and drawing.listing() == spared.listing()
  }
}

fn Drawing.pin_or_move(edit self, is_pin: Bool, grip: Grip, value: F64) -> Move {
  if not is_pin { return @move(grip, value) }
  measurement = formula.measurement_at(grip.measurement)
  Move.changes(@pin(measurement, value, grip.strength)) catch refusal { Move.refused(refusal) }
}

fn repin(changed: [(Measurement, Pin?)]) -> Amendment {
  :repin(Map.of(changed, ((measurement, pin)) => (measurement.index, pin)))
}

test "several pins are placed as one edit, and all of them have to hold" {
  var drawing = sketch()
  pin = Pin { value: 100.0, strength: each(Strength.all) }
  before = drawing
  expect drawing.adopt(repin([(reach, pin), (setback, pin), (top_tube, pin)])) fails :conflict([
    "top tube",
  ])
  expect drawing.state() == before.state()
  expect drawing.adopt(repin([(top_tube, pin), (reach, pin)]))
    == [change(reach, 100.0), change(top_tube, 100.0), change(setback, 0.0)]
}

test "a measurement that's freed along with them counts as just added" {
  var drawing = sketch()
  (first, last) = each((reach, setback), (setback, reach))
  for freed in [first, last] { _ = drawing.pin(freed, drawing.value(freed), :required) }
  pin = Pin { value: 560.0, strength: :weak }
  moved = drawing.adopt(repin([(first, none), (last, none), (top_tube, pin)]))
  expect moved.map(change => change.measurement) == [top_tube, last]
  expect drawing.pin_of(first) is none and drawing.pin_of(last) is none

  // One that's really added later moves sooner still.
  gap = drawing.measure("gap", 0.0)
  _ = drawing.unpin(top_tube)
  expect drawing.relate(Relationship("gap", equal(gap, first)))
    == [change(gap, drawing.value(first))]
}

// y is worked out from x, by the one routine.
fn curve(start: F64, shape: fn(Measurement) -> Formula) -> (Drawing, Measurement, Measurement) {
  var drawing = Drawing.new()
  (x, y) = (drawing.measure("x", start), drawing.measure("y", 0.0))
  _ = drawing.relate(Relationship("curve", [y.from(shape(x))]))
  (drawing, x, y)
}

test "a seek doesn't take a jump for an answer" {
  var (drawing, x, y) = curve(1.0, x => 1.0.over(x))
  before = drawing
  expect drawing.seek([Goal(y, 0.0)], [Adjustment(x, -1.0, 2.0)]) fails :no_answer(["y"])
  expect drawing.state() == before.state()
  _ = drawing.seek([Goal(y, 4.0)], [Adjustment(x, 0.1, 2.0)])
  expect drawing.value(x).to_fixed(2) == "0.25"
}

test "a seek keeps the root that it's at, unless the range leaves that out" {
  var (drawing, x, y) = curve(-3.0, x => x.squared())
  expect drawing.seek([Goal(y, 9.0)], [Adjustment(x, -5.0, 5.0)]) == []
  expect drawing.pin_of(x) == Pin { value: -3.0, strength: :strong }
  _ = drawing.seek([Goal(y, 9.0)], [Adjustment(x, 0.0, 5.0)])
  expect drawing.value(x).to_fixed(2) == "3.00"
}

test "a measurement that a seek leaves where it is disturbs nothing" {
  var drawing = Drawing.new()
  (x, area) = (drawing.measure("x", -3.0), drawing.measure("area", 9.0))
  _ = drawing.relate(Relationship("square", [area.from(x.squared()), x.from(area.sqrt())]))
  expect drawing.seek([Goal(x, -3.0)], [Adjustment(area, 0.0, 20.0)]) == []

  // Running the routine would give the other root, so that takes an area that's not quite 9.
  expect drawing.seek([Goal(x, 3.0)], [Adjustment(area, 9.0, 9.0)]) fails :no_answer(["x"])
  _ = drawing.seek([Goal(x, 3.0)], [Adjustment(area, 9.0, 20.0)])
  expect (drawing.value(x) - 3.0).abs() <= 0.000001
}

test "a seek avoids a value that's impossible for a measurement that isn't a goal" {
  var (drawing, x, y) = curve(2.0, x => x.squared())
  root = drawing.measure("root", 0.0)
  _ = drawing.relate(Relationship("root", [root.from(x.sqrt())]))
  expect drawing.seek([Goal(y, 9.0)], [Adjustment(x, -5.0, 2.0)]) fails :no_answer(["y"])
  _ = drawing.seek([Goal(y, 9.0)], [Adjustment(x, -5.0, 5.0)])
  expect drawing.value(x).to_fixed(2) == "3.00"
}

test "a seek's refusals come in order, and say what's wrong" {
  var drawing = sketch()
  stack = drawing.measure("stack", 565.0)
  for fixed in [reach, top_tube] { _ = drawing.pin(fixed, drawing.value(fixed), :required) }
  before = drawing
  bad = each(F64.nan(), F64.infinity(), -F64.infinity())
  (goal, range) = (Goal(reach, bad), Adjustment(top_tube, 1.0, 0.0))
  other = Goal(stack, 1.0)
  expect drawing.seek([], []) fails :no_goals
  expect drawing.seek([], [range]) fails :no_goals
  expect drawing.seek([goal; 5], [range]) fails :too_many_goals
  expect drawing.seek([goal; 4], [range]) fails :unequal_counts
  expect drawing.seek([goal], [range; 5]) fails :unequal_counts
  expect drawing.seek([goal; 4], [range; 4]) fails :named_twice("reach")
  expect drawing.seek([goal, other], [range; 2]) fails :named_twice("top tube")
  expect drawing.seek([Goal(top_tube, bad)], [range]) fails :named_twice("top tube")
  expect drawing.seek([goal], [range]) fails :not_finite("reach")
  expect drawing.seek([other], [Adjustment { ..range, low: bad }]) fails :not_finite("top tube")
  expect drawing.seek([other], [Adjustment { ..range, high: bad }]) fails :not_finite("top tube")
  expect drawing.seek([other], [range]) fails :backward_range("top tube")

  forward = Adjustment(top_tube, 0.0, 1.0)
  expect drawing.seek([Goal(reach, 1.0)], [forward]) fails :pinned("reach")
  expect drawing.seek([other], [forward]) fails :pinned("top tube")
  expect drawing.seek([other], [Adjustment(setback, 0.0, 1.0)]) fails :conflict(["top tube"])
  expect drawing.seek([other], [forward], :required) fails :no_answer(["stack"])
  expect drawing.state() == before.state()
}

test "a seek whose pin would need a cycle is refused" {
  var drawing = sketch()
  (gap, stack) = (drawing.measure("gap", 210.0), drawing.measure("stack", 565.0))
  _ = drawing.relate(Relationship("gap", sum(reach, setback, gap)))
  _ = drawing.pin(top_tube, 550.0, :required)
  before = drawing
  expect drawing.seek(
    [Goal(stack, 565.0)],
    [Adjustment(gap, 0.0, 300.0)],
    each(Strength.all),
  ) fails :cycle(["top tube", "gap"])
  expect drawing.state() == before.state()
}

test "a seek's trials don't spoil a drag that was refused" {
  var (drawing, x, _) = curve(4.0, x => x.negated().plus(5.0).sqrt())
  (long, root) = (drawing.measure("long", 1.0), drawing.measure("root", 1.0))
  _ = drawing.relate(Relationship("root", [root.from(long.sqrt())]))
  expect drawing.drag(x, 9.0) fails :impossible("y")
  expect drawing.seek([Goal(root, 1.0)], [Adjustment(long, -2.0, -1.0)]) fails :no_answer(_)
  expect drawing.drag(x, 1.0) succeeds
}

test "the check catches a goal that's missed, or a measurement that's out of range or isn't held" {
  var (drawing, x, y) = curve(3.0, x => x.squared())
  (goals, adjusted) = ([Goal(y, 9.0)], [Adjustment(x, 0.0, 5.0)])
  request = Seek { goals, adjusted, strength: :strong }
  expect not drawing.check_answer(request)
  _ = drawing.seek(goals, adjusted)
  expect drawing.check_answer(request)
  expect not drawing.check_answer(Seek { ..request, goals: [Goal(y, 9.000002)] })
  expect not drawing.check_answer(Seek { ..request, adjusted: [Adjustment(x, 0.0, 2.9)] })
  expect not drawing.check_answer(Seek { ..request, strength: :weak })
}

fn Drawing.outside(self, measurement: Measurement, value: F64, limit: F64) -> Move {
  :refused(:outside_limits(Breach { measurement, name: @name(measurement), value, limit }))
}

fn strongly(measurement: Measurement) -> Grip {
  Grip { measurement: measurement.index, strength: :strong }
}

test "limits are refused in order, and may be a single value or have no ends" {
  var drawing = sketch()
  drawing.set_limits(reach, 380.0, 380.0)
  before = drawing
  bad = each(F64.nan(), F64.infinity(), -F64.infinity())
  expect drawing.set_limits(reach, bad, 0.0) fails :not_finite("reach")
  expect drawing.set_limits(reach, 500.0, bad) fails :not_finite("reach")
  expect drawing.set_limits(reach, 500.0, 400.0) fails :backward_range("reach")
  expect drawing.set_limits(reach, 0.0, 379.0) fails :already_outside(breach)
    and breach == Breach { measurement: reach, name: "reach", value: 380.0, limit: 379.0 }
  expect drawing.state() == before.state()
  drawing.set_limits(reach)
  expect drawing.limits_of(reach) == Limits {} and drawing.limits_of(top_tube) == Limits {}
}

test "every other refusal comes before a limit's" {
  var drawing = sketch()
  root = drawing.measure("root", 0.0)
  _ = drawing.relate(Relationship("root", [root.from(reach.sqrt())]))
  drawing.set_limits(reach, lowest: 300.0)
  expect drawing.pin(reach, -1.0, :required) fails :impossible("root")

  // First when the drag is planned, then from memory, and then while it's in force.
  for _ in 0..3 {
    expect drawing.drag(reach, -1.0) fails :impossible("root")
    expect drawing.move(strongly(reach), 1.0) == drawing.outside(reach, 1.0, 300.0)
    expect drawing.drag(reach, -1.0) fails :impossible("root")
    expect drawing.drag(reach, 400.0) succeeds
  }

  for fixed in [setback, top_tube] { _ = drawing.pin(fixed, drawing.value(fixed), :required) }
  expect drawing.drag(reach, 1.0) fails :conflict(["top tube"])
}

test "adding or removing a relationship can't break a limit" {
  var drawing = sketch()
  drawing.set_limits(setback, highest: 200.0)
  before = drawing
  expect drawing.relate(Relationship("square", [setback.from(reach)])) fails :outside_limits(_)
  expect drawing.state() == before.state()
  _ = drawing.relate(Relationship("fixed", [setback.from(170.0)]))
  _ = drawing.relate(Relationship("square", [setback.from(reach)], :weak))
  expect drawing.unrelate("fixed") fails :outside_limits(breach) and breach.value == 380.0
}

test "a drag that was refused is judged again when a limit changes" {
  var drawing = sketch()
  drawing.set_limits(top_tube, highest: 560.0)
  for value in [400.0, 410.0] {
    expect drawing.move(strongly(reach), value) == drawing.outside(top_tube, value + 170.0, 560.0)
  }

  drawing.remove_limits(top_tube)
  drawing.set_limits(reach, highest: 405.0)
  expect drawing.move(strongly(reach), 410.0) == drawing.outside(reach, 410.0, 405.0)
  expect drawing.drag(reach, 400.0) == [change(top_tube, 570.0)]
}

// The reach's pin has given way to the drag, and is outside the limits that it's since been given.
fn held_from_springing_back() -> Drawing {
  var drawing = sketch()
  _ = drawing.pin(setback, 170.0, :required)
  _ = drawing.pin(reach, 380.0, :medium)
  _ = drawing.drag(top_tube, 570.0)
  drawing.set_limits(reach, lowest: 390.0)
  drawing
}

test "a release leaves a pin if springing back would break a limit" {
  var drawing = held_from_springing_back(), freed = copy drawing
  expect drawing.release() == []
  expect drawing.pin_of(top_tube) == Pin { value: 570.0, strength: :strong }
  expect drawing.unpin(top_tube) fails :outside_limits(breach) and breach.limit == 390.0

  freed.remove_limits(reach)
  expect freed.release() == [change(reach, 380.0), change(top_tube, 550.0)]
  expect freed.pin_of(top_tube) is none
}

test "another edit leaves that pin too, unless it's refused either way" {
  var drawing = held_from_springing_back()
  stack = drawing.measure("stack", 565.0)
  drawing.set_limits(stack, highest: 600.0)
  for value in [610.0, 620.0] {
    expect drawing.move(strongly(stack), value) == drawing.outside(reach, 380.0, 390.0)
  }

  expect drawing.pin_of(top_tube) is none and drawing.source(top_tube) == :drag
  expect drawing.drag(stack, 600.0) == []
  expect drawing.pin_of(top_tube) == Pin { value: 570.0, strength: :strong }
}

test "a drag keeps to its limits after it's been batched" {
  var drawing = Drawing.new()
  start = long_chain(edit drawing, "long")
  second = formula.measurement_at(1)
  drawing.set_limits(second, highest: 4.0)
  for value in [4.0, 9.0] { _ = drawing.drag(start, value) }
  expect not drawing.program.is_worth_batching()
  expect drawing.move(strongly(start), 16.0) == drawing.outside(second, 5.0, 4.0)
}

test "a seek searches just the part of a range that the limits allow" {
  var (drawing, x, y) = curve(1.0, x => x.squared())
  drawing.set_limits(x, -3.0, 2.0)
  expect drawing.seek([Goal(y, 4.0)], [Adjustment(x, 2.5, 9.0)]) fails :no_answer(["y"])
  expect drawing.seek([Goal(y, 16.0)], [Adjustment(x, -9.0, 9.0)]) fails :no_answer(["y"])
  _ = drawing.seek([Goal(y, 9.0)], [Adjustment(x, -9.0, 9.0)])
  expect drawing.value(x).to_fixed(2) == "-3.00"
}

test "a seek with two goals can use both of its measurements right up to their limits" {
  var drawing = sketch()
  area = drawing.measure("area", 0.0)
  _ = drawing.relate(Relationship("area", [area.from(reach.times(setback))]))
  drawing.set_limits(reach, 380.0, 400.0)
  drawing.set_limits(setback, 170.0, 170.0001)
  _ = drawing.seek(
    [Goal(top_tube, 570.0001), Goal(area, 68_000.04)],
    [Adjustment(reach, 0.0, 1000.0), Adjustment(setback, 0.0, 1000.0)],
  )
  expect drawing.value(reach).to_fixed(4) == "400.0000"
}
