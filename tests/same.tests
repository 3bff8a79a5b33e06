// Makes the same edits to a drawing and to the plain one. Every answer has to be the same, down to
// the bits of each value, the order of the changes and the names in a refusal.
import eitherway {
  Adjustment, Change, Drawing, Formula, Goal, Limits, Measurement, Refusal, Relationship, Strength,
  Term,
}
import random
import eitherway/common { equal }
import ../demo/frame
import ../engine/plain_drawing { Edit, PlainDrawing }

type Answer = changes(List<Change>) | refused(Refusal)

type Pair {
  rng: random.Rng,
  drawing: Drawing = Drawing.new(),
  plain: PlainDrawing = PlainDrawing.new(),
  handles: List<Measurement> = [],
  has_limits: Bool = false,  // Whether limits come and go between the edits.
}

fn perform(edit drawing: Drawing, action: Edit) -> List<Change> {
  match action {
    :relate([only]) => drawing.relate(only)
    :relate(added) => drawing.relate_all(added)
    :unrelate(name) => drawing.unrelate(name)
    :pin(measurement, value, strength) => drawing.pin(measurement, value, strength)
    :unpin(measurement) => drawing.unpin(measurement)
    :drag(measurement, value, strength) => drawing.drag(measurement, value, strength)
    :release => drawing.release()
    :seek(goals, adjusted, strength) => drawing.seek(goals, adjusted, strength)
  }
}

// Gives the plain drawing a measurement that the real one has just made.
fn Pair.share(edit self, handle: Measurement) {
  @plain.measure(@drawing.name(handle), @drawing.value(handle))
  @handles.push(handle)
}

// Gives a measurement limits that allow its present value, or none.
fn Pair.limit_at_random(edit self) {
  handle = @any_handle()
  value = @drawing.value(handle)
  margins = [0.0, 0.005 * value.abs(), 0.05 * value.abs(), 3.0, F64.infinity()]
  (low, high) = (value - margins[@rng.below(5)], value + margins[@rng.below(5)])
  var limits = Limits {}
  if low.is_finite() { limits.lowest = low }
  if high.is_finite() { limits.highest = high }
  @drawing.set_limits(handle, limits.lowest, limits.highest)
  @plain.limits[handle.index] = limits
}

fn Pair.expect_same(edit self, action: Edit) {
  if @has_limits and @rng.below(4) == 0 { @limit_at_random() }
  answer = Answer.changes(perform(edit @drawing, action)) catch refusal { Answer.refused(refusal) }
  expected = Answer.changes(@plain.perform(action)) catch refusal { Answer.refused(refusal) }
  expect answer == expected
  expect @handles.map(handle => @drawing.value(handle).bits())
    == @plain.values.map(value => value.bits())
  expect @handles.map(handle => @drawing.source(handle)) == @plain.sources()
  expect @handles.map(handle => @drawing.pin_of(handle)) == @plain.pins
  expect @handles.map(handle => @drawing.limits_of(handle)) == @plain.limits
  expect @drawing.yielded_pins() == @plain.yielded_pins()
  expect @drawing.yielded_relationships() == @plain.yielded_relationships()
}

fn Pair.any_handle(edit self) -> Measurement { @handles[@rng.below(@handles.size)] }
fn Pair.any_strength(edit self) -> Strength { Strength.all[@rng.below(4)] }
fn Pair.any_value(edit self) -> F64 { [0.0, -0.0, 1.0, -1.0, 2.0, 0.1, 7.0, 1e308][@rng.below(8)] }

fn Pair.measure(edit self) {
  value = @any_value()
  handle = @drawing.measure("m{@handles.size}", value)
  @share(handle)
}

// The routines don't agree with each other, so it shows if the wrong one is run, or one too many.
// Members are near each other, which makes for cycles.
fn Pair.any_relationship(edit self, name: Str) -> Relationship {
  start = @rng.below(@handles.size - 3)
  var members = copy @handles[start..].first_items(6)
  @rng.shuffle(edit members)
  members.truncate([1, 2, 2, 2, 3, 3, 3, 3, 3, 4][@rng.below(10)])
  solvable = if @rng.below(3) == 0 { 1 + @rng.below(members.size) } else { members.size }
  routines = members[..solvable].map(target => {
    var rest: Formula = F64(@rng.below(5)).formula()
    for member in members.filter(member => member != target) {
      rest = match @rng.below(12) {
        0 => rest.over(member)
        1 => rest.hypot(member)
        2 => rest.at_most(member)
        3 => rest.times(member.atan())
        else => rest.minus(member)
      }
    }

    if @rng.below(4) == 0 { target.from(rest).keeping_sign() } else { target.from(rest) }
  })

  Relationship(name, routines, @any_strength())
}

// Seeks among these measurements, with targets and ranges that are near their present values.
fn Pair.seek_at_random(edit self, take near: List<Measurement>) {
  @rng.shuffle(edit near)
  count = min([1, 1, 1, 2, 2, 3, 4][@rng.below(7)], near.size / 2)
  goals = near[..count].map(goal => Goal(goal, @drawing.value(goal) * [1.0, 0.99][@rng.below(2)]))
  adjusted = near[count..2 * count].map(part => {
    ends = List.filled_by(2, _ => @drawing.value(part) * [1.0, 0.9, 0.0, -0.5][@rng.below(4)])
    Adjustment(part, min(ends[0], ends[1]), max(ends[0], ends[1]) + [0.0, 90.0][@rng.below(2)])
  })

  strength = @any_strength()
  @expect_same(:seek(goals, adjusted, strength))
}

// `size` is how many names there are for relationships.
fn Pair.edit_at_random(edit self, edits: Int, size: Int) {
  for _ in 0..edits {
    handle = @any_handle()
    strength = @any_strength()
    value = @any_value()
    match @rng.below(20) {
      0..=5 => {
        count = [0, 1, 1, 1, 1, 1, 2, 4][@rng.below(8)]
        names = List.filled_by(count, _ => "r{@rng.below(size)}")
        added = names.map(name => @any_relationship(name))
        @expect_same(:relate(added))
      }
      6 => {
        name = "r{@rng.below(size)}"
        @expect_same(:unrelate(name))
      }
      7..=9 => @expect_same(:pin(handle, value, strength))
      10..=12 => @expect_same(:unpin(handle))
      13..=14 => @expect_same(:release)
      else => for _ in 0..=@rng.below(4) {
        // Now and then, something else happens in the middle of the drag.
        if @rng.below(30) == 0 { @measure() }
        dragged = if @rng.below(8) == 0 { @handles[0] } else { handle }
        next = @any_value()
        @expect_same(:drag(dragged, next, strength))
      }
    }
  }
}

test "generated drawings give the plain answers" (seed: u64) {
  var pair = Pair { rng: random.new(seed) }
  size = 4 + pair.rng.below(20)
  for _ in 0..size { pair.measure() }
  pair.edit_at_random(150, size)
}

test "seeks in generated drawings give the plain answers, and so do the edits that follow" (
  seed: u64,
) {
  var pair = Pair { rng: random.new(seed) }
  size = 4 + pair.rng.below(8)
  for _ in 0..size { pair.measure() }
  for _ in 0..12 {
    pair.edit_at_random(4, size)
    pair.seek_at_random(pair.handles)
  }
}

fn edit_with_limits(seed: u64) {
  var pair = Pair { rng: random.new(seed), has_limits: true }
  size = 4 + pair.rng.below(12)
  for _ in 0..size { pair.measure() }
  for _ in 0..4 {
    pair.edit_at_random(25, size)
    pair.seek_at_random(pair.handles)
  }
}

test "generated drawings with limits give the plain answers" (seed: u64) { edit_with_limits(seed) }

test "a stuck drag's move is refused for a limit, even if a new drag's signs would keep to it" {
  edit_with_limits(19_255)
}

// Each link that's taken changes the price of all that were taken before it, so the repair gives
// up.
test "a chain that has to be planned afresh gives the plain answers" (seed: u64) {
  var pair = Pair { rng: random.new(seed) }
  for _ in 0..12 { pair.measure() }
  pair.edit_at_random(20, 12)
  for _ in 0..60 { pair.measure() }
  links = copy pair.handles[8..]

  // The larger step overflows, so the new plan has to be taken back. The last time, that brings
  // back a whole chain, so that repair gives up too.
  for (step, strength) in [(1e308, Strength.medium), (1.0, :medium), (1e308, :strong)] {
    pair.expect_same(:relate(List.filled_by(links.size - 1, at => {
      Relationship("{strength} {at}", [links[at + 1].from(links[at].plus(step))], strength)
    })))

    pair.edit_at_random(10, 12)
  }
}

// Draws frames that are tied together, one relationship at a time.
fn Pair.draw_range(edit self, count: Int) -> List<frame.Frame> {
  var bikes = List<frame.Frame>()
  for at in 0..count {
    bike = frame.measure(edit @drawing, "{at} ")
    for part in bike.all() { @share(part) }
    for relationship in frame.relationships(bike, "{at} ") { @expect_same(:relate([relationship])) }
    if bikes.last() is some(last) {
      taller = [bike.stack.from(last.stack.plus(2.0)), last.stack.from(bike.stack.minus(2.0))]
      for tie in [
        Relationship("{at} reach", equal(last.reach, bike.reach), :medium),
        Relationship("{at} stack", taller, :medium),
        Relationship("{at} fork", equal(last.fork, bike.fork), :medium),
        Relationship("{at} rake", equal(last.rake, bike.rake), :medium),
      ] {
        @expect_same(:relate([tie]))
      }
    }

    bikes.push(bike)
  }

  bikes
}

test "a range of frames gives the plain answers" (seed: u64) {
  var pair = Pair { rng: random.new(seed) }
  count = 1 + pair.rng.below(5)
  _ = pair.draw_range(count)
  drawn = pair.plain.values
  for _ in 0..60 {
    pinned = pair.any_handle()
    value = drawn[pinned.index] * (0.99 + 0.02 * pair.rng.float())
    strength = pair.any_strength()
    is_pinned = pair.rng.below(2) == 0
    pair.expect_same(if is_pinned { :pin(pinned, value, strength) } else { :unpin(pinned) })
    dragged = pair.any_handle()
    for _ in 0..3 {
      scale = [0.99, 1.0, 1.01, 0.1][pair.rng.below(4)]
      pair.expect_same(:drag(dragged, drawn[dragged.index] * scale, :strong))
    }

    pair.expect_same(:release)
  }
}

// Many pins give way to these drags, and a limit then often keeps one from springing back.
test "a pinned frame with limits gives the plain answers" (seed: u64) {
  var pair = Pair { rng: random.new(seed) }
  for part in pair.draw_range(1)[0].all() {
    strength = Strength.all[2 + pair.rng.below(2)]
    pair.expect_same(:pin(part, pair.drawing.value(part), strength))
  }

  pair.has_limits = true
  for _ in 0..25 {
    dragged = pair.any_handle()
    for _ in 0..4 {
      scale = [0.999, 1.001, 1.01, 0.1][pair.rng.below(4)]
      pair.expect_same(:drag(dragged, pair.drawing.value(dragged) * scale, :strong))
    }

    if pair.rng.below(3) == 0 { pair.expect_same(:release) }
  }
}

test "a frame whose drag can't spring back gives the plain answers" (seed: u64) {
  var stuck = Pair { rng: random.new(seed) }
  bike = stuck.draw_range(1)[0]
  stuck.expect_same(:pin(bike.wheelbase, 987.0, :strong))
  stuck.expect_same(:pin(bike.chainstay, 410.0, :weak))
  stuck.expect_same(:pin(bike.reach, 385.0, :medium))
  names = frame.relationships(bike, "0 ").map(relationship => relationship.name)
  for round in 0..12 {
    var pair = Pair { ..stuck, rng: random.new(seed +% u64(round)) }
    pair.expect_same(:drag(bike.front, 605.0, Strength.all[round % 3]))
    (part, strength) = (pair.any_handle(), pair.any_strength())
    start = pair.drawing.value(part)
    for _ in 0..5 {
      value = start * [1.0, 1.01, 0.1, -1.0, 1e300][pair.rng.below(5)]
      action: Edit = match pair.rng.below(10) {
        0 => :pin(part, value, strength)
        1 => :unpin(part)
        2 => :unrelate(names[pair.rng.below(names.size)])
        3 => :relate([pair.any_relationship("added")])
        else => :drag(part, value, strength)
      }

      pair.expect_same(action)
    }

    pair.expect_same(:release)
  }
}

test "seeks in a range of frames give the plain answers, even during a drag that's stuck" (
  seed: u64,
) {
  var pair = Pair { rng: random.new(seed) }
  bikes = pair.draw_range(2)
  pair.expect_same(:pin(bikes[0].wheelbase, 987.0, :strong))
  pair.expect_same(:pin(bikes[0].chainstay, 410.0, :weak))
  pair.expect_same(:pin(bikes[0].reach, 385.0, :medium))
  pair.expect_same(:drag(bikes[0].front, 605.0, :strong))
  for round in 0..6 { pair.seek_at_random(bikes[round / 4].all()) }
  pair.expect_same(:release)
}

test "drags that are long enough to be batched give the plain answers" {
  var pair = Pair { rng: random.new(0) }
  bikes = pair.draw_range(20)
  for at, bike in bikes {
    pinned = bike.all()[at % 17]
    pair.expect_same(:pin(pinned, pair.drawing.value(pinned) + 0.5, :weak))
  }

  for dragged in [bikes[7].stack, bikes[0].reach, bikes[19].fork, bikes[3].rake] {
    start = pair.drawing.value(dragged)
    for scale in [1.001, 1.002, 1.002, 1e300, 0.999] {
      pair.expect_same(:drag(dragged, start * scale, :strong))
    }

    expect dragged != bikes[7].stack or pair.drawing.listing().size > 200
  }

  pair.expect_same(:release)
}
