// The plain way to keep a drawing, which the real one is tested against. Each edit changes a copy,
// plans all of it afresh, and works out the formulas one at a time.
import ../eitherway { Adjustment, Breach, Change, Goal, Limits, Pin, Refusal, Source }
import ./formula { Measurement, measurement_at }
import ./graph { Graph, Step }
import ./obstacle { Obstacle }
import ./plain { evaluate, formula_for }
import ./planner { Planner }
import ./relationship { Relationship, Strength }
import ./search { Point, Ranges, find }

pub type Edit =
  | relate(List<Relationship>)
  | unrelate(Text)
  | pin(Measurement, F64, Strength)
  | unpin(Measurement)
  | drag(Measurement, F64, Strength)
  | release
  | seek(List<Goal>, List<Adjustment>, Strength)

data Grip { measurement: u32, strength: Strength }
data Entry { relationship: Frozen<Relationship>, is_met: Bool = false }

pub type PlainDrawing {
  names: List<Frozen<Text>> = [],
  pub readonly values: List<F64> = [],
  entries: List<Entry> = [],
  pub readonly pins: List<Pin?> = [],
  pub limits: List<Limits> = [],
  precedence: List<u32> = [],  // The measurement that's least willing to move is first.
  grip: Grip? = none,
  held_pins: List<u32> = [],
  steps: List<Step> = [],
  disturbed: List<Step> = [],
  starts: List<F64> = [],  // The values just before the edit, or before the drag began.
}

pub fn PlainDrawing.new() -> PlainDrawing { PlainDrawing {} }

pub fn PlainDrawing.measure(edit self, take name: Text, value: F64) {
  @precedence.push(u32(@names.size))
  @names.push(Frozen.of(name))
  @values.push(value)
  @pins.push(none)
  @limits.push(Limits {})
}

pub fn PlainDrawing.perform(edit self, action: Edit) -> List<Change> fails Refusal {
  @perform_alone(action) catch refusal {
    if refusal is not (:impossible(_) | :outside_limits(_) | :no_answer(_)) { fail refusal }

    // The next move of a drag doesn't end it, so it isn't tried again.
    if action is :drag(dragged, _, strength)
        and @grip == Grip { measurement: dragged.index, strength } {
      fail refusal
    }

    var released = @released_with_a_pin() else fail refusal
    changes: List<Change> = if action is :release {
      []
    } else {
      released.attempt(action) catch _ { fail refusal }
    }

    self = released
    changes
  }
}

fn PlainDrawing.perform_alone(edit self, action: Edit) -> List<Change> fails Refusal {
  var next = self
  changes = next.attempt(action)
  self = next
  changes
}

// The drawing just after a release, if that can't spring back.
fn PlainDrawing.released_with_a_pin(self) -> PlainDrawing? {
  Grip { measurement, strength } = try @grip
  var next = self
  _ = next.perform_alone(:release) catch _ {
    next.grip = none
    next.pins[measurement] = Pin { value: @values[measurement], strength }
    next.held_pins.push(measurement)
    return next
  }

  none
}

fn PlainDrawing.attempt(edit self, action: Edit) -> List<Change> fails Refusal {
  last_grip = @grip.take()
  before = @values
  match action {
    :relate(added) => for relationship in added {
      if @position_of(relationship.name) is not none {
        fail :duplicate_relationship(relationship.name)
      }

      @entries.push(Entry { relationship: Frozen.of(relationship) })
    }
    :unrelate(name) => {
      at = @position_of(name) else fail :unknown_relationship(name)
      @entries.remove(at)
    }
    :pin(measurement, value, strength) => {
      @pins[measurement.index] = Pin { value, strength }
      @touch(measurement.index)
    }
    :unpin(measurement) => @pins[measurement.index] = none
    :drag(measurement, value, strength) => {
      at = measurement.index
      if edit @pins[at] is some(pin) {
        if pin.strength.is_stronger_than(strength) { fail :pinned(@names[at].value) }
        pin.value = value
      }

      @values[at] = value
      @grip = Grip { measurement: at, strength }
      if @grip == last_grip { return @run() }
      @touch(at)
    }
    :release => {}
    :seek(goals, adjusted, strength) => return @seek(goals, adjusted, strength)
  }

  @plan_or_refuse([])
  @starts = before
  changes = @disturb()
  changes + @run()
}

// This has the real search, and makes the whole edit to a copy for each value that it tries.
fn PlainDrawing.seek(
  edit self,
  goals: [Goal],
  adjusted: [Adjustment],
  strength: Strength,
) -> List<Change> fails Refusal {
  freed = goals.map(goal => goal.measurement.index)
  pinned = adjusted.map(adjustment => adjustment.measurement.index)
  for at in freed + pinned {
    if @pins[at] is some(pin) and pin.strength.is_stronger_than(strength) {
      fail :pinned(@names[at].value)
    }
  }

  for at in freed { @pins[at] = none }
  for at in pinned { @pins[at] = Pin { value: 0.0, strength } }
  @precedence = pinned.reversed() + @precedence.filter(at => not (freed + pinned).has(at)) + freed
  @plan_or_refuse(pinned)
  @starts = @values
  ranges = Ranges {
    count: adjusted.size,
    lows: padded(adjusted.map(range => max(range.low, @lowest(range.measurement.index)))),
    highs: padded(adjusted.map(range => min(range.high, @highest(range.measurement.index)))),
  }

  no_answer = Refusal.no_answer(freed.map(at => @names[at].value))
  for at, low in ranges.lows {
    if low > ranges.highs[at] { fail no_answer }
  }

  answer = find(ranges, padded(pinned.map(at => @values[at])), point => {
    var tried = copy self
    _ = tried.pin_at(pinned, point, strength) catch _ { return none }
    padded(goals.map(goal => tried.values[goal.measurement.index] - goal.target))
  })

  @pin_at(pinned, answer else fail no_answer, strength)
}

fn PlainDrawing.lowest(self, at: Int) -> F64 { @limits[at].lowest else -F64.infinity() }
fn PlainDrawing.highest(self, at: Int) -> F64 { @limits[at].highest else F64.infinity() }

fn padded(numbers: [F64]) -> Point {
  var point = [0.0; 4]
  for at, number in numbers { point[at] = number }
  point
}

fn PlainDrawing.pin_at(edit self, pinned: [u32], point: Point, strength: Strength) -> List<Change>
    fails Refusal {
  for at, measurement in pinned { @pins[measurement] = Pin { value: point[at], strength } }
  changes = @disturb()
  changes + @run()
}

fn PlainDrawing.plan_or_refuse(edit self, insisted: [u32]) fails Refusal {
  @plan(insisted) catch obstacle {
    match obstacle {
      :cycle(found) => fail :cycle(found.map(at => @entries[at].relationship.name))
      :conflict(found) => fail :conflict(found.map(at => @entries[at].relationship.name))
    }
  }
}

fn PlainDrawing.position_of(self, name: Str) -> Int? {
  @entries.find_where(entry => entry.relationship.name == name)
}

fn PlainDrawing.touch(edit self, measurement: u32) {
  @precedence.retain(other => other != measurement)
  @precedence.insert(0, measurement)
}

fn PlainDrawing.plan(edit self, insisted: [u32]) fails Obstacle {
  var graph = Graph.new(@pins.size)
  for entry in @entries {
    graph.add(entry.relationship.members, entry.relationship.target_count)
  }

  @held_pins = @pins_of(:required)
  var required_pins = copy @held_pins
  if @grip is some(grip) and grip.strength == :required { required_pins.push(grip.measurement) }
  var planner = Planner.new(graph, @relationships_of(:required), required_pins)
  for strength in [Strength.strong, :medium, :weak] {
    if @grip is some(grip) and grip.strength == strength { planner.insist_on_pin(grip.measurement) }
    for pin in @pins_of(strength) {
      if insisted.has(pin) {
        planner.insist_on_pin(pin)
        @held_pins.push(pin)
        continue
      }

      if planner.offer_pin(pin) { @held_pins.push(pin) }
    }

    for relationship in reverse @relationships_of(strength) {
      _ = planner.offer_relationship(relationship)
    }
  }

  for measurement in @precedence { _ = planner.offer_pin(measurement) }
  @steps = planner.finish()
}

fn PlainDrawing.pins_of(self, strength: Strength) -> List<u32> {
  @precedence.filter(at => @pins[at]?.strength == strength and @grip?.measurement != at)
}

fn PlainDrawing.relationships_of(self, strength: Strength) -> List<u32> {
  all = List.filled_by(@entries.size, at => u32(at))
  all.filter(at => @entries[at].relationship.strength == strength)
}

// Gives the pins that hold their values, and picks out the steps that have to run.
fn PlainDrawing.disturb(edit self) -> List<Change> {
  var changes = List<Change>(), is_updated = List.filled(@values.size, false)
  if @grip is some(grip) { is_updated[grip.measurement] = true }
  for at in @held_pins {
    if @pins[at] is some(pin) and pin.value != @values[at] {
      changes.push(Change { measurement: measurement_at(at), value: pin.value })
      @values[at] = pin.value
      is_updated[at] = true
    }
  }

  var disturbed = List<Step>()
  for step in @steps {
    entry = @entries[step.relationship]
    if not entry.is_met or entry.relationship.members.any(member => is_updated[member]) {
      disturbed.push(step)
      is_updated[step.output] = true
    }
  }

  @disturbed = @in_order(disturbed)
  for edit entry in @entries { entry.is_met = false }
  for step in @steps { @entries[step.relationship].is_met = true }
  changes
}

// Each time, this takes the oldest relationship that reads nothing that's still to be written.
fn PlainDrawing.in_order(self, steps: [Step]) -> List<Step> {
  var waiting = steps.sorted_by(step => step.relationship), ordered = List<Step>()
  var is_due = List.filled(@values.size, false)
  for step in steps { is_due[step.output] = true }
  while not waiting.is_empty() {
    next = waiting.find_where(step => {
      @entries[step.relationship].relationship.members.count(member => is_due[member]) == 1
    })

    step = waiting.remove(next else panic("a plan has no cycle"))
    is_due[step.output] = false
    ordered.push(step)
  }

  ordered
}

fn PlainDrawing.run(edit self) -> List<Change> fails Refusal {
  var changes = List<Change>()
  for step in @disturbed {
    // A routine that keeps its sign reads it from its own measurement.
    last = replace(edit @values[step.output], @starts[step.output])
    value = evaluate(formula_for(@entries[step.relationship].relationship, step.output), @values)
    if not value.is_finite() { fail :impossible(@names[step.output].value) }
    if value != last {
      changes.push(Change { measurement: measurement_at(step.output), value })
    }

    @values[step.output] = value
  }

  for at, value in @values {
    limit = value.clamp(@lowest(at), @highest(at))
    if limit == value { continue }
    measurement = measurement_at(u32(at))
    fail :outside_limits(Breach { measurement, name: @names[at].value, value, limit })
  }

  changes
}

pub fn PlainDrawing.sources(self) -> List<Source> {
  var sources = List.filled(@values.size, Source.free)
  for at in @held_pins { sources[at] = :pin }
  for step in @steps {
    sources[step.output] = :relationship(@entries[step.relationship].relationship.name)
  }

  if @grip is some(grip) { sources[grip.measurement] = :drag }
  sources
}

pub fn PlainDrawing.yielded_pins(self) -> List<Measurement> {
  pinned = @precedence.filter(at => @pins[at] is not none and @grip?.measurement != at)
  pinned.filter(at => not @held_pins.has(at)).sorted().map(measurement_at)
}

pub fn PlainDrawing.yielded_relationships(self) -> List<Text> {
  @entries.filter(entry => not entry.is_met).map(entry => entry.relationship.name)
}
