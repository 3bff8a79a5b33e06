// Makes random edits to a drawing, as a user of the package would, and judges each by the rules in
// NOTES.md. It shares no code with the planner or the bytecode.
import eitherway {
  Adjustment, Drawing, Formula, Goal, Limits, Measurement, Relationship, Routine, Strength, Term,
}
import random
import eitherway/common { right_triangle }
import ../engine/plain_planner { Shape, can_match, can_order, can_order_from_the_end }

// Plans for up to this many measurements are found by brute force.
const small = 6

// What a rule's members come to. All but a sum can have no answer, by a division or a square root.
// `signed_squares` is a sum of squares whose routines ask to keep their signs. A triangle has no
// total, and its first member is the hypotenuse.
type Law = sum | product | sum_of_squares | signed_squares | triangle

fn Law.adds_squares(self) -> Bool { self is :sum_of_squares | :signed_squares }

data Rule { name: Text, shape: Shape, law: Law, total: F64, strength: Strength }
data Pin { at: u32, value: F64, strength: Strength }

data Range { at: u32, low: F64, high: F64 }

// The model doesn't search. It tries the present values, and then any `hint`, which is for the
// second try only if `is_hint_for_retry`.
data Seek {
  goals: List<(u32, F64)>,
  ranges: List<Range>,
  strength: Strength,
  hint: List<F64>? = none,
  is_hint_for_retry: Bool = false,
}

type Edit = relate(Rule) | unrelate(Text) | pin(Pin) | unpin(u32) | drag(Pin) | release | seek(Seek)

// The model expects `no_plan`, where the drawing has to name a cycle or a conflict. A seek that
// finds no answer counts as `impossible`.
type Answer =
  | changes(List<(u32, F64)>)
  | pinned
  | impossible
  | outside(Breach)
  | no_plan(Deadlock)
  | cycle(List<Text>)
  | conflict(List<Text>)

data Breach { at: u32, value: F64, limit: F64 }

// These can't all hold, and none of them may give way.
data Deadlock { rules: List<Rule>, pins: List<Pin> }

// The rules and pins are newest first, and `touched` has every measurement, the latest first.
data Model { rules: List<Rule> = [], pins: List<Pin> = [], drag: Pin? = none, touched: List<u32> }

// What holds, and the measurements that are neither pinned nor solved for.
data Outcome { rules: List<Rule>, pins: List<Pin>, still: List<u32> = [] }

fn Model.can_hold(self, rules: [Rule], pins: [Pin], still: [u32] = []) -> Bool {
  fixed = pins.map(pin => pin.at) + still
  if Set.of(fixed).size < fixed.size { return false }
  shapes = rules.map(rule => rule.shape)
  if @touched.size <= small { return can_order(shapes, fixed) }
  can_order_from_the_end(shapes, fixed, @touched.size)
}

// Returns none if the edit is plainly not allowed.
fn Model.after(self, action: Edit) -> Model? {
  var next = Model { ..self, drag: none }
  match action {
    :relate(rule) => next.rules.insert(0, rule)
    :unrelate(name) => next.rules.retain(rule => rule.name != name)
    :pin(pin) => next.place(pin)
    :unpin(at) => next.pins.retain(pin => pin.at != at)
    :drag(drag) => {
      next.drag = drag
      next.touch(drag.at)
      if @pins.first_where(pin => pin.at == drag.at) is some(own) {
        if Int(own.strength) < Int(drag.strength) { return none }
        next.place(Pin { ..own, value: drag.value })
      }
    }
    :release => {}
    :seek(_) => panic("a seek has to be given its values")
  }

  next
}

fn Model.after_seek(self, seek: Seek, found: [F64]) -> Model? {
  named = seek.goals.map(goal => goal.0) + seek.ranges.map(range => range.at)
  if @pins.any(pin => named.has(pin.at) and Int(pin.strength) < Int(seek.strength)) { return none }
  var next = Model { ..self, drag: none }
  for at, range in seek.ranges {
    next.place(Pin { at: range.at, value: found[at], strength: seek.strength })
  }

  for (goal, _) in seek.goals {
    next.pins.retain(pin => pin.at != goal)
    next.touched = next.touched.filter(other => other != goal) + [goal]
  }

  next
}

fn Model.place(edit self, placed: Pin) {
  @pins = [placed] + @pins.filter(pin => pin.at != placed.at)
  @touch(placed.at)
}

fn Model.touch(edit self, at: u32) { @touched = [at] + @touched.filter(other => other != at) }

// The pins in force, in which a drag replaces its measurement's own.
fn Model.demands(self) -> List<Pin> {
  drag = @drag else return @pins
  [drag] + @pins.filter(pin => pin.at != drag.at)
}

// Fails if the edit should be refused. A seek insists on the measurements that it has adjusted.
fn Model.outcome(self, adjusted: [u32] = []) -> Outcome fails Deadlock {
  var held = Outcome { rules: [], pins: [] }
  for strength in Strength.all {
    for pin in @demands().filter(pin => pin.strength == strength) {
      if @can_hold(held.rules, held.pins + [pin]) {
        held.pins.push(pin)
      } else if strength == :required or @drag == pin or adjusted.has(pin.at) {
        fail Deadlock { rules: held.rules, pins: held.pins + [pin] }
      }
    }

    for rule in @rules.filter(rule => rule.strength == strength) {
      if @can_hold(held.rules + [rule], held.pins) {
        held.rules.push(rule)
      } else if strength == :required {
        fail Deadlock {
          rules: @rules.filter(other => other.strength == :required),
          pins: held.pins,
        }
      }
    }
  }

  for at in @touched {
    if @can_hold(held.rules, held.pins, held.still + [at]) { held.still.push(at) }
  }

  held
}

fn Rule.members(self) -> List<u32> { @shape.outputs + @shape.inputs }

fn Rule.keeps_sign_of(self, output: u32) -> Bool {
  @law == :signed_squares or (@law == :triangle and output != @shape.outputs[0])
}

// What's left of the total for one member, given the others.
fn Rule.remainder(self, others: [F64]) -> F64 {
  var rest = @total
  for other in others {
    rest = match @law {
      :sum => rest - other
      :product => rest / other
      else => rest - other * other
    }
  }

  if @law.adds_squares() { rest.sqrt() } else { rest }
}

// An output that keeps its sign gets the one that it has in `signs`.
fn Rule.solve_for(self, output: u32, values: [F64], signs: [F64]) -> F64 {
  others = @members().filter(member => member != output).map(member => values[member])
  answer = if @law != :triangle {
    @remainder(others)
  } else if output == @shape.outputs[0] {
    others[0].hypot(others[1])
  } else {
    ((others[0] - others[1].abs()) * (others[0].abs() + others[1].abs())).sqrt()
  }

  if @keeps_sign_of(output) and signs[output] < 0.0 { -answer } else { answer }
}

// It's exact for the routine that ran last, though the others may round differently.
fn Rule.is_true_of(self, values: [F64]) -> Bool {
  @shape.outputs.any(output => @solve_for(output, values, signs: values) == values[output])
}

// Returns the new values, or none if one is impossible. `met` has the rules that held before.
fn Outcome.values_after(
  self,
  take values: List<F64>,
  met: [Rule],
  dragged: u32?,
  signs: [F64],
) -> List<F64>? {
  var known = Set.of(@still), updated = Set<u32>(), waiting = copy @rules
  for pin in @pins {
    known.add(pin.at)
    if values[pin.at] == pin.value and dragged != pin.at { continue }
    values[pin.at] = pin.value
    updated.add(pin.at)
  }

  while not waiting.is_empty() {
    next = waiting.find_where(rule => rule.members().count(member => not known.has(member)) == 1)
    rule = waiting.remove(next else panic("what holds can be ordered"))
    output = rule.shape.outputs.first_where(at => not known.has(at)) else panic("it has a routine")
    known.add(output)
    if met.has(rule) and not rule.members().any(member => updated.has(member)) { continue }
    values[output] = rule.solve_for(output, values, signs)
    if not values[output].is_finite() { return none }
    updated.add(output)
  }

  values
}

fn random_value(edit rng: random.Rng) -> F64 { F64(rng.below(19) - 9) }

fn random_pin(edit rng: random.Rng, model: Model) -> Pin {
  strength = Strength.all[rng.below(4)]
  Pin { at: u32(rng.below(model.touched.size)), value: random_value(edit rng), strength }
}

fn random_edit(edit rng: random.Rng, model: Model, laws: [Law], serial: Int) -> Edit {
  count = model.touched.size
  pin = random_pin(edit rng, model)
  if model.drag is some(drag) and rng.below(2) == 0 {
    return :drag(Pin { ..drag, value: pin.value })
  }

  match rng.below(10) {
    0..=2 if model.rules.size < count - 1 => {
      // Members are near each other on a ring, which makes for both short and long cycles.
      start = rng.below(count)
      var members = List.filled_by(small, at => u32((start + at) % count))
      rng.shuffle(edit members)
      law = laws[rng.below(laws.size)]
      size = if law == :triangle { 3 } else { [1, 2, 2, 3, 3, 3, 3, 4][rng.below(8)] }
      solvable = if law != :triangle and rng.below(4) == 0 { 1 + rng.below(size) } else { size }
      shape = Shape { outputs: copy members[..solvable], inputs: copy members[solvable..size] }
      total = if law.adds_squares() { 3.0 * pin.value * pin.value } else { pin.value }
      :relate(Rule { name: "rule {serial}", shape, law, total, strength: pin.strength })
    }
    0 => :unrelate(model.rules[rng.below(model.rules.size)].name)
    1..=5 => :pin(pin)
    6 => :unpin(pin.at)
    7 => :release
    else => :drag(pin)
  }
}

fn routines_of(rule: Rule, handles: [Measurement]) -> List<Routine> {
  members = rule.members().map(member => handles[member])
  if rule.law == :triangle { return right_triangle(members[0], members[1], members[2]) }
  members[..rule.shape.outputs.size].map(output => {
    var rest: Formula = rule.total.formula()
    for other in members.filter(member => member != output) {
      rest = match rule.law {
        :sum => rest.minus(other)
        :product => rest.over(other)
        else => rest.minus(other.squared())
      }
    }

    routine = output.from(if rule.law.adds_squares() { rest.sqrt() } else { rest })
    if rule.law == :signed_squares { routine.keeping_sign() } else { routine }
  })
}

fn relationship_of(rule: Rule, handles: [Measurement]) -> Relationship {
  routines = routines_of(rule, handles)
  Relationship(rule.name, routines, rule.strength) catch _ { panic("a rule has no flaws") }
}

fn perform(edit drawing: Drawing, handles: [Measurement], action: Edit) -> Answer {
  changes = {
    match action {
      :relate(rule) => drawing.relate(relationship_of(rule, handles))
      :unrelate(name) => drawing.unrelate(name)
      :pin(pin) => drawing.pin(handles[pin.at], pin.value, pin.strength)
      :unpin(at) => drawing.unpin(handles[at])
      :drag(pin) => drawing.drag(handles[pin.at], pin.value, pin.strength)
      :release => drawing.release()
      :seek(seek) => drawing.seek(
        seek.goals.map(((at, target)) => Goal(handles[at], target)),
        seek.ranges.map(range => Adjustment(handles[range.at], range.low, range.high)),
        seek.strength,
      )
    }
  } catch refusal {
    return match refusal {
      :pinned(_) => :pinned
      :cycle(names) => :cycle(names)
      :conflict(names) => :conflict(names)
      :impossible(_) if action is not :seek(_) => :impossible
      :outside_limits(breach) if breach.name == "m{breach.measurement.index}" =>
        :outside(Breach { at: breach.measurement.index, value: breach.value, limit: breach.limit })
      :no_answer(names) if action is :seek(seek) and names == seek.goals.map(goal => "m{goal.0}") =>
        :impossible
      else => panic("the edit's names and numbers are good")
    }
  }

  :changes(changes.map(change => (change.measurement.index, change.value)).sorted())
}

// Goes by the values alone, and not by the model's way of choosing. No pin is off its value if it
// could have held along with everything as strong that's still true.
fn expect_no_pin_wronged(model: Model, values: [F64]) {
  for pin in model.demands().filter(pin => values[pin.at] != pin.value) {
    rank = Int(pin.strength)
    rules = model.rules.filter(rule => Int(rule.strength) <= rank and rule.is_true_of(values))
    pins =
      model.demands().filter(kept => Int(kept.strength) <= rank and values[kept.at] == kept.value)
    expect pin.strength != :required and not model.can_hold(rules, pins + [pin])
  }
}

// The relationships that a refusal names are enough to see the trouble, given the pins.
fn Deadlock.expect_named(self, refusal: Answer) {
  (:cycle(names) | :conflict(names)) = refusal else panic("the edit should have no plan")
  expect Set.of(names).size == names.size
  shapes = names.map(name => {
    @rules.first_where(rule => rule.name == name)?.shape else panic("{name} could give way")
  })

  pinned = @pins.map(pin => pin.at)
  if refusal is :conflict(_) {
    expect not can_match(shapes, pinned)
    for at in 0..shapes.size { expect can_match(shapes[..at] + shapes[at + 1..], pinned) }
    return
  }

  expect shapes.size >= 2 and can_match(shapes, pinned)
  for at, writer in shapes {
    Shape { outputs, inputs } = shapes[(at + 1) % shapes.size]
    expect writer.outputs.any(output => not pinned.has(output) and (outputs + inputs).has(output))
  }
}

// A drawing, and what the model says of it.
type Trial {
  drawing: Drawing,
  handles: List<Measurement>,
  model: Model,
  held: Outcome,
  before_drag: List<F64> = [],  // The values just before the drag's first accepted move.
  limits: List<Limits>,         // By measurement.
}

// Looks at every measurement, the oldest first, whether it has moved or not.
fn first_breach(limits: [Limits], values: [F64]) -> Breach? {
  for at, value in values {
    Limits { lowest, highest } = limits[at]
    allowed = value.clamp(lowest else -F64.infinity(), highest else F64.infinity())
    if allowed != value { return Breach { at: u32(at), value, limit: allowed } }
  }

  none
}

fn Trial.values(self) -> List<F64> { @handles.map(handle => @drawing.value(handle)) }

fn Trial.pins(self) -> List<Pin> {
  @handles.filter_map(handle => {
    pin = try @drawing.pin_of(handle)
    Pin { at: handle.index, value: pin.value, strength: pin.strength }
  })
}

fn Trial.is_next_move(self, action: Edit) -> Bool {
  action is :drag(move)
    and @model.drag is some(drag)
    and (move.at, move.strength) == (drag.at, drag.strength)
}

// The values whose signs the edit has to keep.
fn Trial.signs_for(self, action: Edit) -> List<F64> {
  if @is_next_move(action) { @before_drag } else { @values() }
}

// Goes by the drawing's own account of what it solved for.
fn Trial.expect_no_side_flipped(self, signs: [F64]) {
  for rule in @model.rules {
    for side in rule.shape.outputs.filter(output => rule.keeps_sign_of(output)) {
      if @drawing.source(@handles[side]) != :relationship(rule.name) { continue }
      value = @drawing.value(@handles[side])
      expect if signs[side] < 0.0 { value <= 0.0 } else { value >= 0.0 }
    }
  }
}

// Makes the edit in the model, and returns the answer and the values that should come of it.
fn Trial.predict(edit self, action: Edit) -> (Answer, List<F64>) {
  first = @attempt(action)
  if first.0 is not (:impossible | :outside(_)) or @is_next_move(action) { return first }
  drag = @stuck_drag() else return first
  var released = Trial { ..self, model: Model { ..@model, drag: none } }
  released.model.place(drag)
  second = if action is :release {
    (Answer.changes([]), @values())
  } else {
    released.attempt(action)
  }

  if second.0 is not :changes(_) { return first }
  self = released
  second
}

// The drag that's in force, if springing back from it is impossible or breaks a limit.
fn Trial.stuck_drag(self) -> Pin? {
  drag = try @model.drag
  outcome = Model { ..@model, drag: none }.outcome() catch _ { panic("less is asked than before") }
  values = outcome.values_after(@values(), @held.rules, none, @values()) else return drag
  if first_breach(@limits, values) is none { none } else { drag }
}

// The same as `predict`, if no pin is left.
fn Trial.attempt(edit self, action: Edit) -> (Answer, List<F64>) {
  if action is :seek(seek) { return @attempt_seek(seek) }
  @move_to(@model.after(action), @signs_for(action))
}

fn Trial.attempt_seek(edit self, seek: Seek) -> (Answer, List<F64>) {
  before = @values()
  var candidates = [seek.ranges.map(range => before[range.at])].list()
  if seek.hint is some(hint) and (@model.drag is none or not seek.is_hint_for_retry) {
    candidates.push(hint)
  }

  for found in candidates {
    var next = copy self
    (answer, values) = next.try_values(seek, found)
    if answer is :pinned | :no_plan(_) { return (answer, before) }
    if answer is :changes(_)
        and seek.goals.all(((at, target)) => (values[at] - target).abs() <= 0.000001)
        and seek.ranges.all(range => range.low <= values[range.at] <= range.high) {
      self = next
      return (answer, values)
    }
  }

  (:impossible, before)
}

fn Trial.try_values(edit self, seek: Seek, found: [F64]) -> (Answer, List<F64>) {
  @move_to(@model.after_seek(seek, found), @values(), seek.ranges.map(range => range.at))
}

fn Trial.move_to(
  edit self,
  asked: Model?,
  signs: [F64],
  adjusted: [u32] = [],
) -> (Answer, List<F64>) {
  before = @values()
  next = asked else return (:pinned, before)
  outcome = next.outcome(adjusted) catch deadlock { return (:no_plan(deadlock), before) }
  values = outcome.values_after(before, @held.rules, next.drag?.at, signs)
    else return (:impossible, before)
  if first_breach(@limits, values) is some(breach) { return (:outside(breach), before) }
  moved = next.touched.filter(at => values[at] != before[at] and next.drag?.at != at)
  (@model, @held, @before_drag) = (next, outcome, signs)
  (:changes(moved.map(at => (at, values[at])).sorted()), values)
}

fn Trial.expect_right(edit self, action: Edit) {
  (before, signs) = (@values(), @signs_for(action))
  (answer, expected) = @predict(action)
  given = perform(edit @drawing, @handles, action)
  @expect_no_side_flipped(signs)
  if answer is :no_plan(deadlock) { deadlock.expect_named(given) } else { expect given == answer }
  values = @values()
  expect values == expected
  expect first_breach(@limits, values) is none
  expect @handles.map(handle => @drawing.limits_of(handle)) == @limits
  expect @held.rules.all(rule => rule.is_true_of(values))
  expect @held.pins.all(pin => values[pin.at] == pin.value)
  expect @held.still.all(at => values[at] == before[at])

  // This also shows that a refused edit left nothing behind.
  expect @drawing.yielded_relationships().reversed()
    == @model.rules.filter(rule => not @held.rules.has(rule)).map(rule => rule.name)
  expect @drawing.yielded_pins().map(handle => handle.index)
    == @model.demands().filter(pin => not @held.pins.has(pin)).map(pin => pin.at).sorted()
  expect @pins() == @model.pins.sorted_by(pin => pin.at)
  expect_no_pin_wronged(@model, values)

  // A drag can always be ended, by letting go or by pinning it where it is.
  if @model.drag is some(drag) {
    var ended = copy @drawing, released = copy @drawing
    expect perform(edit released, @handles, :release) is :changes(_)
    expect released.source(@handles[drag.at]) != :drag
    expect perform(edit ended, @handles, :pin(drag)) == :changes([])
  }
}

fn Trial.new(count: Size) -> Trial {
  var drawing = Drawing.new()
  handles = List.filled_by(count, at => drawing.measure("m{at}", F64(at)))
  model = Model { touched: List.filled_by(count, at => u32(at)) }
  limits = List.filled(count, Limits {})
  Trial { drawing, handles, model, held: Outcome { rules: [], pins: [] }, limits }
}

// Sets or removes some limits, which are near the present value and mostly allow it. Nothing else
// changes in the model, so the edits that follow would show if it had in the drawing.
fn Trial.limit_at_random(edit self, edit rng: random.Rng) {
  at = rng.below(@handles.size)
  (handle, before) = (@handles[at], @values())
  var limits = copy @limits
  limits[at] = Limits {}
  if rng.below(5) == 0 {
    @drawing.remove_limits(handle)
    @limits = limits
  } else {
    if rng.below(3) != 0 { limits[at].lowest = before[at] - F64(rng.below(9) - 1) }
    if rng.below(3) != 0 { limits[at].highest = before[at] + F64(rng.below(9) - 1) }
    Limits { lowest, highest } = limits[at]
    if lowest is some(low) and highest is some(high) and low > high {
      expect @drawing.set_limits(handle, lowest, highest) fails :backward_range(_)
    } else if first_breach(limits, before) is some(breach) {
      expect @drawing.set_limits(handle, lowest, highest) fails :already_outside(given)
        and (given.measurement, given.value, given.limit) == (handle, breach.value, breach.limit)
    } else {
      @drawing.set_limits(handle, lowest, highest)
      @limits = limits
    }
  }

  expect @values() == before
}

// In a drawing of sums, no limit lies between two values that break none.
fn Trial.has_clear_way(self, seek: Seek) -> Bool {
  if @limits.all(limits => limits == Limits {}) { return true }
  starts = seek.ranges.map(range => @values()[range.at].clamp(range.low, range.high))
  var tried = copy self
  @stuck_drag() is none and tried.try_values(seek, starts).0 is :changes(_)
}

// Mostly has targets that some values in the ranges would meet. If the drawing finds an answer,
// that's the hint. If not, those values are, wherever the seek was promised to succeed.
fn Trial.random_seek(self, edit rng: random.Rng) -> Edit {
  var order = List.filled_by(@handles.size, at => u32(at))
  rng.shuffle(edit order)
  if not @model.rules.is_empty() {
    order = Set.of(@model.rules[rng.below(@model.rules.size)].members() + order).into_list()
  }

  count = min([1, 1, 1, 2, 2, 3, 4][rng.below(7)], order.size / 2)
  before = @values()
  var seek = Seek { goals: [], ranges: [], strength: Strength.all[rng.below(4)] }
  var meant = List<F64>()
  for pair in order[..2 * count].chunks(2) {
    value = if rng.below(4) == 0 { before[pair[1]] } else { random_value(edit rng) }
    meant.push(value)
    seek.goals.push((pair[0], random_value(edit rng)))
    seek.ranges.push(Range {
      at: pair[1],
      low: value - F64(rng.below(9)),
      high: value + F64(rng.below(9)),
    })
  }

  var tried = copy self
  if rng.below(2) == 0 and @stuck_drag() is some(drag) { tried.model.place(drag) }
  (answer, values) = tried.try_values(seek, meant)
  if answer is :changes(_) and rng.below(8) != 0 {
    for edit goal in seek.goals { goal.1 = values[goal.0] }
    if count == 1 and @model.rules.all(rule => rule.law == :sum) and @has_clear_way(seek) {
      seek.hint = meant
    }
  }

  var asked = copy @drawing
  if perform(edit asked, @handles, :seek(seek)) is :changes(_) {
    seek.hint = seek.ranges.map(range => asked.value(@handles[range.at]))
    seek.is_hint_for_retry = @model.drag is some(drag)
      and not order[..2 * count].has(drag.at)
      and asked.pin_of(@handles[drag.at]) != @drawing.pin_of(@handles[drag.at])
  }

  :seek(seek)
}

fn edit_at_random(seed: u64, count: Size, laws: [Law], has_limits: Bool = false) {
  var rng = random.new(seed), trial = Trial(count)
  for serial in 0..10 * count {
    if has_limits and rng.below(3) == 0 { trial.limit_at_random(edit rng) }
    action = random_edit(edit rng, trial.model, laws, serial)
    trial.expect_right(action)
    if rng.below(6) == 0 {
      seek = trial.random_seek(edit rng)
      trial.expect_right(seek)
    }
  }
}

// Returns edits that end in a drag that can't spring back. Those are rare, and the model is too
// slow to search for one, so this asks the drawing.
fn edits_that_get_stuck(edit rng: random.Rng, count: Size) -> List<Edit> {
  for _ in 0..10_000 {
    var trial = Trial(count), edits = List<Edit>()
    for serial in 0..10 * count {
      action = random_edit(edit rng, trial.model, Law.all, serial)
      if perform(edit trial.drawing, trial.handles, action) is not :changes(_) { continue }
      trial.model = trial.model.after(action) else panic("the edit was allowed")
      edits.push(action)
      :drag(drag) = action else continue
      var released = copy trial.drawing
      dragged = trial.handles[drag.at]
      _ = released.release()
      if released.pin_of(dragged) != trial.drawing.pin_of(dragged) { return edits }
    }
  }

  panic("no release left a pin")
}

test "random edits follow the rules" (seed: u64) { edit_at_random(seed, small, [:sum]) }

test "random edits follow the rules when values can be impossible" (seed: u64) {
  edit_at_random(seed, small, Law.all)
}

test "random edits to a larger drawing follow the rules" (seed: u64, is_linear: Bool) {
  laws = if is_linear { Law.all[..1] } else { Law.all[..] }
  edit_at_random(seed, small + 1 + Size(seed % 34), laws)
}

test "random edits follow the rules when measurements have limits" (seed: u64, is_linear: Bool) {
  laws = if is_linear { Law.all[..1] } else { Law.all[..] }
  edit_at_random(seed, small + Size(seed % 6), laws, has_limits: true)
}

test "random edits follow the rules when a drag can't spring back" (seed: u64) {
  var rng = random.new(seed), stuck = Trial(10)
  for action in edits_that_get_stuck(edit rng, 10) { stuck.expect_right(action) }
  expect stuck.stuck_drag() is not none
  var trial = copy stuck
  for serial in 1000..1080 {
    if serial % 4 == 0 {
      var seeking = copy stuck
      seeking.expect_right(stuck.random_seek(edit rng))
      trial = copy stuck
    }

    action = random_edit(edit rng, trial.model, Law.all, serial)
    trial.expect_right(action)

    // The hand keeps moving, even if its drag was refused.
    if action is :drag(drag) and drag.at != stuck.model.drag?.at {
      for _ in 0..3 {
        trial.expect_right(:drag(Pin { ..drag, value: random_value(edit rng) }))
      }
    }
  }
}
