// Formulas that run either way. Say how a drawing's measurements are related and which are pinned,
// and the rest are worked out, in whichever direction that takes.
//
// Each edit returns the measurements that it changed, or else fails with a Refusal and changes
// nothing. Passing a Measurement from another drawing is a bug, and may panic.

pub module

import ./engine/bytecode { Program, are_finite, lists_the_changes }
import ./engine/formula
import ./engine/limits as limiting { are_within, limits_at }
import ./engine/linker { Linker }
import ./engine/names { Names }
import ./engine/network { Network }
import ./engine/obstacle { Obstacle }
import ./engine/relationship as relationships
import ./engine/search { Point, max_goals, tolerance }
import ./engine/seek as seeks { Seek }
import ./engine/setup { Amendment, Grip, Setup }

part proofs/refusals

pub type Measurement = formula.Measurement
pub type Formula = formula.Formula
pub type Routine = formula.Routine
pub type Relationship = relationships.Relationship
pub type Strength = relationships.Strength
pub type Flaw = relationships.Flaw
pub type Pin = setup.Pin
pub type Limits = limiting.Limits
pub type Change = bytecode.Change
pub type Goal = seeks.Goal
pub type Adjustment = seeks.Adjustment

// Import this by name to write formulas, as in `stack.over(seat_angle.tan())`.
pub trait Term = formula.Term

// A value of a measurement, and the limit that it's beyond.
pub data Breach { measurement: Measurement, name: Text, value: F64, limit: F64 }

fn Breach.position(self) -> Text {
  "{@value}, {if @value < @limit { "below" } else { "above" }} its limit of {@limit}"
}

pub type Refusal =
  // These relationships can't give way, and each would have to wait for another's answer.
  | cycle(List<Text>)
  // These relationships can't give way, and have too few measurements left to solve for.
  | conflict(List<Text>)
  // This measurement's own pin is stronger than the drag or the seek.
  | pinned(Text)
  // This measurement's routine has no finite answer, as when a triangle can't close.
  | impossible(Text)
  // A measurement would be outside its limits. If several would, it's the one that was added first.
  | outside_limits(Breach)
  // The measurement's present value is outside the limits that were asked for.
  | already_outside(Breach)
  // A number that was given for this measurement is infinite or not a number.
  | not_finite(Text)
  | duplicate_relationship(Text)
  | unknown_relationship(Text)
  // These five say how a seek is malformed, as `not_finite` may too. Limits can be a
  // `backward_range` as well.
  | no_goals
  | too_many_goals
  | unequal_counts
  | named_twice(Text)
  | backward_range(Text)
  // A seek found no values that meet these goals.
  | no_answer(List<Text>)

Refusal is Shown {
  fn text(self) -> Text {
    match self {
      :cycle(names) => "these can't be ordered without a cycle: {names.join(", ")}"
      :conflict(names) => "too much is fixed to satisfy: {names.join(", ")}"
      :pinned(name) => "{name} is pinned more strongly than it's being dragged"
      :impossible(name) => "no {name} fits those values"
      :outside_limits(breach) => "{breach.name} would be {breach.position()}"
      :already_outside(breach) => "{breach.name} is already {breach.position()}"
      :not_finite(name) => "{name} has to be a finite number"
      :duplicate_relationship(name) => "there's already a relationship called {name}"
      :unknown_relationship(name) => "there's no relationship called {name}"
      :no_goals => "a seek needs a goal"
      :too_many_goals => "a seek can't have more than {max_goals} goals"
      :unequal_counts => "a seek needs as many measurements to adjust as it has goals"
      :named_twice(name) => "{name} is named twice in the seek"
      :backward_range(name) => "the range for {name} runs backward"
      :no_answer(names) => "no answer was found for: {names.join(", ")}"
    }
  }
}

// Whether the edit had a plan, and was refused for the values that came of it.
fn Refusal.is_for_values(self) -> Bool { self is :impossible(_) | :outside_limits(_) }

// What decides a measurement's value in the current plan. A free one just stays where it is.
pub type Source = drag | pin | relationship(Text) | free

// A hand keeps moving after its drag is refused, so that's remembered until anything else is tried.
// If it was for its values, the linker still has the drag's program. The same goes for the spare
// linker and `second_refusal`, which is from trying again with a pin left for another drag.
type RefusedDrag {
  grip: Grip,
  refusal: Refusal,
  second_refusal: Refusal?,
  grounds: ProofOnly<Grounds>,
}

// The drawing that a drag was refused in, and the programs that were linked for it.
spec data Grounds {
  names: Names,
  values: List<F64>,
  setup: Setup,
  network: Network,
  program: Program,
  second_program: Program,
}

pub type Drawing {
  names: Names = Names.new(),
  values: List<F64> = [],
  setup: Setup = Setup.new(),
  network: Network = Network.new(),
  program: Program = Program.new(),  // The plan's bytecode, which a drag replays.
  linker: Linker = Linker.new(),
  spare_linker: Linker = Linker.new(),  // For what's tried after an edit's values are refused.
  refused: RefusedDrag? = none,
}
  claim are_finite(@values)
  claim are_within(@setup.limits, @values) and @program.is_watching(@setup.limits)
  claim every pub method except [set_limits, remove_limits] {
    identical(@setup.limits, old @setup.limits)
  }

  claim @program.input == @setup.grip?.measurement and @setup.allows(@setup.grip)
  claim if @refused is some(last) { @has_grounds_for(last) }

  // These rest on the checks in `Network.accept`, which panic if the planner has gone wrong.
  claim @values.size == @setup.pins.size and @network.is_in_step(@setup)
  claim @network.is_followed_by(@program)
  claim @network.keeps_required(@setup.pins, @setup.grip)
  claim @network.keeps_pins(@setup, @values)
  claim @network.will_keep_pins(@setup.pins, @program, @values)
  claim if @network.is_small() { @network.wrongs_no_pin(@setup.pins, @setup.grip) }

// Nothing that led to the refusal has changed.
spec fn Drawing.has_grounds_for(self, last: RefusedDrag) -> Bool {
  identical(@names, last.grounds.names)
    and identical(@values, last.grounds.values)
    and identical(@setup, last.grounds.setup)
    and @network.is_as_it_was(last.grounds.network)
    and @still_stands(last.refusal, last.grip, @linker.program, last.grounds.program)
    and if last.second_refusal is some(second) {
      last.refusal.is_for_values()
        and @still_stands(second, last.grip, @spare_linker.program, last.grounds.second_program)
    }
}

spec fn Drawing.still_stands(
  self,
  refusal: Refusal,
  grip: Grip,
  program: Program,
  linked: Program,
) -> Bool {
  match refusal {
    :cycle(_) | :conflict(_) => true
    :impossible(_) | :outside_limits(_) => program.is_as_it_was(linked)
      and program.input == grip.measurement
      and program.is_watching(@setup.limits)
    else => false
  }
}

// The same in all but its scratch space.
spec fn Drawing.is_as_it_was(self, before: Drawing) -> Bool {
  identical(@names, before.names)
    and identical(@values, before.values)
    and identical(@setup, before.setup)
    and @network.is_as_it_was(before.network)
    and @program.is_as_it_was(before.program)
}

// The pins, with one in place of any drag.
spec fn Drawing.pins_with_one_left(self) -> [Pin?] {
  Grip { measurement, strength } = @setup.grip else return @setup.pins
  value = @values.get(measurement) else return @setup.pins
  @setup.pins_after(:pin(measurement, Pin { value, strength }))
}

// The pins that an edit starts from. One is left only if it found that springing back has no
// answer.
spec fn Drawing.pins_after_drag(self) -> [Pin?] {
  if Drawing.can_spring_back returned false { @pins_with_one_left() } else { @setup.pins }
}

spec fn Drawing.has_changed_one_pin(self, before: [Pin?], changed: Measurement, pin: Pin?) -> Bool {
  every at, now in @setup.pins {
    identical(now, if at == changed.index { pin } else { before.get(at) else none })
  }
}

// Each goal is met and has no pin. Each adjusted measurement is in its range, and is pinned there.
spec fn Drawing.has_answered(self, request: Seek) -> Bool {
  (every goal in request.goals {
    at = goal.measurement.index
    @values.get(at) is some(value)
      and (value - goal.target).abs() <= 0.000001
      and @setup.pins.get(at) is some(none)
  })
    and every adjustment in request.adjusted {
      at = adjustment.measurement.index
      @values.get(at) is some(value)
        and adjustment.low <= value <= adjustment.high
        and @setup.pins.get(at) is some(some(pin))
        and pin == Pin { value, strength: request.strength }
        and not @network.settled.writes(at)
    }
}

spec fn Drawing.has_kept_other_pins(self, request: Seek, before: [Pin?]) -> Bool {
  every at, now in @setup.pins {
    request.names(at) or identical(now, before.get(at) else none)
  }
}

// The measurement has these limits now. Nothing else has changed, not even a drag that's in force.
spec fn Drawing.has_only_limited(
  self,
  changed: Measurement,
  limits: Limits,
  before: Drawing,
) -> Bool {
  identical(@names, before.names)
    and identical(@values, before.values)
    and identical(@network, before.network)
    and @program.is_as_it_was(before.program)
    and @setup.has_only_limited(changed.index, limits, before.setup)
}

// A drag's own value is only written after its edit is made, and has to be within its limits too.
spec fn Drawing.allows_input(self, input: F64) -> Bool {
  @setup.grip is not some(grip) or limits_at(@setup.limits, grip.measurement).allows(input)
}

// What's true after any accepted edit, apart from its pins.
spec fn Drawing.has_made(self, amendment: Amendment, before: Drawing, changes: [Change]) -> Bool {
  lists_the_changes(changes, before.values, @values, amendment.grip()?.measurement)
    and @setup.grip == amendment.grip()
    and identical(@setup.limits, before.setup.limits)
    and @network.has_amended_relationships(amendment, before.network)
    and @network.runs_what_is_new(amendment, before.network, @program)
}

pub fn Drawing.new() -> Drawing { Drawing {} }

// Adds a measurement. When there's a choice of what to move, later ones move before earlier ones.
pub fn Drawing.measure(edit self, take name: Text, value: F64) -> Measurement fails Refusal {
  claim if fails { identical(self, old self) }

  if not value.is_finite() { fail :not_finite(name) }
  @refused = none
  @names.add(name)
  @values.push(value)
  @setup.add_measurement()
  @network.add_measurement()
  formula.measurement_at(u32(@values.size - 1))
}

pub fn Drawing.value(self, measurement: Measurement) -> F64 { @values[measurement.index] }
pub fn Drawing.name(self, measurement: Measurement) -> Str { @names.at(measurement.index) }

pub fn Drawing.relate(edit self, take relationship: Relationship) -> List<Change> fails Refusal {
  claim if fails { @is_as_it_was(old self) }
  claim if succeeds { lists_the_changes(result, old @values, @values, none) }
  claim if succeeds { identical(@setup.pins, (old self).pins_after_drag()) }
  claim if succeeds {
    @network.has_amended_relationships(:relate([relationship]), old @network)
  }

  @relate_all([relationship])
}

// Adds several relationships as one edit, which plans just once.
pub fn Drawing.relate_all(edit self, take added: List<Relationship>) -> List<Change> fails Refusal {
  claim if fails { @is_as_it_was(old self) }
  claim if succeeds { lists_the_changes(result, old @values, @values, none) }
  claim if succeeds { identical(@setup.pins, (old self).pins_after_drag()) }
  claim if succeeds {
    @network.has_amended_relationships(:relate(added), old @network)
  }

  if @repeated_name(added) is some(name) { fail :duplicate_relationship(name) }
  @make(:relate(added))
}

pub fn Drawing.unrelate(edit self, name: Str) -> List<Change> fails Refusal {
  claim if fails { @is_as_it_was(old self) }
  claim if succeeds { lists_the_changes(result, old @values, @values, none) }
  claim if succeeds { identical(@setup.pins, (old self).pins_after_drag()) }
  claim if succeeds {
    (old @setup).names.position(name) is some(was)
      and @network.has_amended_relationships(:unrelate(u32(was)), old @network)
  }

  at = @setup.names.position(name) else fail :unknown_relationship(name)
  @make(:unrelate(u32(at)))
}

// Holds a measurement at a value, in place of any pin that it had. A pin that has to give way is
// kept, and comes back when it can. Of two that are equally strong, the older gives way.
pub fn Drawing.pin(
  edit self,
  measurement: Measurement,
  value: F64,
  strength: Strength,
) -> List<Change> fails Refusal {
  claim if fails { @is_as_it_was(old self) }
  claim if succeeds { lists_the_changes(result, old @values, @values, none) }
  claim if succeeds {
    @has_changed_one_pin((old self).pins_after_drag(), measurement, Pin { value, strength })
  }

  claim if succeeds and strength == :required { @value(measurement) == value }

  if not value.is_finite() { fail :not_finite(@name(measurement)) }
  @make(:pin(measurement.index, Pin { value, strength }))
}

// Frees a measurement, which stays where it is until something moves it.
pub fn Drawing.unpin(edit self, measurement: Measurement) -> List<Change> fails Refusal {
  claim if fails { @is_as_it_was(old self) }
  claim if succeeds { lists_the_changes(result, old @values, @values, none) }
  claim if succeeds {
    @has_changed_one_pin((old self).pins_after_drag(), measurement, none)
  }

  @make(:unpin(measurement.index))
}

// Moves a measurement, and returns all the others that changed. The first call plans, and further
// calls with the same measurement and strength only replay that plan.
//
// Pins and relationships that are no stronger than the drag give way if they have to. If a stronger
// one would have to, the drag is refused. The measurement's own pin, if it has one, moves with it.
pub fn Drawing.drag(
  edit self,
  measurement: Measurement,
  value: F64,
  strength: Strength = :strong,
) -> List<Change> fails Refusal {
  claim if fails { @is_as_it_was(old self) }
  claim if succeeds {
    lists_the_changes(result, old @values, @values, measurement.index)
  }

  claim if succeeds { identical(@value(measurement), value) }
  claim if succeeds {
    own = (old @setup.pins)[measurement.index]
    @has_changed_one_pin((old self).pins_after_drag(), measurement, own.map(pin => Pin {
      ..pin,
      value,
    }))
  }

  if not value.is_finite() { fail :not_finite(@name(measurement)) }
  grip = Grip { measurement: measurement.index, strength }
  changes = if @setup.grip == grip { @replay(value) } else { @begin_drag(grip, value) }
  @values[measurement.index] = value
  @setup.move_pin(measurement.index, value)
  changes
}

// Ends a drag, so that whatever gave way to it comes back. If that has no finite answer or breaks a
// limit, nothing moves, and the measurement is left pinned where it is, at the drag's strength.
//
// Any other edit ends the drag too, and leaves that same pin if its values are refused without it.
pub fn Drawing.release(edit self) -> List<Change> {
  claim lists_the_changes(result, old @values, @values, none)
  claim @setup.grip is none

  // A pin is left just when springing back was tried and found impossible, or broke a limit.
  claim if Drawing.adopt failed :impossible(_) or Drawing.adopt failed :outside_limits(_) {
    identical(@setup.pins, (old self).pins_with_one_left())
  } else {
    identical(@setup.pins, old @setup.pins)
  }

  grip = @setup.grip else return []
  {
    @adopt(:release) catch refusal {
      if not refusal.is_for_values() { fail refusal }
      @adopt_leaving_pin(grip, :release)
    }
  } catch _ {
    panic("a drag's own plan still holds once it ends")
  }
}

// Adjusts some measurements, each within its range, until every goal is within 0.000001 of its
// target. There can be one to four goals, and as many measurements to adjust.
//
// Then, as one edit, each adjusted measurement is pinned at the value found, and each goal loses
// any pin that it had and counts as just added. The new pins have to hold, as a drag does.
pub fn Drawing.seek(
  edit self,
  goals: [Goal],
  adjusted: [Adjustment],
  strength: Strength = :strong,
) -> List<Change> fails Refusal {
  spec asked = Seek { goals, adjusted, strength }
  claim if fails { @is_as_it_was(old self) }
  claim if succeeds { lists_the_changes(result, old @values, @values, none) }
  claim if succeeds { @has_answered(asked) and @setup.grip is none }
  claim if succeeds { @has_kept_other_pins(asked, (old self).pins_after_drag()) }

  request = Seek { goals, adjusted, strength }
  @check_form(request)
  for measurement in request.measurements() { @check_own_pin(measurement.index, strength) }

  // As in `make`, with finding no answer in place of an impossible value.
  @adopt_answer(request) catch refusal {
    if refusal is :no_answer(_)
        and @setup.grip is some(ended)
        and not request.names(ended.measurement)
        and not @can_spring_back() {
      own = @leave_pin(ended)
      { return @adopt_answer(request) } catch _ { _ = @setup.replace_pin(ended.measurement, own) }
    }

    fail refusal
  }
}

// Keeps a measurement between these values, ends included, in place of any limits that it had. Any
// edit that would take it outside them is refused. This moves nothing, and doesn't end a drag.
pub fn Drawing.set_limits(
  edit self,
  measurement: Measurement,
  lowest: F64? = none,
  highest: F64? = none,
) fails Refusal {
  spec asked = Limits { lowest, highest }
  spec is_finite = (lowest else 0.0).is_finite() and (highest else 0.0).is_finite()
  spec is_backward = lowest is some(least) and highest is some(most) and least > most
  claim (fails :not_finite(_)) == not is_finite
  claim (fails :backward_range(_)) == (is_finite and is_backward)
  claim (fails :already_outside(_))
    == (is_finite and not is_backward and not asked.allows(@value(measurement)))
  claim succeeds == (is_finite and asked.allows(@value(measurement)))
  claim if fails {
    identical(self, old self)
  } else {
    @has_only_limited(measurement, asked, old self)
  }

  for end in [lowest, highest] {
    if end is some(number) and not number.is_finite() { fail :not_finite(@name(measurement)) }
  }

  if lowest is some(low) and highest is some(high) and low > high {
    fail :backward_range(@name(measurement))
  }

  (limits, value) = (Limits { lowest, highest }, @value(measurement))
  if limits.broken_by(value) is some(limit) {
    fail :already_outside(Breach { measurement, name: @name(measurement), value, limit })
  }

  @replace_limits(measurement, limits)
}

pub fn Drawing.remove_limits(edit self, measurement: Measurement) {
  claim @has_only_limited(measurement, Limits {}, old self)

  @replace_limits(measurement, Limits {})
}

// Both ends are none if the measurement has no limits.
pub fn Drawing.limits_of(self, measurement: Measurement) -> Limits {
  claim measurement.index >= @values.size or result.allows(@value(measurement))

  limits_at(@setup.limits, measurement.index)
}

pub fn Drawing.source(self, measurement: Measurement) -> Source {
  require measurement.index < @values.size

  if @setup.grip?.measurement == measurement.index { return :drag }
  if @network.settled.writers[measurement.index] is some(writer) {
    return :relationship(@setup.names.key_at(writer))
  }

  if @setup.pins[measurement.index] is none { :free } else { :pin }
}

// The measurement's pin, whether it holds or has given way. A drag isn't a pin.
pub fn Drawing.pin_of(self, measurement: Measurement) -> Pin? { @setup.pins[measurement.index] }

// The measurements whose pins have given way, oldest measurement first.
pub fn Drawing.yielded_pins(self) -> List<Measurement> {
  var yielded = List<Measurement>()
  for at, writer in @network.settled.writers {
    if (@setup.pins[at] is not none) & (writer is not none) {
      yielded.push(formula.measurement_at(u32(at)))
    }
  }

  yielded
}

// The names of the relationships that have given way, oldest first.
pub fn Drawing.yielded_relationships(self) -> List<Text> {
  var yielded = List<Text>()
  for at in 0..@setup.names.size {
    if not @network.settled.is_met(u32(at)) { yielded.push(@setup.names.key_at(at)) }
  }

  yielded
}

// The bytecode that the current drag replays, for people to read. It's empty if there's no drag.
pub fn Drawing.listing(self) -> List<Text> {
  if @setup.grip is none { [] } else { @program.listing(at => @names.at(at)) }
}

// Returns the first name that's taken, by the drawing's relationships or by an earlier one of
// these.
fn Drawing.repeated_name(self, added: [Relationship]) -> Text? {
  claim if result is none { @setup.are_new_names(added) }

  var seen = Set<Text>()
  for at, relationship in added {
    invariant added.size <= 1 or every earlier in 0..at { seen.has(added[earlier].name) }

    if @setup.names.has(relationship.name) or (added.size > 1 and not seen.add(relationship.name)) {
      return relationship.name
    }
  }

  none
}

fn Drawing.replace_limits(edit self, measurement: Measurement, limits: Limits) {
  require measurement.index < @values.size
  proved require @values.get(measurement.index) is not some(value) or limits.allows(value)

  @refused = none
  @program.forget_limits()
  @setup.set_limits(measurement.index, limits)
}

fn Drawing.check_own_pin(self, measurement: u32, strength: Strength) fails Refusal {
  if @setup.pins[measurement] is some(pin) and pin.strength.is_stronger_than(strength) {
    fail :pinned(@names.at(measurement))
  }
}

fn Drawing.begin_drag(edit self, grip: Grip, value: F64) -> List<Change> fails Refusal {
  claim if fails { @is_as_it_was(old self) }
  claim if succeeds {
    @has_made(:drag(grip), old self, result) and @allows_input(value)
  }

  claim if succeeds { identical(@setup.pins, (old self).pins_after_drag()) }

  // Only the same drag is refused from memory, and if that was for its values, only if this one is
  // too.
  claim Drawing.make called
    or fails :pinned(_)
    or (old @refused is some(last)
      and last.grip == grip
      and (not last.refusal.is_for_values() or @linker.program.has_failed_on(value, @setup.limits))
      and (last.second_refusal is not some(:impossible(_) | :outside_limits(_))
        or @spare_linker.program.has_failed_on(value, @setup.limits)))

  @check_own_pin(grip.measurement, grip.strength)
  if @refused is some(last) and last.grip == grip {
    if not last.refusal.is_for_values() { fail last.refusal }
    try_out(edit @linker.program, value, @setup.limits, @names) catch refusal {
      is_possible_with_pin = last.second_refusal is some(second)
        and second.is_for_values()
        and @spare_linker.program.has_answer_for(value, @setup.limits)
      if not is_possible_with_pin { fail refusal }
    }
  }

  @make(:drag(grip), value)
}

fn Drawing.replay(edit self, value: F64) -> List<Change> fails Refusal {
  if @refused is not none { @refused = none }
  try_out(edit @program, value, @setup.limits, @names)
  changes = @program.commit(edit @values)

  // This comes last, so that a move that's refused leaves the program alone.
  if @program.is_worth_batching() { @program.batch(edit @linker.program) }
  changes
}

// Makes any edit but a release. If it's refused for its values and ends a drag that can't spring
// back, it's tried again as if that drag had been released. A refusal is always the first try's.
fn Drawing.make(edit self, amendment: Amendment, input: F64 = 0.0) -> List<Change> fails Refusal {
  proved require @setup.are_new_names(amendment.added()), @setup.allows(amendment.grip())
  claim if fails { @is_as_it_was(old self) }
  claim if succeeds {
    @has_made(amendment, old self, result) and @allows_input(input)
  }

  claim if succeeds {
    identical(@setup.pins, amendment.pins_after((old self).pins_after_drag()))
  }

  claim if fails :impossible(_) { @linker.program.has_failed_on(input, []) }
  claim if fails :outside_limits(_) { @linker.program.has_failed_on(input, @setup.limits) }

  @adopt(amendment, input) catch refusal {
    var second_refusal: Refusal? = none

    // An edit of the dragged measurement overrides the pin that would be left, so that can't help.
    if refusal.is_for_values()
        and @setup.grip is some(ended)
        and not amendment.is_about(ended.measurement)
        and not @can_spring_back() {
      swap(edit @linker, edit @spare_linker)
      {
        return @adopt_leaving_pin(ended, amendment, input)
      } catch second {
        second_refusal = second
      }

      swap(edit @linker, edit @spare_linker)
    }

    if amendment is :drag(grip) {
      spec grounds = Grounds {
        names: old @names,
        values: old @values,
        setup: old @setup,
        network: old @network,
        program: @linker.program,
        second_program: @spare_linker.program,
      }

      @refused = RefusedDrag { grip, refusal, second_refusal, grounds: proof_only(grounds) }
    }

    fail refusal
  }
}

// Whether a release would give every measurement a finite value within its limits, with no pin
// left.
fn Drawing.can_spring_back(edit self) -> Bool {
  proved require @refused is none
  claim @is_as_it_was(old self)
  claim result == not @spare_linker.program.has_failed_on(0.0, @setup.limits)

  spec before = @network
  @network.propose(@setup, :release) catch _ { panic("all that's required had a plan before") }
  @network.link(@setup, :release, @values, edit @spare_linker)
  @network.take_back(@setup, :release, proof_only(before))
  @spare_linker.program.has_answer_for(0.0, @setup.limits)
}

// The pin takes over the drag's value, strength and age, so by itself it disturbs nothing. Returns
// the one that it replaces.
fn Drawing.leave_pin(edit self, ended: Grip) -> Pin? {
  proved require @setup.grip == ended, @refused is none

  Grip { measurement, strength } = ended
  @setup.replace_pin(measurement, Pin { value: @values[measurement], strength })
}

fn Drawing.adopt_leaving_pin(
  edit self,
  ended: Grip,
  amendment: Amendment,
  input: F64 = 0.0,
) -> List<Change> fails Refusal {
  proved require @setup.grip == ended, @refused is none
  proved require not amendment.is_about(ended.measurement)
  proved require @setup.are_new_names(amendment.added()), @setup.allows(amendment.grip())
  claim if fails { @is_as_it_was(old self) }
  claim if succeeds {
    @has_made(amendment, old self, result) and @allows_input(input)
  }

  claim if succeeds {
    identical(@setup.pins, amendment.pins_after((old self).pins_with_one_left()))
  }

  own = @leave_pin(ended)
  @adopt(amendment, input) catch refusal {
    _ = @setup.replace_pin(ended.measurement, own)
    fail refusal
  }
}

fn Drawing.check_form(self, request: Seek) fails Refusal {
  Seek { goals, adjusted, .. } = request
  if goals.is_empty() { fail :no_goals }
  if goals.size > max_goals { fail :too_many_goals }
  if goals.size != adjusted.size { fail :unequal_counts }
  named = request.measurements()
  for at, measurement in named {
    if named[at + 1..].has(measurement) { fail :named_twice(@name(measurement)) }
  }

  for Goal { measurement, target } in goals {
    if not target.is_finite() { fail :not_finite(@name(measurement)) }
  }

  for Adjustment { measurement, low, high } in adjusted {
    if not (low.is_finite() and high.is_finite()) { fail :not_finite(@name(measurement)) }
  }

  for Adjustment { measurement, low, high } in adjusted {
    if low > high { fail :backward_range(@name(measurement)) }
  }
}

fn Drawing.adopt_answer(edit self, request: Seek) -> List<Change> fails Refusal {
  claim if fails { @is_as_it_was(old self) }
  claim if succeeds { lists_the_changes(result, old @values, @values, none) }
  claim if succeeds { @has_answered(request) and @setup.grip is none }
  claim identical(@setup.limits, old @setup.limits)
  claim if succeeds { @has_kept_other_pins(request, old @setup.pins) }

  answer = @find_answer(request)
  changes = @adopt(request.amendment(answer))
  if not @check_answer(request) { panic("the edit didn't come out as its trial did") }
  changes
}

// The search isn't proved, so this goes by the drawing that came of it.
fn Drawing.check_answer(self, request: Seek) -> Bool {
  claim if result { @has_answered(request) }

  request.goals.all(goal => {
    (@value(goal.measurement) - goal.target).abs() <= tolerance
      and @pin_of(goal.measurement) is none
  })
    and request.adjusted.all(adjustment => {
      Adjustment { measurement, low, high } = adjustment
      low <= @value(measurement) <= high
        and @pin_of(measurement) == Pin { value: @value(measurement), strength: request.strength }
        and @network.settled.writers[measurement.index] is none
    })
}

// Plans the seek, tries values, and takes the plan back.
fn Drawing.find_answer(edit self, request: Seek) -> Point fails Refusal {
  claim @is_as_it_was(old self)

  @refused = none
  amendment = request.amendment(request.present(@values))
  spec before = @network
  @network.propose(@setup, amendment) catch obstacle {
    @network.take_back(@setup, amendment, proof_only(before))
    fail refusal_for(obstacle, @setup, amendment)
  }

  answer = request.search(edit @network, @setup, @values, edit @linker)
  @network.take_back(@setup, amendment, proof_only(before))
  answer else fail :no_answer(request.goals.map(goal => copy @name(goal.measurement)))
}

// Every edit that needs a new plan ends here. Only the network is changed while the edit can still
// fail. Unless it's a drag, the program doesn't read its input.
fn Drawing.adopt(edit self, amendment: Amendment, input: F64 = 0.0) -> List<Change> fails Refusal {
  proved require @setup.are_new_names(amendment.added()), @setup.allows(amendment.grip())
  claim if fails { @is_as_it_was(old self) }
  claim if succeeds {
    @has_made(amendment, old self, result) and @allows_input(input)
  }

  claim if succeeds { identical(@setup.pins, (old @setup).pins_after(amendment)) }
  claim if fails :impossible(_) { @linker.program.has_failed_on(input, []) }
  claim if fails :outside_limits(_) { @linker.program.has_failed_on(input, @setup.limits) }

  @refused = none
  spec before = @network
  @network.propose(@setup, amendment) catch obstacle {
    @network.take_back(@setup, amendment, proof_only(before))
    fail refusal_for(obstacle, @setup, amendment)
  }

  @network.link(@setup, amendment, @values, edit @linker)
  try_out(edit @linker.program, input, @setup.limits, @names) catch refusal {
    @network.take_back(@setup, amendment, proof_only(before))
    fail refusal
  }

  @network.accept(@setup, amendment, @linker.program, @values, proof_only(before))
  @setup.amend(amendment)
  swap(edit @program, edit @linker.program)
  @program.commit(edit @values)
}

// Runs the program, and fails if its values can't be accepted.
inline fn try_out(edit program: Program, input: F64, limits: [Limits], names: Names) fails Refusal {
  proved require program.is_watching(limits)
  claim program.is_as_it_was(old program) and program.is_watching(limits)
  claim fails == program.has_failed_on(input, limits)
  claim (fails :impossible(_)) == program.has_failed_on(input, [])
  claim if fails :outside_limits(breach) {
    at = breach.measurement.index
    program.is_first_outside(at, breach.value, limits)
      and limits_at(limits, at).is_broken_at(breach.limit, breach.value)
  }

  program.run(input)
  if program.impossible() is some(measurement) { fail :impossible(names.at(measurement.index)) }
  if program.first_outside(limits) is some(change) {
    fail :outside_limits(breach_by(change, limits, names))
  }
}

fn breach_by(change: Change, limits: [Limits], names: Names) -> Breach {
  Change { measurement, value } = change
  limit = limits_at(limits, measurement.index).broken_by(value) else panic("it's outside them")
  Breach { measurement, name: names.at(measurement.index), value, limit }
}

fn refusal_for(obstacle: Obstacle, before: Setup, refused: Amendment) -> Refusal {
  match obstacle {
    :cycle(found) => :cycle(found.map(at => before.name(refused, at)))
    :conflict(found) => :conflict(found.map(at => before.name(refused, at)))
  }
}
