// Formulas that run either way. Say how a drawing's measurements are related and which are pinned,
// and the rest are worked out, in whichever direction that takes.
//
// Each edit returns the measurements that it changed, or else fails with a Refusal and changes
// nothing. Passing a Measurement from another drawing is a bug, and may panic.

pub module

import ./engine/bytecode
import ./engine/formula
import ./engine/obstacle { Obstacle }
import ./engine/relationship as relationships
import ./engine/setup { Entry, Pin, Setup }

pub type Measurement = formula.Measurement
pub type Formula = formula.Formula
pub type Routine = formula.Routine
pub type Relationship = relationships.Relationship
pub type Strength = relationships.Strength
pub type Flaw = relationships.Flaw
pub type Change = bytecode.Change

// Import this by name to write formulas, as in `stack.over(seat_angle.tan())`.
pub trait Term = formula.Term

pub type Refusal =
  // These relationships can't give way, and each would have to wait for another's answer.
  | cycle(List<Text>)
  // These relationships can't give way, and have too few measurements left to solve for.
  | conflict(List<Text>)
  // This measurement's routine has no finite answer, as when a triangle can't close.
  | impossible(Text)
  // The value that was given for this measurement is infinite or not a number.
  | not_finite(Text)
  | duplicate_relationship(Text)
  | unknown_relationship(Text)

Refusal is Shown {
  fn text(self) -> Text {
    match self {
      :cycle(names) => "these can't be ordered without a cycle: {names.join(", ")}"
      :conflict(names) => "too much is fixed to satisfy: {names.join(", ")}"
      :impossible(name) => "no {name} fits those values"
      :not_finite(name) => "{name} has to be a finite number"
      :duplicate_relationship(name) => "there's already a relationship called {name}"
      :unknown_relationship(name) => "there's no relationship called {name}"
    }
  }
}

pub type Drawing { names: List<Text> = [], values: List<F64> = [], setup: Setup = Setup {} }

pub fn Drawing.new() -> Drawing { Drawing {} }

// Adds a measurement. When there's a choice of what to move, later ones move before earlier ones.
pub fn Drawing.measure(edit self, take name: Text, value: F64) -> Measurement fails Refusal {
  if not value.is_finite() { fail :not_finite(name) }
  @names.push(name)
  @values.push(value)
  formula.measurement_at(@setup.add_measurement())
}

pub fn Drawing.value(self, measurement: Measurement) -> F64 { @values[measurement.index] }
pub fn Drawing.name(self, measurement: Measurement) -> Str { @names[measurement.index] }

pub fn Drawing.relate(edit self, take relationship: Relationship) -> List<Change> fails Refusal {
  @relate_all([relationship])
}

// Adds several relationships as one edit, which plans just once.
pub fn Drawing.relate_all(edit self, take added: List<Relationship>) -> List<Change> fails Refusal {
  var next = @setup, taken = Set.of(@setup.entries.map(entry => entry.relationship.name))
  for relationship in take added {
    if taken.has(relationship.name) { fail :duplicate_relationship(relationship.name) }
    taken.add(relationship.name)
    next.entries.push(Entry { relationship: Frozen.of(relationship) })
  }

  @adopt(next)
}

pub fn Drawing.unrelate(edit self, name: Str) -> List<Change> fails Refusal {
  at = @setup.entries.find_where(entry => entry.relationship.name == name)
    else fail :unknown_relationship(name)
  var next = @setup
  next.entries.remove(at)
  @adopt(next)
}

// Holds a measurement at a value, in place of any pin that it had. A pin that has to give way is
// kept, and comes back when it can. Of two that are equally strong, the older gives way.
pub fn Drawing.pin(
  edit self,
  measurement: Measurement,
  value: F64,
  strength: Strength,
) -> List<Change> fails Refusal {
  if not value.is_finite() { fail :not_finite(@name(measurement)) }
  var next = @setup
  next.pins[measurement.index] = Pin { value, strength }
  next.touch(measurement.index)
  @adopt(next)
}

// Frees a measurement, which stays where it is until something moves it.
pub fn Drawing.unpin(edit self, measurement: Measurement) -> List<Change> fails Refusal {
  var next = @setup
  next.pins[measurement.index] = none
  @adopt(next)
}

// Every edit ends here, and nothing is changed until nothing more can fail.
fn Drawing.adopt(edit self, take next: Setup) -> List<Change> fails Refusal {
  plan = next.plan() catch obstacle { fail refusal_for(obstacle, next) }
  program = next.link(plan, @values)
  if program.impossible() is some(measurement) { fail :impossible(@name(measurement)) }
  @setup = next
  @setup.mark_met(plan)
  program.commit(edit @values)
}

fn refusal_for(obstacle: Obstacle, refused: Setup) -> Refusal {
  match obstacle {
    :cycle(found) => :cycle(found.map(at => refused.entries[at].relationship.name))
    :conflict(found) => :conflict(found.map(at => refused.entries[at].relationship.name))
  }
}
