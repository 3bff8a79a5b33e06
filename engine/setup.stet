// What the user has asked for, and how that becomes a plan and then a program.
import ./graph { Graph, Step }
import ./linker { Linker }
import ./obstacle { Obstacle }
import ./planner { Planner }
import ./relationship { Relationship, Strength }

pub data Pin { value: F64, strength: Strength }

// `is_met` says that the drawing's values agree with the relationship.
pub data Entry { relationship: Frozen<Relationship>, is_met: Bool = false }

// An edit changes a copy of this, which replaces the drawing's only if the edit is accepted.
pub data Setup {
  entries: List<Entry> = [],  // The oldest is first.
  pins: List<Pin?> = [],      // By measurement.

  // Every measurement, starting with the one that's least willing to move: those that were
  // touched, the latest first, and then the others as they were added.
  precedence: List<u32> = [],
}

// A drag stands in for its measurement's pin, and is the newest of its strength.
pub data Grip { measurement: u32, strength: Strength }

pub type Plan { pub readonly grip: Grip?, pub readonly held_pins: List<u32>, steps: List<Step> }

pub fn Plan.empty() -> Plan { Plan { grip: none, held_pins: [], steps: [] } }

// Returns the position of the relationship that solves for a measurement.
pub fn Plan.writer_of(self, measurement: u32) -> u32? {
  @steps.first_where(step => step.output == measurement)?.relationship
}

pub fn Setup.add_measurement(edit self) -> u32 {
  measurement = u32(@pins.size)
  @pins.push(none)
  @precedence.push(measurement)
  measurement
}

pub fn Setup.touch(edit self, measurement: u32) {
  @precedence.retain(other => other != measurement)
  @precedence.insert(0, measurement)
}

// Fails if the grip or anything that's required can't hold.
pub fn Setup.plan(self, grip: Grip?) -> Plan fails Obstacle {
  claim if succeeds { result.grip == grip and @is_in_order(result) }

  plan = @propose(grip)
  if not @check_order(plan) { panic("the planner's steps are out of order") }
  plan
}

// No step writes what's dragged or pinned, nor what an earlier step wrote or read.
spec fn Setup.is_in_order(self, plan: Plan) -> Bool {
  every at, step in plan.steps {
    @mentions(step, step.output)
      and plan.grip?.measurement != step.output
      and not plan.held_pins.has(step.output)
      and every earlier in 0..at { not @mentions(plan.steps[earlier], step.output) }
  }
}

spec fn Setup.mentions(self, step: Step, measurement: u32) -> Bool {
  step.relationship < @entries.size
    and @entries[step.relationship].relationship.members.has(measurement)
}

fn Setup.check_order(self, plan: Plan) -> Bool {
  claim if result { @is_in_order(plan) }

  var is_used = List.filled(@pins.size, false)
  if plan.grip is some(grip) { is_used[grip.measurement] = true }
  mark_all(edit is_used, plan.held_pins)
  for at, step in plan.steps {
    invariant every earlier in 0..at {
      every member: u32 {
        if @mentions(plan.steps[earlier], member) { member < is_used.size and is_used[member] }
      }
    }

    members = @entries[step.relationship].relationship.members
    if is_used[step.output] or not members.has(step.output) { return false }
    mark_all(edit is_used, members)
  }

  true
}

fn mark_all(edit marks: [Bool], positions: [u32]) {
  claim every at in positions { at < marks.size and marks[at] }
  claim every at, was_marked in old marks {
    if was_marked { marks[at] }
  }

  for at in positions { marks[at] = true }
}

fn Setup.propose(self, grip: Grip?) -> Plan fails Obstacle {
  var held_pins = @pins_of(:required, grip), required_pins = copy held_pins
  if grip is some(held) and held.strength == :required { required_pins.push(held.measurement) }
  var planner = Planner.new(@graph(), @relationships_of(:required), required_pins)
  for strength in [Strength.strong, :medium, :weak] {
    if grip is some(held) and held.strength == strength { planner.insist_on_pin(held.measurement) }
    for pin in @pins_of(strength, grip) {
      if planner.offer_pin(pin) { held_pins.push(pin) }
    }

    for relationship in reverse @relationships_of(strength) {
      _ = planner.offer_relationship(relationship)
    }
  }

  // Whatever is still free stays where it is, as if it had the weakest of pins.
  for measurement in @precedence { _ = planner.offer_pin(measurement) }

  // allow(slow-guard): `finish` makes one pass over the measurements, as the line above does.
  Plan { grip, held_pins, steps: planner.finish() }
}

fn Setup.graph(self) -> Graph {
  var graph = Graph.new(@pins.size)
  for entry in @entries {
    graph.add(entry.relationship.members, entry.relationship.target_count)
  }

  graph
}

fn Setup.pins_of(self, strength: Strength, grip: Grip?) -> List<u32> {
  @precedence.filter(at => @pins[at]?.strength == strength and grip?.measurement != at)
}

fn Setup.relationships_of(self, strength: Strength) -> List<u32> {
  var found = List<u32>()
  for at, entry in @entries {
    if entry.relationship.strength == strength { found.push(u32(at)) }
  }

  found
}

// Joins the routines that the edit disturbs. The others are left out, and not only for speed:
// turning one around could round differently, or pick the other root, and move what nobody touched.
pub fn Setup.link(self, plan: Plan, values: [F64], edit linker: Linker) {
  tested claim linker.program.input == plan.grip?.measurement

  linker.start(values.size, plan.grip?.measurement)
  for measurement in plan.held_pins {
    pin = @pins[measurement] else panic("only a pin can be held")
    if pin.value != values[measurement] { linker.set(measurement, pin.value) }
  }

  for step in plan.steps {
    entry = @entries[step.relationship]
    if not entry.is_met or entry.relationship.members.any(member => linker.has_updated(member)) {
      linker.solve(step.output, entry.relationship.formulas, entry.relationship.members, values)
    }
  }
}

// Records that the plan has been carried out.
pub fn Setup.mark_met(edit self, plan: Plan) {
  for edit entry in @entries { entry.is_met = false }
  for step in plan.steps { @entries[step.relationship].is_met = true }
}
