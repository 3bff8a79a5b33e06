// Chooses a direction for each relationship, and an order to run them in, starting from nothing.
// plan.stet reaches the same answer by repairing the last one, and falls back on this.
//
// The caller offers pins and relationships from the strongest to the weakest. Each is taken if it
// can hold along with all that were taken before it, so a weaker one never displaces a stronger.
//
// That question is answered by peeling, as in Vander Zanden's QuickPlan. A relationship that can
// solve for a measurement that no other one mentions may as well run last, so it's set aside, and
// the rest are tried without it. An order with no cycle exists exactly when this sets them all
// aside. Three things keep it quick:
// - Only the relationships upstream of a new offer are peeled again.
// - A measurement is *known* once it's pinned, or follows from known ones alone. Nothing weaker can
//   change how it's worked out, so searches stop there.
// - A measurement is *spoken for* once some relationship has to solve for it in any plan. That's
//   quicker to find out than peeling, and stays true.
import ./graph { Graph, Step, Users }
import ./obstacle { Obstacle, diagnose }

type MeasurementState {
  writer: u32? = none,
  is_known: Bool = false,
  is_spoken_for: Bool = false,

  // While peeling: how many of the remaining relationships mention it, and the xor of their
  // numbers, which is the relationship itself when there's just one.
  mentions: u32 = 0,
  mentioned_by: u32 = 0,
}

type RelationshipState {
  output: u32? = none,  // None unless the relationship has been taken.
  unknowns: u32,
  is_in_region: Bool = false,
  was_stuck: Bool = false,
}

internal type Planner {
  graph: read Graph,
  users: Users,
  measurements: List<MeasurementState>,
  relationships: List<RelationshipState>,
  steps: List<Step> = [],  // In the order that their outputs became known.

  region: List<u32> = [],  // What's being peeled. If that fails, the part that's stuck.

  internal readonly visits: Int = 0,  // How many relationships the searches have looked at.

  // These are only kept to reuse their memory.
  peeled: List<Step> = [],
  pending: List<u32> = [],
  reached: List<u32> = [],
}

// Starts with what's required, and fails if that can't all hold.
internal fn Planner.new(graph: Graph, required: [u32], required_pins: [u32]) -> Planner
    fails Obstacle {
  var planner = Planner {
    users: graph.users(),
    measurements: List.filled(graph.measurement_count(), MeasurementState {}),
    relationships: List.filled_by(graph.relationship_count(), relationship => {
      RelationshipState { unknowns: u32(graph.members(u32(relationship)).size) }
    }),
    graph,
  }

  for pin in required_pins { planner.measurements[pin].is_known = true }
  for relationship in required { planner.add_to_region(relationship) }
  if not planner.peel() { fail planner.obstacle() }
  planner.pending.extend(required_pins)
  for relationship in required { planner.schedule_if_ready(relationship) }
  planner.spread()
  planner
}

// Returns whether the pin was taken.
internal fn Planner.offer_pin(edit self, measurement: u32) -> Bool {
  state = @measurements[measurement]
  if state.is_known or @is_spoken_for(measurement) { return false }
  @measurements[measurement].is_known = true
  if state.writer is some(writer) and not @redirect(writer) {
    @measurements[measurement].is_known = false
    return false
  }

  @pending.push(measurement)
  @spread()
  true
}

// Takes a pin on a measurement that has none yet, or fails with what's in its way.
internal fn Planner.insist_on_pin(edit self, measurement: u32) fails Obstacle {
  if @offer_pin(measurement) { return }
  writer = @measurements[measurement].writer else panic("a measurement is only pinned once")
  if @measurements[measurement].is_known or @measurements[measurement].is_spoken_for {
    fail Obstacle.conflict(@rivals_of(writer))
  }

  fail @obstacle(pin: measurement)
}

// Returns whether the relationship was taken.
internal fn Planner.offer_relationship(edit self, relationship: u32) -> Bool {
  if not @redirect(relationship) { return false }
  @schedule_if_ready(relationship)
  @spread()
  true
}

// Returns the steps in the order to run them. Every measurement has to have been offered as a pin
// by now, however weakly, since only then does each step have all that it reads.
internal fn Planner.finish(take self) -> List<Step> {
  require @measurements.all(measurement => measurement.is_known)

  take @steps
}

// Whether the relationship was among those that couldn't be peeled, for any offer so far.
internal fn Planner.was_stuck(self, relationship: u32) -> Bool {
  @relationships[relationship].was_stuck
}

// Whether its writer has no other measurement to solve for, even if others make room. Then the same
// is true of every measurement that the search reached, so those stay marked.
fn Planner.is_spoken_for(edit self, measurement: u32) -> Bool {
  if @measurements[measurement].is_spoken_for { return true }
  @measurements[measurement].is_spoken_for = true
  @reached.clear()
  @reached.push(measurement)
  var next = 0
  while next < @reached.size {
    writer = @measurements[@reached[next]].writer else {
      for other in @reached { @measurements[other].is_spoken_for = false }
      return false
    }

    @visits += 1
    for other in @graph.solvable(writer) {
      edit state = @measurements[other]
      if not state.is_known and not state.is_spoken_for {
        state.is_spoken_for = true
        @reached.push(other)
      }
    }

    next += 1
  }

  true
}

// Looks for new directions for a relationship and all that feed it. Those downstream can keep
// theirs, since nothing in the region mentions what they write.
fn Planner.redirect(edit self, first: u32) -> Bool {
  @region.clear()
  @add_to_region(first)
  var next = 0
  while next < @region.size {
    for member in @graph.members(@region[next]) {
      state = @measurements[member]
      if not state.is_known and state.writer is some(writer) {
        if not @relationships[writer].is_in_region {
          @relationships[writer].is_in_region = true
          @region.push(writer)
        }
      }
    }

    next += 1
  }

  @peel()
}

fn Planner.add_to_region(edit self, relationship: u32) {
  @relationships[relationship].is_in_region = true
  @region.push(relationship)
}

// Gives every relationship in the region a direction, or else changes none of them.
fn Planner.peel(edit self) -> Bool {
  for relationship in @region {
    for member in @graph.members(relationship) {
      edit state = @measurements[member]
      state.mentions += 1
      state.mentioned_by ^= relationship
      if state.mentions == 1 { @pending.push(member) }
    }
  }

  @visits += @region.size
  @peeled.clear()
  while @pending.pop() is some(output) {
    if @measurements[output].mentions != 1 or @measurements[output].is_known { continue }
    relationship = @measurements[output].mentioned_by
    if not @graph.solvable(relationship).has(output) { continue }
    @peeled.push(Step { relationship, output })
    @relationships[relationship].is_in_region = false
    for member in @graph.members(relationship) {
      edit state = @measurements[member]
      state.mentions -= 1
      state.mentioned_by ^= relationship
      if state.mentions == 1 { @pending.push(member) }
    }
  }

  is_solved = @peeled.size == @region.size
  if is_solved { @adopt_peeled() } else { @clear_stuck() }
  is_solved
}

fn Planner.adopt_peeled(edit self) {
  for relationship in @region {
    if @relationships[relationship].output is some(output) { @measurements[output].writer = none }
  }

  for step in @peeled {
    @relationships[step.relationship].output = step.output
    @measurements[step.output].writer = step.relationship
  }
}

// Leaves just the relationships that couldn't be peeled in the region, and clears their marks.
fn Planner.clear_stuck(edit self) {
  @region.retain(relationship => @relationships[relationship].is_in_region)
  for relationship in @region {
    @relationships[relationship].is_in_region = false
    @relationships[relationship].was_stuck = true
    for member in @graph.members(relationship) {
      @measurements[member].mentions = 0
      @measurements[member].mentioned_by = 0
    }
  }
}

// The relationship, and all that would have to make room for it to solve for something else.
fn Planner.rivals_of(self, first: u32) -> List<u32> {
  var rivals = Set.of([first]), next = 0
  while next < rivals.size {
    for wanted in @graph.solvable(rivals.key_at(next)) {
      if @measurements[wanted].writer is some(writer) { rivals.add(writer) }
    }

    next += 1
  }

  rivals.into_list().sorted()
}

// Explains the last peel, which failed. `pin` is the one that it was making room for.
fn Planner.obstacle(self, pin: u32? = none) -> Obstacle {
  var is_known = @measurements.map(measurement => measurement.is_known)
  if pin is some(measurement) { is_known[measurement] = true }
  diagnose(@graph, @region, is_known)
}

// Works out what follows from the pending measurements, which have just become known.
fn Planner.spread(edit self) {
  while @pending.pop() is some(measurement) {
    for at in 0..@users.of(measurement).size {
      user = @users.of(measurement)[at]
      @relationships[user].unknowns -= 1
      @schedule_if_ready(user)
    }
  }
}

// When a relationship that was taken has one unknown left, that can only be its output.
fn Planner.schedule_if_ready(edit self, relationship: u32) {
  state = @relationships[relationship]
  if state.unknowns == 1 and state.output is some(output) {
    @steps.push(Step { relationship, output })
    @measurements[output].is_known = true
    @pending.push(output)
  }
}
