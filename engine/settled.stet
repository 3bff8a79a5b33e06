// The plan that the values agree with, which is that of the last edit that was accepted.
//
// The planner only proposes. This module checks each proposal, in time that depends on what has
// changed, and its claims say what follows for the whole plan.
import ./graph { Graph }

part settled_knots

// A relationship's new output, or none if it's to give way.
internal data Turn { relationship: u32, output: u32? }

// How an edit changes the plan.
internal data Revision {
  turns: List<Turn> = [],

  // These measurements go to the end of the plan's order. The first lot keep their values, and the
  // second get new ones.
  postponed: List<u32> = [],
  updated: List<u32> = [],
}

pub type Settled {
  // By relationship. With none, it has given way.
  pub readonly outputs: List<u32?> = [],

  // By measurement. With none, it holds its value.
  pub readonly writers: List<u32?> = [],

  // Each measurement's place in the order that they can be worked out. There are gaps.
  places: List<Int> = [],
  last_place: Int = 0,
}
  claim @places.size == @writers.size and every place in @places { place <= @last_place }

  // So no measurement is written twice.
  claim points_back(@outputs, @writers) and points_back(@writers, @outputs)

spec fn points_back(from: [u32?], to: [u32?]) -> Bool {
  every at, link in from {
    if link is some(other) { other < to.size and to[other] is some(back) and back == at }
  }
}

pub spec fn Settled.holds(self, relationship: Int) -> Bool {
  @outputs.get(relationship) is some(some(_))
}

pub spec fn Settled.writes(self, measurement: Int) -> Bool {
  @writers.get(measurement) is some(some(_))
}

// The relationship has a routine for its output, and all else that it mentions comes earlier.
spec fn Settled.is_in_place(self, graph: Graph, relationship: Int) -> Bool {
  some(some(output)) = @outputs.get(relationship) else return true
  graph.solvable_of(relationship).has(output) and every member in graph.members_of(relationship) {
    member == output or (member < @places.size and @places[member] < @places[output])
  }
}

// The relationships that hold have no cycle.
internal spec fn Settled.is_ordered(self, graph: Graph) -> Bool {
  every relationship in 0..@outputs.size { @is_in_place(graph, relationship) }
}

// Whenever a measurement is updated, so is each one that's worked out from it, and later.
internal spec fn Settled.leaves_nothing_stale(self, graph: Graph, updated: [u32]) -> Bool {
  every relationship, chosen in @outputs {
    every at, input in updated {
      if chosen is some(output) and output != input and graph.mentions(relationship, input) {
        any later in at + 1..updated.size { updated[later] == output }
      }
    }
  }
}

// Each relationship that has come to hold has its output updated.
internal spec fn Settled.runs_what_is_new(self, before: Settled, updated: [u32]) -> Bool {
  every relationship, chosen in @outputs {
    if chosen is some(output) and not before.holds(relationship) { updated.has(output) }
  }
}

internal fn Settled.new() -> Settled { Settled {} }

// Whether the values agree with the relationship, which may be one that's still being proposed.
pub fn Settled.is_met(self, relationship: u32) -> Bool {
  relationship < @outputs.size and @outputs[relationship] is not none
}

internal fn Settled.add_measurement(edit self) {
  @writers.push(none)
  @places.push(@last_place)
}

// The new relationships don't hold until they're turned.
internal fn Settled.grow_to(edit self, relationship_count: Size) {
  @outputs.grow_to(relationship_count, none)
}

// The later relationships each move down by one.
internal fn Settled.remove(edit self, relationship: u32) {
  require @outputs[relationship] is none
  claim @outputs == (old @outputs).without(relationship)
  claim @writers.size == old @writers.size
  claim every at in 0..@writers.size { @writes(at) == (old self).writes(at) }

  @outputs.remove(relationship)
  for edit writer in @writers {
    if writer is some(later) and later > relationship { writer = later - 1 }
  }
}

// Returns false if the new plan would write a measurement twice or have a cycle, or if a step that
// has to run is left out or out of order. It's then left partly revised.
internal fn Settled.revise(edit self, graph: Graph, revision: Revision) -> Bool {
  proved require @is_ordered(graph)
  claim @outputs.size == old @outputs.size and @has_only_turned(revision.turns, old self)
  claim if result { @is_ordered(graph) }
  claim if result { @leaves_nothing_stale(graph, revision.updated) }
  claim if result { @runs_what_is_new(old self, revision.updated) }

  Revision { turns, postponed, updated } = revision
  @move_to_the_end(postponed)
  kept = @last_place
  @move_to_the_end(updated)
  turns.all(turn => @is_met(turn.relationship) or @is_after(turn.output, kept))
    and @make_turns(turns)
    and turns.all(turn => @follows_its_inputs(graph, turn.relationship))
    and postponed.all(measurement => @precedes_its_users(graph, measurement))
    and updated.all(measurement => @precedes_its_users(graph, measurement))
}

fn Settled.move_to_the_end(edit self, measurements: [u32]) {
  claim @last_place == old @last_place + measurements.size
  claim are_moved(measurements, old @last_place, old @places, @places)

  for measurement in measurements {
    @last_place += 1
    @places[measurement] = @last_place
  }
}

// These measurements have the places after `end`, and the others have kept theirs.
spec fn are_moved(measurements: [u32], end: Int, before: [Int], after: [Int]) -> Bool {
  before.size == after.size
    and (every at, moved in measurements { moved < after.size and after[moved] > end + at })
    and every at, place in after {
      place == before[at] or (measurements.get(place - end - 1) is some(moved) and moved == at)
    }
}

fn Settled.is_after(self, output: u32?, place: Int) -> Bool {
  measurement = output else return true
  @places[measurement] > place
}

internal spec fn Settled.has_only_turned(self, turns: [Turn], before: Settled) -> Bool {
  @writers.size == before.writers.size and every at, output in @outputs {
    output == (before.outputs.get(at) else none) or any turn in turns { turn.relationship == at }
  }
}

// Returns false if a measurement would be written twice.
fn Settled.make_turns(edit self, turns: [Turn]) -> Bool {
  claim @has_only_turned(turns, old self)

  for turn in turns {
    if @outputs[turn.relationship].take() is some(freed) { @writers[freed] = none }
  }

  for turn in turns {
    output = turn.output else continue
    if @writers[output] is not none or @outputs[turn.relationship] is not none { return false }
    @outputs[turn.relationship] = output
    @writers[output] = turn.relationship
  }

  true
}

fn Settled.follows_its_inputs(self, graph: Graph, relationship: u32) -> Bool {
  claim if result { @is_in_place(graph, relationship) }

  output = @outputs[relationship] else return true
  graph.solvable(relationship).has(output)
    and graph.members(relationship)
      .all(input => input == output or @places[input] < @places[output])
}

fn Settled.precedes_its_users(self, graph: Graph, input: u32) -> Bool {
  claim if result {
    every user, chosen in @outputs {
      if chosen is some(output) and output != input and graph.mentions(user, input) {
        input < @places.size and @places[input] < @places[output]
      }
    }
  }

  place = @places[input]
  graph.all_users(input, user => @outputs[user] == input or @is_after(@outputs[user], place))
}
