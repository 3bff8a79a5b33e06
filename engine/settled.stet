// The plan that the values agree with, which is that of the last edit that was accepted.

// A relationship's new output, or none if it's to give way.
internal data Turn { relationship: u32, output: u32? }

pub type Settled {
  // By relationship. With none, it has given way.
  pub readonly outputs: List<u32?> = [],

  // By measurement. With none, it holds its value.
  pub readonly writers: List<u32?> = [],
}
  // So no measurement is written twice.
  claim points_back(@outputs, @writers) and points_back(@writers, @outputs)

spec fn points_back(from: [u32?], to: [u32?]) -> Bool {
  every at, link in from {
    if link is some(other) { other < to.size and to[other] is some(back) and back == at }
  }
}

internal fn Settled.new() -> Settled { Settled {} }

// Whether the values agree with the relationship, which may be one that's still being proposed.
pub fn Settled.is_met(self, relationship: u32) -> Bool {
  relationship < @outputs.size and @outputs[relationship] is not none
}

internal fn Settled.add_measurement(edit self) { @writers.push(none) }

// The new relationships don't hold until they're turned.
internal fn Settled.grow_to(edit self, relationship_count: Size) {
  @outputs.grow_to(relationship_count, none)
}

// The later relationships each move down by one.
internal fn Settled.remove(edit self, relationship: u32) {
  require @outputs[relationship] is none

  @outputs.remove(relationship)
  for edit writer in @writers {
    if writer is some(later) and later > relationship { writer = later - 1 }
  }
}

// Returns false if a measurement would be written twice.
internal fn Settled.make_turns(edit self, turns: [Turn]) -> Bool {
  for turn in turns {
    if @outputs[turn.relationship].take() is some(freed) { @writers[freed] = none }
  }

  for turn in turns {
    output = turn.output else continue
    if @writers[output] is not none or @outputs[turn.relationship] is not none { return false }
    @outputs[turn.relationship] = output
    @writers[output] = turn.relationship
  }

  true
}
