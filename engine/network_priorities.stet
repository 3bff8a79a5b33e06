// Checks that nothing has given way to something weaker, or needlessly.
part of network

// The check goes through the whole drawing for each thing that has given way. So it's only made at
// each edit for up to this many measurements and relationships, which is about four frames.
const max_checked_size = 100

pub fn Network.is_small(self) -> Bool {
  @settled.writers.size + @settled.outputs.size <= max_checked_size
}

// A pin only gives way if every plan that would keep it loses something that holds now: a stronger
// relationship, or a pin or drag that's at least as strong.
pub spec fn Network.wrongs_no_pin(self, pins: [Pin?], grip: Grip?) -> Bool {
  every at, placed in pins {
    every other: Settled {
      if placed is some(pin)
          and @settled.writes(at)
          and not other.writes(at)
          and other.is_ordered(@graph) {
        @loses_relationship(other, pin.strength) or @loses_pin(other, pin.strength, pins, grip)
      }
    }
  }
}

spec fn Network.loses_relationship(self, other: Settled, above: Strength) -> Bool {
  any at, rank in @plan.relationship_ranks {
    @settled.holds(at) and not other.holds(at) and every strength: Strength {
      if is_relationship_rank(rank, strength) { strength.is_stronger_than(above) }
    }
  }
}

spec fn Network.loses_pin(
  self,
  other: Settled,
  least: Strength,
  pins: [Pin?],
  grip: Grip?,
) -> Bool {
  any at in 0..pins.size {
    other.writes(at)
      and not @settled.writes(at)
      and strength_at(at, pins, grip) is some(strength)
      and not least.is_stronger_than(strength)
  }
}

spec fn strength_at(at: Int, pins: [Pin?], grip: Grip?) -> Strength? {
  if grip is some(drag) and drag.measurement == at { return drag.strength }
  (try pins.get(at))?.strength
}

// The same by rank, which also settles ties, and for relationships as well as pins.
pub spec fn Network.follows_ranks(self) -> Bool {
  (every at, rank in @plan.measurement_ranks {
    if is_pinned(rank) and @settled.writes(at) {
      every other: Settled { other.writes(at) or not @is_rival(other, rank) }
    }
  })
    and every at, rank in @plan.relationship_ranks {
      if not @settled.holds(at) {
        every other: Settled { not (other.holds(at) and @is_rival(other, rank)) }
      }
    }
}

// The other plan has no cycle, and keeps all that this one does above the rank.
spec fn Network.is_rival(self, other: Settled, above: Rank) -> Bool {
  other.is_ordered(@graph)
    and (every at, rank in @plan.relationship_ranks {
      if rank > above and @settled.holds(at) { other.holds(at) }
    })
    and every at, rank in @plan.measurement_ranks {
      if rank > above and other.writes(at) { @settled.writes(at) }
    }
}

pub fn Network.check_priorities(self) -> Bool {
  claim if result { @follows_ranks() }

  (every at, rank in @plan.measurement_ranks {
    not is_pinned(rank) or @settled.writers[at] is none or @is_pin_blocked(at, rank)
  })
    and every at, rank in @plan.relationship_ranks {
      @settled.outputs[at] is not none or @is_relationship_blocked(at, rank)
    }
}

fn Network.is_pin_blocked(self, at: Size, rank: Rank) -> Bool {
  claim if result {
    every other: Settled { other.writes(at) or not @is_rival(other, rank) }
  }

  var demands = @kept_above(rank)
  demands.is_held[at] = true
  has_no_plan(@graph, demands)
}

fn Network.is_relationship_blocked(self, at: Size, rank: Rank) -> Bool {
  claim if result {
    every other: Settled { not (other.holds(at) and @is_rival(other, rank)) }
  }

  var demands = @kept_above(rank)
  demands.is_wanted[at] = true
  has_no_plan(@graph, demands)
}

fn Network.kept_above(self, rank: Rank) -> Demands {
  claim every other: Settled {
    if @is_rival(other, rank) { other.meets(result) }
  }

  Plan { relationship_ranks, measurement_ranks, .. } = @plan
  Demands {
    is_wanted: List.filled_by(relationship_ranks.size, at => {
      relationship_ranks[at] > rank and @settled.outputs[at] is not none
    }),
    is_held: List.filled_by(measurement_ranks.size, at => {
      measurement_ranks[at] > rank and @settled.writers[at] is none
    }),
  }
}

spec fn Network.has_ranks_of(self, pins: [Pin?], grip: Grip?) -> Bool {
  pins.size == @plan.measurement_ranks.size and every at, rank in @plan.measurement_ranks {
    rank >= 0 and rank == measurement_rank(strength_at(at, pins, grip), stamp_of(rank))
  }
}

proof fn ranks_follow_strengths(network: Network, pins: [Pin?], grip: Grip?) {
  require network.has_ranks_of(pins, grip), network.keeps_required(pins, grip)
  claim if network.follows_ranks() { network.wrongs_no_pin(pins, grip) }
}
