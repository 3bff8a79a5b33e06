// The terms in which the network's claims are made.
part of network

// The same members, strengths, ages and settled directions. The pins' strengths are the setup's.
pub spec fn Network.is_as_it_was(self, before: Network) -> Bool {
  identical(@settled, before.settled)
    and @graph.relationship_count() == before.graph.relationship_count()
    and @graph.starts_like(before.graph, @graph.relationship_count())
    and @plan.relationship_ranks == before.plan.relationship_ranks
    and @plan.measurement_ranks.size == before.plan.measurement_ranks.size
    and every at, rank in @plan.measurement_ranks {
      stamp_of(rank) == stamp_of(before.plan.measurement_ranks[at])
    }
}

// What's true between edits. A dragged measurement may have its pin's rank or the drag's, since
// planning always begins by ending the drag.
pub spec fn Network.is_in_step(self, setup: Setup) -> Bool {
  @plan.measurement_ranks.size == setup.pins.size
    and @settled.writers.size == setup.pins.size
    and @settled.outputs.size == setup.names.size
    and @graph.relationship_count() == setup.names.size
    and @plan.relationship_ranks.size == setup.names.size
    and @settled.is_ordered(@graph)
    and @lowest_stamp <= first_stamp <= @last_stamp
    and every at, rank in @plan.measurement_ranks {
      0 <= stamp_of(rank) <= @last_stamp
        and ((setup.grip is some(grip) and grip.measurement == at)
          or rank == measurement_rank(setup.pins[at]?.strength, stamp_of(rank)))
    }
}

// Every required relationship holds, and nothing writes a required pin or the dragged measurement.
pub spec fn Network.keeps_required(self, pins: [Pin?], grip: Grip?) -> Bool {
  keeps_required(@settled, @plan.relationship_ranks, pins, grip)
}

spec fn keeps_required(plan: Settled, ranks: [Rank], pins: [Pin?], grip: Grip?) -> Bool {
  (every at, rank in ranks {
    if is_relationship_rank(rank, :required) { plan.holds(at) }
  })
    and (every at, pin in pins {
      if pin?.strength == :required { not plan.writes(at) }
    })
    and if grip is some(drag) { not plan.writes(drag.measurement) }
}

// No choice of directions would do that without a cycle.
pub spec fn Network.cannot_keep_required(self, setup: Setup, amendment: Amendment) -> Bool {
  every other: Settled {
    not (other.is_ordered(@graph)
      and keeps_required(
        other,
        @plan.relationship_ranks,
        setup.pins_after(amendment),
        amendment.grip(),
      ))
  }
}

// The value of the measurement's pin, unless that has given way or is being dragged.
spec fn Network.held_value(self, at: Int, pins: [Pin?], dragged: u32?) -> F64? {
  if @settled.writes(at) or (dragged is some(input) and input == at) { return none }
  (try pins.get(at))?.value
}

// Each pin that holds has its value.
pub spec fn Network.keeps_pins(self, setup: Setup, values: [F64]) -> Bool {
  every at, value in values {
    if @held_value(at, setup.pins, setup.grip?.measurement) is some(held) { value == held }
  }
}

// The same will be true after any run of the program.
pub spec fn Network.will_keep_pins(self, pins: [Pin?], program: Program, values: [F64]) -> Bool {
  every at, value in values {
    if @held_value(at, pins, program.input) is some(held) {
      (value == held or program.stores_to(at)) and program.only_stores(at, held)
    }
  }
}

// The program leaves out no step that it disturbs, and has each after all that it reads.
pub spec fn Network.is_followed_by(self, program: Program) -> Bool {
  @settled.leaves_nothing_stale(@graph, program.updated())
}

// The program updates the output of each relationship that holds now, and didn't before.
pub spec fn Network.runs_what_is_new(
  self,
  amendment: Amendment,
  before: Network,
  program: Program,
) -> Bool {
  every at, chosen in @settled.outputs {
    was = if amendment is :unrelate(removed) and at >= removed { at + 1 } else { at }
    if chosen is some(output) and not before.settled.holds(was) { program.updated().has(output) }
  }
}

// What's true while an amendment is being tried: the planner has been asked for just that.
pub spec fn Network.proposes(self, amendment: Amendment, setup: Setup, before: Network) -> Bool {
  identical(@settled, before.settled)
    and @last_stamp >= before.last_stamp
    and @lowest_stamp <= before.lowest_stamp
    and @proposes_relationships(amendment, before)
    and @proposes_pins(amendment, setup, before)
}

spec fn Network.proposes_relationships(self, amendment: Amendment, before: Network) -> Bool {
  count = before.plan.relationship_ranks.size
  @graph.starts_like(before.graph, count)
    and @ends_with(amendment.added(), count)
    and every at, was in before.plan.relationship_ranks {
      if amendment is :unrelate(removed) and removed == at {
        @plan.relationship_ranks[at] == withdrawn_rank and @replaced_rank == was
      } else {
        @plan.relationship_ranks[at] == was
      }
    }
}

// Just the amendment's relationships have been added or removed.
pub spec fn Network.has_amended_relationships(self, amendment: Amendment, before: Network) -> Bool {
  ranks = before.plan.relationship_ranks
  if amendment is :unrelate(removed) {
    return removed < ranks.size
      and @graph.relationship_count() == ranks.size - 1
      and @graph.skips(removed, before.graph)
      and @plan.relationship_ranks == ranks.without(removed)
  }

  @ends_with(amendment.added(), ranks.size)
    and @graph.starts_like(before.graph, ranks.size)
    and @plan.relationship_ranks[..ranks.size] == ranks
}

// These are the relationships from `start` on.
spec fn Network.ends_with(self, added: [Relationship], start: Int) -> Bool {
  start >= 0
    and @graph.relationship_count() == start + added.size
    and @plan.relationship_ranks.size == start + added.size
    and every at, relationship in added {
      members = relationship.members
      @graph.has_row(start + at, members, members[..relationship.target_count])
        and is_relationship_rank(@plan.relationship_ranks[start + at], relationship.strength)
    }
}

// Each measurement has its pin's or drag's strength. One that's just been pinned or dragged is the
// newest, one that a `repin` frees is the oldest, and the others keep their ages.
spec fn Network.proposes_pins(self, amendment: Amendment, setup: Setup, before: Network) -> Bool {
  @plan.measurement_ranks.size == setup.pins.size
    and before.plan.measurement_ranks.size == setup.pins.size
    and every at, was in before.plan.measurement_ranks {
      rank = @plan.measurement_ranks[at]
      undragged = measurement_rank(setup.pins[at]?.strength, stamp_of(was))
      if amendment.measurement() is some(amended) and amended == at {
        @replaced_rank == undragged and match amendment {
          :pin(_, Pin { strength, .. }) | :drag(Grip { strength, .. }) =>
            rank == measurement_rank(strength, @last_stamp) and @last_stamp > before.last_stamp
          else => rank == measurement_rank(none, stamp_of(was))
        }
      } else if amendment is :repin(changed) and entry_at(changed, at) is some(pin) {
        entry_at(@replaced_ranks, at) == undragged and @is_fresh_rank(rank, pin, before)
      } else {
        rank == undragged and (amendment is not :repin(_) or entry_at(@replaced_ranks, at) is none)
      }
    }
}

// `change` is what a `repin` has for the measurement, if anything.
spec fn Network.has_reranked(self, at: Int, change: (Pin?)?, before: Network) -> Bool {
  (was, now) = (before.plan.measurement_ranks.get(at), @plan.measurement_ranks.get(at))
  pin = change else return now == was and entry_at(@replaced_ranks, at) is none
  entry_at(@replaced_ranks, at) == was and now is some(rank) and @is_fresh_rank(rank, pin, before)
}

spec fn Network.is_fresh_rank(self, rank: Rank, pin: Pin?, before: Network) -> Bool {
  rank >= 0
    and rank == measurement_rank(pin?.strength, stamp_of(rank))
    and if pin is none {
      stamp_of(rank) < before.lowest_stamp
    } else {
      before.last_stamp < stamp_of(rank) <= @last_stamp
    }
}
