// Checks of what the planner proposes. Each is proved to pass only if its rule holds.
part of network

// No step writes what's dragged or held, nor what an earlier step wrote or read.
spec fn is_in_order(graph: Graph, plan: Plan, steps: [Step], dragged: u32?) -> Bool {
  every at, step in steps {
    graph.mentions(step.relationship, step.output)
      and dragged != step.output
      and not plan.is_held(step.output)
      and every earlier in 0..at { not graph.mentions(steps[earlier].relationship, step.output) }
  }
}

fn check_order(
  graph: Graph,
  plan: Plan,
  steps: [Step],
  dragged: u32?,
  edit is_used: [Bool],
) -> Bool {
  claim if result { is_in_order(graph, plan, steps, dragged) }

  for at, step in steps {
    invariant every earlier in 0..at {
      every member: u32 {
        if graph.mentions(steps[earlier].relationship, member) {
          member < is_used.size and is_used[member]
        }
      }
    }

    members = graph.members(step.relationship)
    if dragged == step.output or plan.writer(step.output) is none { return false }
    if is_used[step.output] or not members.has(step.output) { return false }
    mark_all(edit is_used, members)
  }

  true
}

fn mark_all(edit marks: [Bool], positions: [u32]) {
  claim every at in positions { at < marks.size and marks[at] }
  claim every at, was_marked in old marks {
    if was_marked { marks[at] }
  }

  for at in positions { marks[at] = true }
}

// All that's required held before, and only the listed turns have been made since.
spec fn Network.is_revised(self, amendment: Amendment, setup: Setup, before: Network) -> Bool {
  before.keeps_required(setup.pins, setup.grip)
    and before.is_in_step(setup)
    and @proposes_relationships(amendment, before)
    and @settled.outputs.size == @plan.relationship_ranks.size
    and @settled.has_only_turned(@revision.turns, before.settled)
}

// Only looks at what the amendment is about, and at the relationships that have just turned.
fn Network.check_required(
  self,
  setup: Setup,
  amendment: Amendment,
  before: ProofOnly<Network>,
) -> Bool {
  claim if result and @is_revised(amendment, setup, before) {
    @keeps_required(setup.pins_after(amendment), amendment.grip())
  }

  @revision.turns.all(turn => @spares_required(setup, amendment, turn.relationship))
    and (every added in setup.names.size..@settled.outputs.size {
      @spares_required(setup, amendment, u32(added))
    })
    and amendment.all_measurements(at => {
      @settled.writers[at] is none or not setup.insists_on(amendment, at)
    })
}

fn Network.spares_required(self, setup: Setup, amendment: Amendment, relationship: u32) -> Bool {
  match @settled.outputs[relationship] {
    some(output) => not setup.insists_on(amendment, output)
    none => @plan.relationship_ranks[relationship] < required_rank
  }
}

// Only looks at what's stored, and at the pins that may have just come to hold.
fn Network.check_pins(
  self,
  setup: Setup,
  amendment: Amendment,
  program: Program,
  values: [F64],
  before: ProofOnly<Network>,
) -> Bool {
  claim if result and @is_revised(amendment, setup, before) and before.keeps_pins(setup, values) {
    @will_keep_pins(setup.pins_after(amendment), program, values)
  }

  program.stores.all(store => {
    pin = @held_pin(setup, amendment, store.measurement) else return true
    program.is_preset(store.register, pin.value)
  })
    and (setup.grip is not some(ended)
      or @gets_its_value(setup, amendment, program, values, ended.measurement))
    and amendment.all_measurements(at => @gets_its_value(setup, amendment, program, values, at))
    and @revision.turns.all(turn => {
      @graph.solvable(turn.relationship)
        .all(at => @gets_its_value(setup, amendment, program, values, at))
    })
}

fn Network.held_pin(self, setup: Setup, amendment: Amendment, at: u32) -> Pin? {
  if @settled.writers[at] is none { setup.pin(amendment, at) } else { none }
}

fn Network.gets_its_value(
  self,
  setup: Setup,
  amendment: Amendment,
  program: Program,
  values: [F64],
  at: u32,
) -> Bool {
  pin = @held_pin(setup, amendment, at) else return true
  values[at] == pin.value or program.updates(at)
}

fn Network.required_demands(self) -> Demands {
  Demands {
    is_wanted: @plan.relationship_ranks.map(rank => rank == required_rank),
    is_held: @plan.measurement_ranks.map(rank => rank >= required_rank),
  }
}
