// Keeps the graph and its plan in step with the setup, and turns an amendment into a program.
//
// An amendment is tried in place by `propose`, which has to be followed by `accept` or `take_back`.
import ./bytecode { Program }
import ./graph { Graph, Step }
import ./linker { Linker }
import ./obstacle { Obstacle }
import ./plan { Plan }
import ./rank {
  Rank, Stamp, first_stamp, is_pinned, is_relationship_rank, measurement_rank, relationship_rank,
  required_rank, stamp_of, withdrawn_rank,
}
import ./relationship { Relationship, Strength }
import ./settled { Demands, Revision, Settled, has_no_plan }
import ./setup { Amendment, Grip, Pin, Setup, entry_at }

part network_checks, network_priorities, network_rules

pub type Network {
  graph: Graph = Graph.new(0),
  plan: Plan = Plan.new(),
  pub readonly settled: Settled = Settled.new(),
  last_stamp: Stamp = first_stamp,
  lowest_stamp: Stamp = first_stamp,

  replaced_rank: Rank = withdrawn_rank,    // That of whatever the latest amendment is about.
  replaced_ranks: Map<u32, Rank> = Map(),  // The same for a `repin`, by measurement.

  // These are only kept to reuse their memory.
  moved: List<u32> = [],
  steps: List<Step> = [],
  revision: Revision = Revision {},
  is_used: List<Bool> = [],  // By measurement, and all false between checks.
}

pub fn Network.new() -> Network { Network {} }

pub fn Network.add_measurement(edit self) {
  @lowest_stamp -= 1
  @plan.add_measurement(@lowest_stamp)
  @graph.add_measurement()
  @settled.add_measurement()
  @is_used.push(false)
}

// Fails if anything that's insisted on or required can't hold.
pub fn Network.propose(edit self, setup: Setup, amendment: Amendment) fails Obstacle {
  proved require @is_in_step(setup)
  claim @proposes(amendment, setup, old self)
  claim if fails and amendment.insists_only_on_required() {
    @cannot_keep_required(setup, amendment)
  }

  @amend(setup, amendment)
  if @repair() and @grants(setup, amendment) { return }
  @plan.start_afresh(@graph, amendment.insisted()) catch obstacle {
    if amendment.insists_only_on_required() and not has_no_plan(@graph, @required_demands()) {
      panic("the edit has a plan, and shouldn't be refused")
    }

    fail obstacle
  }
}

fn Network.amend(edit self, setup: Setup, amendment: Amendment) {
  proved require @is_in_step(setup)
  claim @proposes(amendment, setup, old self)

  if setup.grip is some(ended) {
    @rerank(ended.measurement, setup.pins[ended.measurement]?.strength)
  }

  match amendment {
    :relate(added) => @add_all(added)
    :unrelate(at) => @replaced_rank = @plan.set_relationship_rank(@graph, at, withdrawn_rank)
    :pin(measurement, pin) => @rerank(measurement, pin.strength, is_touched: true)
    :unpin(measurement) => @rerank(measurement, none)
    :repin(changed) => @rerank_all(changed)
    :drag(grip) => @rerank(grip.measurement, grip.strength, is_touched: true)
    :release => {}
  }
}

fn Network.add_all(edit self, added: [Relationship]) {
  proved require @plan.relationship_ranks.size == @graph.relationship_count()
  spec count = (old @graph).relationship_count()

  claim @graph.starts_like(old @graph, count) and @ends_with(added, count)
  claim @plan.relationship_ranks[..count] == old @plan.relationship_ranks
  claim @last_stamp >= old @last_stamp

  for relationship in added {
    @last_stamp += 1
    @graph.add(relationship.members, relationship.target_count)
    @plan.add_relationship(relationship_rank(relationship.strength, @last_stamp))
  }
}

pub fn Network.accept(
  edit self,
  setup: Setup,
  amendment: Amendment,
  program: Program,
  values: [F64],
  before: ProofOnly<Network>,
) {
  proved require before.is_in_step(setup), @proposes(amendment, setup, before)
  proved require before.keeps_required(setup.pins, setup.grip), before.keeps_pins(setup, values)
  claim @has_amended_relationships(amendment, before)
  claim @settled.is_ordered(@graph)
  claim @keeps_required(setup.pins_after(amendment), amendment.grip())
  claim if @is_small() { @follows_ranks() }
  claim if @is_small() {
    @wrongs_no_pin(setup.pins_after(amendment), amendment.grip())
  }

  claim @will_keep_pins(setup.pins_after(amendment), program, values)
  claim @is_followed_by(program)
  claim @runs_what_is_new(amendment, before, program)

  @settle(program)
  if not @check_required(setup, amendment, before) {
    panic("the plan leaves out something that's required")
  }

  if not @check_pins(setup, amendment, program, values, before) {
    panic("a pin that holds would be off its value")
  }

  if amendment is :unrelate(relationship) { @remove(relationship) }
  if @is_small() and not @check_priorities() { panic("something gave way that could have held") }
  proof ranks_follow_strengths(self, setup.pins_after(amendment), amendment.grip())
}

fn Network.settle(edit self, program: Program) {
  proved require @settled.is_ordered(@graph), @settled.outputs.size <= @graph.relationship_count()
  claim @settled.outputs.size == @graph.relationship_count()
  claim @settled.has_only_turned(@revision.turns, old @settled)
  claim @settled.is_ordered(@graph) and @is_followed_by(program)
  claim @settled.runs_what_is_new(old @settled, program.updated())

  @settled.grow_to(@graph.relationship_count())
  program.list_updated(edit @revision.updated)
  @plan.settle(@graph, @settled, edit @revision)
  if not @settled.revise(@graph, @revision) { panic("the plan or its program is out of order") }
}

fn Network.remove(edit self, relationship: u32) {
  @plan.remove(relationship)
  @graph.remove(relationship)
  @settled.remove(relationship)
}

// There's only one right plan for a set of ranks, so it's enough to restore those. A drag that's in
// force isn't restored, since its moves don't need the plan, and any other edit would end it again.
pub fn Network.take_back(
  edit self,
  setup: Setup,
  amendment: Amendment,
  before: ProofOnly<Network>,
) {
  proved require before.is_in_step(setup), @proposes(amendment, setup, before)
  claim @is_as_it_was(before) and @is_in_step(setup)

  match amendment {
    :unrelate(at) => _ = @plan.set_relationship_rank(@graph, at, @replaced_rank)
    :pin(measurement, _) | :unpin(measurement) | :drag(Grip { measurement, .. }) =>
      @plan.set_rank(@graph, measurement, @replaced_rank)
    :repin(_) => @restore_ranks()
    :relate(_) | :release => {}
  }

  for added in setup.names.size..@graph.relationship_count() {
    _ = @plan.set_relationship_rank(@graph, u32(added), withdrawn_rank)
  }

  if not @repair() {
    @plan.start_afresh(@graph, []) catch _ { panic("these offers had a plan before") }
  }

  @plan.truncate(setup.names.size)
  @graph.truncate(setup.names.size)
}

fn Network.rerank(edit self, measurement: u32, strength: Strength?, is_touched: Bool = false) {
  @replaced_rank = @plan.rank(measurement)
  @last_stamp += 1
  stamp = if is_touched { @last_stamp } else { stamp_of(@replaced_rank) }
  @plan.set_rank(@graph, measurement, measurement_rank(strength, stamp))
}

fn Network.rerank_all(edit self, changed: Map<u32, Pin?>) {
  spec before = old self
  claim @last_stamp >= before.last_stamp and @lowest_stamp <= before.lowest_stamp
  claim @plan.measurement_ranks.size == before.plan.measurement_ranks.size
  claim every at: Int { @has_reranked(at, entry_at(changed, at), before) }

  @replaced_ranks.clear()
  for measurement, pin in changed {
    invariant every at: Int {
      is_due = u32.of(at) is some(key) and _rest.has(key)
      @has_reranked(at, if is_due { none } else { entry_at(changed, at) }, before)
    }

    @replaced_ranks[measurement] = @plan.rank(measurement)
    if pin is none { @lowest_stamp -= 1 } else { @last_stamp += 1 }
    stamp = if pin is none { @lowest_stamp } else { @last_stamp }
    @plan.set_rank(@graph, measurement, measurement_rank(pin?.strength, stamp))
  }
}

fn Network.restore_ranks(edit self) {
  spec before = old @plan.measurement_ranks
  claim @plan.measurement_ranks.size == before.size
  claim every at, rank in @plan.measurement_ranks {
    rank == (entry_at(@replaced_ranks, at) else before[at])
  }

  for measurement, replaced in @replaced_ranks {
    invariant every at, rank in @plan.measurement_ranks {
      is_due = u32.of(at) is some(key) and _rest.has(key)
      rank == if is_due { before[at] } else { entry_at(@replaced_ranks, at) else before[at] }
    }

    @plan.set_rank(@graph, measurement, replaced)
  }
}

// Gives up after about as long as it would take to plan afresh.
fn Network.repair(edit self) -> Bool {
  @plan.repair(@graph, 256 + 3 * @graph.entry_count() + @plan.fresh_visits)
}

// Whether all that the amendment insists on holds. What was required before it never gives way.
fn Network.grants(self, setup: Setup, amendment: Amendment) -> Bool {
  match amendment {
    :relate(added) => {
      for at, relationship in added {
        if relationship.strength == :required and @plan.output(u32(setup.names.size + at)) is none {
          return false
        }
      }

      true
    }
    :pin(measurement, pin) => pin.strength != :required or @plan.writer(measurement) is none
    :repin(changed) => changed.all((at, pin) => pin is none or @plan.writer(at) is none)
    :drag(grip) => @plan.writer(grip.measurement) is none
    :unrelate(_) | :unpin(_) | :release => true
  }
}

// Joins the routines that the edit disturbs. The others are left out, and not only for speed:
// turning one around could round differently, or pick the other root, and move what nobody touched.
pub fn Network.link(
  edit self,
  setup: Setup,
  amendment: Amendment,
  values: [F64],
  edit linker: Linker,
) {
  claim linker.program.input == amendment.grip()?.measurement
  claim linker.program.is_watching(setup.limits)

  dragged = amendment.grip()?.measurement
  linker.start(values.size, dragged)
  @moved.clear()
  for at in @plan.unsettled {
    pin = setup.pin(amendment, at) else continue
    if pin.value != values[at] and @plan.writer(at) is none and dragged != at { @moved.push(at) }
  }

  @moved.sort_by_int(at => -@plan.rank(at))
  for at in @moved {
    value = setup.pin(amendment, at)?.value else panic("it has a pin")
    if amendment is :repin(_) { linker.set_adjustable(at, value) } else { linker.set(at, value) }
  }

  @order(dragged)
  for step in @steps {
    formulas = setup.formulas(amendment, step.relationship)
    linker.solve(step.output, formulas, @graph.members(step.relationship), values)
  }
}

fn Network.order(edit self, dragged: u32?) {
  claim is_in_order(@graph, @plan, @steps, dragged)

  @plan.list_disturbed(@graph, @settled, @moved, dragged, edit @steps)
  if not check_order(@graph, @plan, @steps, dragged, edit @is_used) {
    panic("the plan's steps are out of order")
  }

  for step in @steps {
    for member in @graph.members(step.relationship) { @is_used[member] = false }
  }
}
