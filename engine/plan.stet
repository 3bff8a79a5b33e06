// The current direction of each relationship, which is repaired after an edit, and not found
// afresh.
//
// An *offer* is a relationship, or a measurement's wish to hold its value. The right plan takes the
// offers from the highest rank down, each if it can hold along with those before it. So a plan is
// right if every offer that it leaves out is blocked by stronger ones, in one of two ways:
// - By a conflict. Each measurement has a `price`, like DeltaBlue's walkabout strength, which is
//   the rank of the weakest offer that could give way to let it move. An offer has to beat that.
// - By a cycle. The relationships in the way are marked as *witnesses*.
// When a price falls below an offer, or a witness is disturbed, the offer is queued for another
// try.
import ./graph { Graph, Step }
import ./obstacle { Obstacle }
import ./planner { Planner }
import ./rank { Rank, required_rank, top_rank, withdrawn_rank }
import ./settled { Revision, Settled, Turn }

part plan_afresh, plan_order, plan_peel, plan_search

type Offer = hold(u32) | relationship(u32)
type Queued { rank: Rank, offer: Offer }

type MeasurementState {
  price: Rank,
  floor: Rank,          // The lowest rank upstream. An offer that's no higher can't affect it.
  writer: u32? = none,  // With none, it holds its value.

  // While peeling, as in planner.stet.
  mentions: u32 = 0,
  mentioned_by: u32 = 0,
  anchor: u32,  // The measurement that it's counted as, which is itself unless it's in `merged`.

  awaited: u32 = 0,  // While steps are put in order, how many its writer still has to wait for.

  is_unsettled: Bool = false,
  is_queued: Bool = false,
  is_marked: Bool = false,  // Each search clears its own marks.
}

type RelationshipState {
  output: u32? = none,  // With none, it has given way.
  is_turned: Bool = false,
  is_witness: Bool = false,
  is_queued: Bool = false,
  is_stale: Bool = false,
  is_marked: Bool = false,
}

internal type Plan {
  // These are kept apart from what planning changes, so a proof can see that it leaves them alone.
  internal readonly measurement_ranks: List<Rank> = [],
  internal readonly relationship_ranks: List<Rank> = [],

  measurements: List<MeasurementState> = [],
  relationships: List<RelationshipState> = [],
  queue: Heap<Queued> = Heap(),
  stale: Deque<u32> = Deque(),  // Relationships whose outputs may need a new price and floor.
  budget: Int = 0,              // How many more relationships this repair may visit.

  // How many relationships the last fresh start visited.
  internal readonly fresh_visits: Int = 0,

  // The measurements that may have come to hold since the last `settle`, and the relationships that
  // may have turned.
  internal readonly unsettled: List<u32> = [],
  turned: List<u32> = [],

  // The measurements that have another as their anchor, by ties of at least this rank.
  merged: List<u32> = [],
  merged_rank: Rank = top_rank,

  // These are only kept to reuse their memory.
  turns: List<Turn> = [],
  region: List<u32> = [],
  pending: List<u32> = [],
  visits: List<Visit> = [],
  ready: Heap<Step> = Heap(),
}

internal fn Plan.new() -> Plan { Plan {} }

internal fn Plan.rank(self, measurement: u32) -> Rank { @measurement_ranks[measurement] }
internal fn Plan.writer(self, measurement: u32) -> u32? { @measurements[measurement].writer }
internal fn Plan.output(self, relationship: u32) -> u32? { @relationships[relationship].output }

internal spec fn Plan.is_held(self, measurement: u32) -> Bool {
  measurement < @measurements.size and @measurements[measurement].writer is none
}

internal fn Plan.add_measurement(edit self, rank: Rank) {
  anchor = u32(@measurements.size)
  @measurements.push(MeasurementState { price: force(rank), floor: force(rank), anchor })
  @measurement_ranks.push(rank)
}

// This and the next two leave the plan in need of `repair`.
internal fn Plan.add_relationship(edit self, rank: Rank) {
  @relationships.push(RelationshipState {})
  @relationship_ranks.push(force(rank))
  @queue_relationship(u32(@relationships.size - 1))
}

internal fn Plan.set_rank(edit self, graph: Graph, measurement: u32, rank: Rank) {
  before = replace(edit @measurement_ranks[measurement], rank)
  if @measurements[measurement].writer is none {
    @hold(graph, measurement)
  } else if rank > before {
    @queue_hold(measurement)
  }
}

// Returns the rank that it had.
internal fn Plan.set_relationship_rank(
  edit self,
  graph: Graph,
  relationship: u32,
  rank: Rank,
) -> Rank {
  before = replace(edit @relationship_ranks[relationship], rank)
  @turns.clear()
  @turns.push(Turn { relationship, output: none })
  @make_turns(graph)
  before
}

// Forgets the relationships from `count` on, which have been withdrawn, and the plan repaired.
internal fn Plan.truncate(edit self, count: Size) {
  @turned.retain(relationship => relationship < count)
  @relationships.truncate(count)
  @relationship_ranks.truncate(count)
}

// The same for any one relationship, in a plan that's settled. The later ones each move down by
// one.
internal fn Plan.remove(edit self, relationship: u32) {
  require @relationship_ranks[relationship] == withdrawn_rank
  claim @relationship_ranks == (old @relationship_ranks).without(relationship)

  @relationships.remove(relationship)
  @relationship_ranks.remove(relationship)
  for later in Int(relationship)..@relationships.size {
    output = @relationships[later].output else continue
    @measurements[output].writer = u32(later)
  }
}

// Makes the plan right again, or returns false if that would take more than about `budget` visits
// to relationships. Another call can carry on from there. What's required is left out like anything
// else if it can't hold, so the caller has to look.
internal fn Plan.repair(edit self, graph: Graph, budget: Int) -> Bool {
  @budget = budget
  while @budget >= 0 {
    if @stale.pop_front() is some(relationship) {
      @relabel(graph, relationship)
    } else {
      next = @queue.pop(is_stronger) else break
      @consider(graph, next.offer)
    }
  }

  @unmerge()
  @budget >= 0
}

// What a rank counts for against another.
fn force(rank: Rank) -> Rank { min(rank, required_rank) }

fn is_stronger(a: Queued, b: Queued) -> Bool { a.rank > b.rank }

fn Plan.queue_hold(edit self, measurement: u32) {
  if replace(edit @measurements[measurement].is_queued, true) { return }
  @queue.push(Queued { rank: @rank(measurement), offer: :hold(measurement) }, is_stronger)
}

fn Plan.queue_relationship(edit self, relationship: u32) {
  if replace(edit @relationships[relationship].is_queued, true) { return }
  rank = @relationship_ranks[relationship]
  @queue.push(Queued { rank, offer: :relationship(relationship) }, is_stronger)
}

// Labels a measurement that has no writer.
fn Plan.hold(edit self, graph: Graph, measurement: u32) {
  own = force(@rank(measurement))
  @unsettle(measurement)
  @label(graph, measurement, own, own)
}

fn Plan.unsettle(edit self, measurement: u32) {
  if not replace(edit @measurements[measurement].is_unsettled, true) {
    @unsettled.push(measurement)
  }
}

fn Plan.mark_turned(edit self, relationship: u32) {
  if not replace(edit @relationships[relationship].is_turned, true) { @turned.push(relationship) }
}

fn Plan.mark_stale(edit self, relationship: u32) {
  if not replace(edit @relationships[relationship].is_stale, true) {
    @stale.push_back(relationship)
  }
}

fn Plan.relabel(edit self, graph: Graph, relationship: u32) {
  @budget -= 1
  @relationships[relationship].is_stale = false
  output = @relationships[relationship].output else return
  (price, floor) = @labels_for(graph, Step { relationship, output })
  @label(graph, output, price, floor)
}

// Returns the price and the floor of a step's output.
inline fn Plan.labels_for(self, graph: Graph, step: Step) -> (Rank, Rank) {
  var price = @relationship_ranks[step.relationship], floor = price
  solvable = graph.solvable(step.relationship).size
  for at, member in graph.members(step.relationship) {
    if member == step.output { continue }
    floor = min(floor, @measurements[member].floor)
    if at < solvable { price = min(price, @measurements[member].price) }
  }

  (price, floor)
}

// Sets a measurement's price and floor, and follows up on whatever relied on the old ones.
fn Plan.label(edit self, graph: Graph, measurement: u32, price: Rank, floor: Rank) {
  old_price = replace(edit @measurements[measurement].price, price)
  old_floor = replace(edit @measurements[measurement].floor, floor)
  if price == old_price and floor == old_floor { return }
  if price < force(@rank(measurement)) <= old_price { @queue_hold(measurement) }
  graph.each_user(measurement, user => {
    if @relationships[user].output is some(output) {
      if output != measurement { @mark_stale(user) }
    } else if price < @relationship_ranks[user] <= old_price {
      @queue_relationship(user)
    }

    if @relationships[user].is_witness and floor < old_floor { @dismiss_witnesses(graph, user) }
  })
}

// The witnesses against an offer are joined to it and to each other by their members. So this
// clears all that are joined to the first, and queues each offer that they might have blocked.
fn Plan.dismiss_witnesses(edit self, graph: Graph, first: u32) {
  @relationships[first].is_witness = false
  @region.clear()
  @region.push(first)
  @pending.clear()
  while @region.pop() is some(witness) {
    @budget -= 1
    if @relationships[witness].output is none { @queue_relationship(witness) }
    for member in graph.members(witness) {
      if not @mark(member) { continue }
      if @measurements[member].price < force(@rank(member)) { @queue_hold(member) }
      graph.each_user(member, user => {
        if replace(edit @relationships[user].is_witness, false) { @region.push(user) }
      })
    }
  }

  @clear_marks()
}

// Marks a measurement and adds it to `pending`, or returns false if it's marked already.
fn Plan.mark(edit self, measurement: u32) -> ignorable Bool {
  if replace(edit @measurements[measurement].is_marked, true) { return false }
  @pending.push(measurement)
  true
}

fn Plan.clear_marks(edit self) {
  for measurement in @pending { @measurements[measurement].is_marked = false }
}
