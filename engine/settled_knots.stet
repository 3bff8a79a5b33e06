// Shows that there's no plan for some relationships and pins, without trusting the planner.
//
// The evidence is a *knot*, which is a set of relationships none of which could run last: whatever
// one can solve for is held, or is mentioned by another.
part of settled

internal data Demands {
  is_wanted: List<Bool>,  // By relationship.
  is_held: List<Bool>,    // By measurement.
}

internal spec fn Settled.meets(self, demands: Demands) -> Bool {
  (every at, is_wanted in demands.is_wanted { not is_wanted or @holds(at) })
    and every at, is_held in demands.is_held { not (is_held and @writes(at)) }
}

internal fn has_no_plan(graph: Graph, demands: Demands) -> Bool {
  claim if result {
    every plan: Settled { not (plan.is_ordered(graph) and plan.meets(demands)) }
  }

  is_left = peel(graph, demands)
  first = is_left.find(true) else return false
  if not check_knot(graph, is_left, demands.is_held) { return false }
  prove every plan: Settled { not (plan.is_ordered(graph) and plan.meets(demands)) } by {
    none_runs_last(graph, demands, is_left, plan, first)
  }

  true
}

// How many relationships mention a measurement, and the xor of their numbers.
type Tally { count: u32 = 0, users: u32 = 0 }

// Sets aside each relationship that could run last, and returns which are left.
fn peel(graph: Graph, demands: Demands) -> List<Bool> {
  claim every at, is_in in result { not is_in or demands.is_wanted.get(at) == true }

  var is_left = demands.is_wanted, tallies = List.filled(demands.is_held.size, Tally {})
  for at, is_wanted in demands.is_wanted {
    if not is_wanted { continue }
    for member in graph.members(u32(at)) {
      tallies[member].count += 1
      tallies[member].users ^= u32(at)
    }
  }

  var pending = List.filled_by(tallies.size, at => u32(at))
  while pending.pop() is some(output) {
    if tallies[output].count != 1 or demands.is_held[output] { continue }
    last = tallies[output].users
    if not graph.solvable(last).has(output) { continue }
    is_left[last] = false
    for member in graph.members(last) {
      tallies[member].count -= 1
      tallies[member].users ^= last
      if tallies[member].count == 1 { pending.push(member) }
    }
  }

  is_left
}

spec fn is_knot(graph: Graph, is_in: [Bool], is_held: [Bool]) -> Bool {
  every at in 0..is_in.size { not is_in[at] or is_caught(graph, is_in, is_held, at) }
}

spec fn is_caught(graph: Graph, is_in: [Bool], is_held: [Bool], relationship: Int) -> Bool {
  every output in graph.solvable_of(relationship) {
    is_held.get(output) == true or any other in 0..is_in.size {
      other != relationship and is_user(graph, is_in, other, output)
    }
  }
}

spec fn is_user(graph: Graph, is_in: [Bool], relationship: Int, measurement: u32) -> Bool {
  is_in.get(relationship) == true and graph.mentions(relationship, measurement)
}

type Sharing = unused | single(u32) | shared_by(u32, u32)

spec fn are_sharings(sharings: [Sharing], graph: Graph, is_in: [Bool]) -> Bool {
  every at: u32 {
    match sharings.get(at) {
      some(:single(user)) => is_user(graph, is_in, user, at)
      some(:shared_by(a, b)) =>
        a != b and is_user(graph, is_in, a, at) and is_user(graph, is_in, b, at)
      else => true
    }
  }
}

fn list_sharings(graph: Graph, is_in: [Bool]) -> List<Sharing> {
  claim are_sharings(result, graph, is_in)

  var sharings = List.filled(graph.measurement_count(), Sharing.unused)
  for at in 0..is_in.size {
    if not is_in[at] { continue }
    for member in graph.members(u32(at)) {
      match sharings[member] {
        :unused => sharings[member] = :single(u32(at))
        :single(other) if other != at => sharings[member] = :shared_by(other, u32(at))
        else => {}
      }
    }
  }

  sharings
}

fn check_knot(graph: Graph, is_in: [Bool], is_held: [Bool]) -> Bool {
  claim if result { is_knot(graph, is_in, is_held) }

  sharings = list_sharings(graph, is_in)
  every at in 0..is_in.size {
    not is_in[at]
      or graph.solvable(u32(at))
        .all(output => is_held[output] or sharings[output] is :shared_by(_, _))
  }
}

// Each relationship in a knot would have another after it, and a plan's order has an end.
proof fn none_runs_last(graph: Graph, demands: Demands, is_in: [Bool], plan: Settled, at: Int) {
  require is_knot(graph, is_in, demands.is_held), 0 <= at < is_in.size, is_in[at]
  require every other in 0..is_in.size { not is_in[other] or demands.is_wanted.get(other) == true }
  claim not (plan.is_ordered(graph) and plan.meets(demands))
  decreases plan.places_after(at)

  if plan.is_ordered(graph) and plan.meets(demands) and plan.outputs.get(at) is some(some(output)) {
    prove every next in 0..is_in.size { next == at or not is_user(graph, is_in, next, output) } by {
      if next != at and is_user(graph, is_in, next, output) {
        none_runs_last(graph, demands, is_in, plan, next)
      }
    }
  }
}

spec fn Settled.places_after(self, relationship: Int) -> Int {
  some(some(output)) = @outputs.get(relationship) else return 0
  @last_place - @places[output]
}
