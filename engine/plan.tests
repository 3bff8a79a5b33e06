import random
import ./rank { first_stamp, measurement_rank, relationship_rank }
import ./relationship { Strength }

fn plan_for(count: Size) -> Plan {
  var plan = Plan.new()
  for at in 0..count { plan.add_measurement(first_stamp - 1 - at) }
  plan
}

fn Plan.summary(self) -> List<(u32?, Rank, Rank)> {
  @measurements.map(state => (state.writer, state.price, state.floor))
}

test "an edit at the end of a long chain doesn't visit the rest" {
  var graph = Graph.new(1001), plan = plan_for(1001)
  for at in 0..1000 {
    graph.add([u32(at), u32(at + 1)], 2)
    plan.add_relationship(relationship_rank(:medium, at))
    expect plan.repair(graph, 5)
  }

  plan.set_rank(graph, 1000, measurement_rank(:weak, first_stamp))
  expect not plan.repair(graph, 5)
  expect plan.repair(graph, 2000)
  expect plan.writer(0) == 0 and plan.writer(1000) is none
}

test "offers that are blocked by one long cycle don't each go around it" {
  // Measurement 0 feeds both rails of a ladder, so no rung's own measurement can hold.
  var graph = Graph.new(3003), plan = plan_for(3003)
  for at in 3..3003 by 3 {
    graph.add([u32(at - 3), u32(at)], 2)
    graph.add([u32(if at == 3 { 0 } else { at - 2 }), u32(at + 1)], 2)
    graph.add([u32(at), u32(at + 1), u32(at + 2)], 3)
    for _ in 0..3 {
      plan.add_relationship(relationship_rank(:medium, 10_000 - plan.relationships.size))
    }

    expect plan.repair(graph, 50)
  }

  for at in 5..3003 by 3 { plan.set_rank(graph, u32(at), measurement_rank(:weak, at)) }
  expect plan.repair(graph, 20_000)
  expect plan.writer(0) is none and plan.writer(3002) == 2999
}

// Members are near each other, which makes for cycles.
fn add_any(edit rng: random.Rng, edit graph: Graph) {
  start = rng.below(graph.measurement_count() - 5)
  var members = List.filled_by(6, at => u32(start + at))
  rng.shuffle(edit members)
  size = [1, 2, 2, 2, 3, 3, 3, 3, 4, 5][rng.below(10)]
  graph.add(members[..size], if rng.below(3) == 0 { 1 + rng.below(size) } else { size })
}

fn expect_repairs_to_match(seed: u64) {
  var rng = random.new(seed)
  count = 6 + rng.below(25)
  var graph = Graph.new(count), plan = plan_for(count)
  most = 1 + rng.below(count + 3)
  for stamp in first_stamp..first_stamp + 300 {
    strength = Strength.all[1 + rng.below(3)]
    known = graph.relationship_count()
    match rng.below(8) {
      0..=2 if known < most => {
        add_any(edit rng, edit graph)
        plan.add_relationship(relationship_rank(strength, stamp))
      }
      0 => {
        removed = u32(rng.below(known))
        _ = plan.set_relationship_rank(graph, removed, withdrawn_rank)
        expect plan.repair(graph, 100_000)
        plan.remove(removed)
        graph.remove(removed)
      }
      3..=4 => plan.set_rank(graph, u32(rng.below(count)), measurement_rank(strength, stamp))
      else => plan.set_rank(graph, u32(rng.below(count)), measurement_rank(none, stamp))
    }

    // A repair may be cut short, and then be followed by another edit, or by a fresh start.
    _ = plan.repair(graph, rng.below(20))
    if rng.below(4) == 0 { continue }
    var fresh = plan
    fresh.start_afresh(graph, [])
    expect plan.repair(graph, 100_000)
    expect plan.summary() == fresh.summary()
    if rng.below(20) == 0 { plan = fresh }
  }
}

test "a repaired plan is the one that's found afresh" (seed: u64) { expect_repairs_to_match(seed) }

// It took a long search to find these two cases. If the edits above change, they'll need new seeds.
test "ties that were merged for a weaker offer don't block a stronger one" {
  expect_repairs_to_match(7_041_094)
}

test "an offer gets another try when its witness's floor falls, though no price does" {
  expect_repairs_to_match(6_938_774_359_988_011_301)
}
