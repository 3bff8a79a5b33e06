import random
import ./plain_planner { can_order }
import ./shapes { graph_of, random_shape }

// Relationship 0 joins measurements 0 and 1, and so on up to 3. The last only solves for 0, from 3.
fn ring() -> Graph {
  var graph = Graph.new(4)
  for at in 0..3 { graph.add([u32(at), u32(at + 1)], 2) }
  graph.add([0, 3], 1)
  graph
}

fn revision_of(turns: [(u32, u32?)], updated: [u32], postponed: [u32] = []) -> Revision {
  Revision {
    turns: turns.map(((relationship, output)) => Turn { relationship, output }),
    postponed,
    updated,
  }
}

// Starts from a plan that works out 1 from 0, and 2 from 1.
fn passes(turns: [(u32, u32?)], updated: [u32] = [], postponed: [u32] = []) -> Bool {
  var settled = Settled.new()
  for _ in 0..4 { settled.add_measurement() }
  settled.grow_to(4)
  expect settled.revise(ring(), revision_of([(0, 1), (1, 2)], [1, 2]))
  settled.revise(ring(), revision_of(turns, updated, postponed))
}

test "a step that's disturbed can't be left out, or run too early" {
  expect passes([], updated: [0, 1, 2])
  expect passes([], updated: [3])
  expect not passes([], updated: [0])
  expect not passes([], updated: [0, 1])
  expect not passes([], updated: [0, 2])
  expect not passes([], updated: [0, 2, 1])
  expect not passes([], updated: [0, 1], postponed: [2])
}

test "a relationship that has come to hold has to run" {
  expect passes([(2, 3)], updated: [3])
  expect not passes([(2, 3)], postponed: [3])
}

test "one that's only turned around needn't run, but needs a place in the order" {
  expect passes([(0, 0), (1, 1)], postponed: [1, 0])
  expect not passes([(0, 0), (1, 1)], postponed: [0, 1])
  expect not passes([(0, 0), (1, 1)])
}

test "a measurement can't have two writers, or one with no routine for it" {
  expect not passes([(2, 2)], updated: [2])
  expect passes([(2, 2), (1, none)], updated: [2])
  expect not passes([(3, 3)], updated: [3])
}

test "no order gets a cycle through" {
  expect passes([(3, 0)], updated: [0, 1, 2])
  var order: List<u32> = [0, 1, 2, 3]
  order.swap(0, each(0..4))
  order.swap(1, each(1..4))
  order.swap(2, each(2..4))
  expect not passes([(2, 3), (3, 0)], updated: order)
}

test "the check refuses a knot that has a way out" {
  free = [false; 4]
  expect check_knot(ring(), [true; 4], free)
  chain = [true, true, true, false]
  expect check_knot(ring(), chain, [true, false, false, true])
  expect not check_knot(ring(), chain, [true, false, false, false])
  expect not check_knot(ring(), chain, free)
}

test "a knot is found just when brute force finds no order" (seed: u64) {
  var rng = random.new(seed)
  for _ in 0..20 {
    count = 4 + rng.below(5)
    shapes = List.filled_by(rng.below(8), _ => random_shape(edit rng, count))
    graph = graph_of(count, shapes)
    is_wanted = shapes.map(_ => rng.below(4) > 0)
    is_held = List.filled_by(count, _ => rng.below(4) == 0)
    has_order = can_order(positions(is_wanted).map(at => shapes[at]), positions(is_held))
    expect has_no_plan(graph, Demands { is_wanted, is_held }) != has_order
  }
}

fn positions(marks: [Bool]) -> List<u32> {
  List.filled_by(marks.size, at => u32(at)).filter(at => marks[at])
}
