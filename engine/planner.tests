import random
import ./plain_planner { Shape, can_match, can_order, can_order_from_the_end }
import ./shapes { graph_of, random_shape }

fn any_way(take members: List<u32>) -> Shape { Shape { outputs: members, inputs: [] } }

test "a chain runs away from whichever end is pinned" {
  chain = graph_of(3, [any_way([0, 1]), any_way([1, 2])])
  forward = Planner.new(chain, [0, 1], [0]).finish()
  expect forward == [Step { relationship: 0, output: 1 }, Step { relationship: 1, output: 2 }]
  backward = Planner.new(chain, [0, 1], [2]).finish()
  expect backward == [Step { relationship: 1, output: 1 }, Step { relationship: 0, output: 0 }]
}

test "a loop in the graph is fine as long as it can be ordered" {
  // These might be a sum and a difference of measurements 0 and 1.
  graph = graph_of(4, [any_way([0, 1, 2]), any_way([0, 1, 3])])
  expect Planner.new(graph, [0, 1], [0, 3]) succeeds
  expect Planner.new(graph, [0, 1], [2, 3]) fails :cycle([0, 1])
}

test "an obstacle names the relationships at fault, and not those that feed them" {
  graph = graph_of(5, [any_way([4, 3]), any_way([0, 1, 2]), any_way([0, 1, 3])])
  expect Planner.new(graph, [0, 1, 2], [2, 4]) fails :cycle([1, 2])
  expect Planner.new(graph, [0, 1, 2], [0, 1, 2, 4]) fails :conflict([1])
}

test "a pin that's insisted on says what's in its way" {
  graph = graph_of(5, [any_way([4, 2]), any_way([0, 1, 2]), any_way([0, 1, 3])])
  var planner = Planner.new(graph, [0, 1, 2], [4])
  expect planner.insist_on_pin(3) fails :cycle([1, 2])
  expect planner.insist_on_pin(2) fails :conflict([0])
  expect planner.insist_on_pin(0) succeeds
}

fn is_real(obstacle: Obstacle, shapes: [Shape], pins: [u32]) -> Bool {
  match obstacle {
    :conflict(named) => not can_match(named.map(at => shapes[at]), pins)
    :cycle(named) => named.size >= 2 and every at, writer in named {
      reader = shapes[named[(at + 1) % named.size]]
      shapes[writer].outputs.any(output => (reader.outputs + reader.inputs).has(output))
    }
  }
}

test "the model's quick way to order relationships agrees with brute force" (seed: u64) {
  var rng = random.new(seed)
  for _ in 0..20 {
    count = 4 + rng.below(5)
    shapes = List.filled_by(rng.below(8), _ => random_shape(edit rng, count))
    pins = List.filled_by(rng.below(4), at => u32(at))
    expect can_order_from_the_end(shapes, pins, count) == can_order(shapes, pins)
  }
}

type Offer = pin(u32) | relationship(u32)

test "an offer is taken exactly when some order allows it" (seed: u64) {
  var rng = random.new(seed)
  for _ in 0..20 {
    count = 4 + rng.below(5)
    shapes = List.filled_by(1 + rng.below(6), _ => random_shape(edit rng, count))
    required = List.filled_by(rng.below(shapes.size + 1), at => u32(at))
    var pins = List.filled_by(rng.below(3), at => u32(at)), held = copy shapes[..required.size]
    var planner = Planner.new(graph_of(count, shapes), required, pins) catch obstacle {
      expect not can_order(held, pins)
      expect (obstacle is :cycle(_)) == can_match(held, pins)
      expect is_real(obstacle, shapes, pins)
      continue
    }

    expect can_order(held, pins)
    var offers = List.filled_by(count, at => Offer.pin(u32(at)))
    for at in required.size..shapes.size { offers.push(:relationship(u32(at))) }
    rng.shuffle(edit offers)
    for offer in offers {
      match offer {
        :pin(pin) => {
          can_hold = not pins.has(pin) and can_order(held, pins + [pin])
          expect planner.offer_pin(pin) == can_hold
          if can_hold { pins.push(pin) }
        }
        :relationship(at) => {
          can_hold = can_order(held + [shapes[at]], pins)
          expect planner.offer_relationship(at) == can_hold
          if can_hold { held.push(shapes[at]) }
        }
      }
    }

    steps = planner.finish()
    expect steps.size == held.size
    var ready = pins
    for step in steps {
      shape = shapes[step.relationship]
      expect held.has(shape) and shape.outputs.has(step.output) and not ready.has(step.output)
      ready.push(step.output)
      expect (shape.outputs + shape.inputs).all(member => ready.has(member))
    }
  }
}
