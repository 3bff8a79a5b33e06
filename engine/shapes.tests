// Makes small graphs for tests.
import random
import ./graph { Graph }
import ./plain_planner { Shape }

internal fn graph_of(measurement_count: Size, shapes: [Shape]) -> Graph {
  var graph = Graph.new(measurement_count)
  for shape in shapes { graph.add(shape.outputs + shape.inputs, shape.outputs.size) }
  graph
}

// Mostly two or three members, and now and then one that it can't solve for.
pub fn random_shape(edit rng: random.Rng, measurement_count: Size) -> Shape {
  var members = List.filled_by(measurement_count, at => u32(at))
  rng.shuffle(edit members)
  size = [1, 2, 2, 3, 3, 3, 3, 4][rng.below(8)]
  solvable = if rng.below(3) == 0 { 1 + rng.below(size) } else { size }
  Shape { outputs: copy members[..solvable], inputs: copy members[solvable..size] }
}
