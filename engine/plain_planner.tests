// The plain way to tell whether relationships can be planned: try every order and direction.

// A relationship can solve for its `outputs`, and only reads its `inputs`.
pub data Shape { outputs: List<u32>, inputs: List<u32> }

// Whether they can all run, so that none writes a measurement that's pinned, or that an earlier
// one wrote or read.
pub fn can_order(shapes: [Shape], used: [u32]) -> Bool {
  if shapes.is_empty() { return true }
  for at, shape in shapes {
    if shape.outputs.all(output => used.has(output)) { continue }
    if can_order(shapes[..at] + shapes[at + 1..], used + shape.outputs + shape.inputs) {
      return true
    }
  }

  false
}

// Whether each can be given a measurement of its own to solve for, whatever the order.
pub fn can_match(shapes: [Shape], used: [u32]) -> Bool {
  first = shapes.first() else return true
  first.outputs.any(output => not used.has(output) and can_match(shapes[1..], used + [output]))
}
