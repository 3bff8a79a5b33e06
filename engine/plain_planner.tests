// The plain way to tell whether relationships can be planned: try every order and direction.

// A relationship can solve for its `outputs`, and only reads its `inputs`.
pub data Shape { outputs: List<u32>, inputs: List<u32> }

// Whether they can all run, so that none writes a measurement that's pinned, or that an earlier
// one wrote or read.
pub fn can_order(shapes: [Shape], used: [u32]) -> Bool {
  if shapes.is_empty() { return true }
  for at, shape in shapes {
    if shape.outputs.all(output => used.has(output)) { continue }
    if can_order(shapes[..at] + shapes[at + 1..], used + shape.outputs + shape.inputs) {
      return true
    }
  }

  false
}

// Whether each can be given a measurement of its own to solve for, whatever the order.
pub fn can_match(shapes: [Shape], used: [u32]) -> Bool {
  first = shapes.first() else return true
  first.outputs.any(output => not used.has(output) and can_match(shapes[1..], used + [output]))
}

// Gives `can_order`'s answer for drawings that are too large for it. A relationship can go last if
// nothing else uses one of its outputs.
pub fn can_order_from_the_end(shapes: [Shape], used: [u32], measurement_count: Size) -> Bool {
  var uses = List.filled(measurement_count, 0), is_placed = List.filled(shapes.size, false)
  for at in used { uses[at] += 1 }
  for shape in shapes { count_uses(shape, 1, edit uses) }
  var has_placed_more = true
  while replace(edit has_placed_more, false) {
    for at, shape in shapes {
      if is_placed[at] or not shape.outputs.any(output => uses[output] == 1) { continue }
      count_uses(shape, -1, edit uses)
      is_placed[at] = true
      has_placed_more = true
    }
  }

  not is_placed.has(false)
}

fn count_uses(shape: Shape, change: Int, edit uses: [Int]) {
  for at in shape.outputs { uses[at] += change }
  for at in shape.inputs { uses[at] += change }
}
