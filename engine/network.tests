// Measurement 0 equals 1, and 1 equals 2.
fn passes(steps: [(u32, u32)], pinned: u32 = 0, dragged: u32? = none) -> Bool {
  var network = Network.new()
  for _ in 0..3 { network.add_measurement() }
  for at in 0..2 {
    network.graph.add([u32(at), u32(at + 1)], 2)
    network.plan.add_relationship(relationship_rank(:required, at))
  }

  network.rerank(pinned, :strong)
  expect network.repair()
  proposed = steps.map(((relationship, output)) => Step { relationship, output })
  check_order(network.graph, network.plan, proposed, dragged, edit network.is_used)
}

test "the check catches each way that a plan can be out of order" {
  expect passes([(0, 1), (1, 2)])
  expect not passes([(0, 1), (1, 1)])  // Written twice.
  expect not passes([(1, 2), (0, 1)])  // Read too early.
  expect not passes([(0, 2)])          // Not one of its members.
  expect not passes([(0, 1), (1, 2)], pinned: 2)
  expect not passes([(0, 1), (1, 2)], dragged: 1)
}
