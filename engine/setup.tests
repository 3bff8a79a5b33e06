import ./formula { Term, measurement_at }

// Measurement 0 equals 1, and 1 equals 2.
fn chain() -> Setup {
  var setup = Setup {}
  links = List.filled_by(3, _ => measurement_at(setup.add_measurement()))
  for at in 0..2 {
    link = Relationship("r{at}", [links[at].from(links[at + 1]), links[at + 1].from(links[at])])
    setup.entries.push(Entry { relationship: Frozen.of(link) })
  }

  setup
}

fn passes(steps: [(u32, u32)], take held_pins: List<u32> = [], grip: Grip? = none) -> Bool {
  chain().check_order(Plan {
    grip,
    held_pins,
    steps: steps.map(((relationship, output)) => Step { relationship, output }),
  })
}

test "the check catches each way that a plan can be out of order" {
  expect passes([(0, 1), (1, 2)], [0])
  expect not passes([(0, 1), (1, 1)])  // Written twice.
  expect not passes([(1, 2), (0, 1)])  // Read too early.
  expect not passes([(0, 2)])          // Not one of its members.
  expect not passes([(0, 1), (1, 2)], [2])
  expect not passes([(0, 1), (1, 2)], grip: Grip { measurement: 1, strength: :weak })
}
