import ./formula { Term, measurement_at }
import ./settled { Turn }

// Measurement 0 equals 1, and 1 equals 2.
fn passes(steps: [(u32, u32)], pinned: u32 = 0, dragged: u32? = none) -> Bool {
  var network = Network.new()
  for _ in 0..3 { network.add_measurement() }
  for at in 0..2 {
    network.graph.add([u32(at), u32(at + 1)], 2)
    network.plan.add_relationship(relationship_rank(:required, at))
  }

  network.rerank(pinned, :strong)
  expect network.repair()
  proposed = steps.map(((relationship, output)) => Step { relationship, output })
  check_order(network.graph, network.plan, proposed, dragged, edit network.is_used)
}

test "the check catches each way that a plan can be out of order" {
  expect passes([(0, 1), (1, 2)])
  expect not passes([(0, 1), (1, 1)])  // Written twice.
  expect not passes([(1, 2), (0, 1)])  // Read too early.
  expect not passes([(0, 2)])          // Not one of its members.
  expect not passes([(0, 1), (1, 2)], pinned: 2)
  expect not passes([(0, 1), (1, 2)], dragged: 1)
}

const a = measurement_at(0)
const b = measurement_at(1)

fn tie(strength: Strength) -> Relationship { Relationship("tie", [a.from(b), b.from(a)], strength) }

// Two measurements and a tie, which has just been turned to this output, rightly or not.
fn turned(strength: Strength, output: u32?) -> (Network, Setup) {
  var network = Network.new(), setup = Setup.new()
  for _ in 0..2 {
    network.add_measurement()
    setup.add_measurement()
  }

  network.add_all([tie(strength)])
  setup.amend(:relate([tie(strength)]))
  network.settled.grow_to(1)
  network.revision.turns.push(Turn { relationship: 0, output })
  if output is some(at) { network.revision.updated.push(at) }
  expect network.settled.revise(network.graph, network.revision)
  (network, setup)
}

fn Network.spares_all(self, setup: Setup, amendment: Amendment) -> Bool {
  @check_required(setup, amendment, proof_only(self))
}

test "the check catches a required relationship that's left out" {
  strength = each(Strength.all)
  var (network, setup) = turned(strength, none)
  expect network.spares_all(setup, :release) == (strength != :required)

  // One that's just been added needn't have turned.
  network.revision.turns.clear()
  expect network.spares_all(Setup.new(), :relate([tie(strength)])) == (strength != :required)
}

test "the check catches a required pin or a drag that's written over" {
  strength = each(Strength.all)
  pin = Pin { value: 1.0, strength }
  var (network, setup) = turned(:required, 1)
  setup.amend(:pin(1, pin))
  expect network.spares_all(setup, :release) == (strength != :required)
  expect network.spares_all(setup, :unpin(1))

  network.revision.turns.clear()
  expect network.spares_all(setup, :pin(1, pin)) == (strength != :required)
  expect not network.spares_all(setup, :drag(Grip { measurement: 1, strength }))
  expect network.spares_all(setup, :drag(Grip { measurement: 0, strength }))
}

fn Network.sets_pins(self, setup: Setup, amendment: Amendment, linker: Linker) -> Bool {
  @check_pins(setup, amendment, linker.program, [0.0, 0.0], proof_only(self))
}

test "the check catches a pin that holds and doesn't get its value" {
  pinning = Amendment.pin(0, Pin { value: 1.0, strength: :weak })
  var (network, setup) = turned(:required, 1)
  var linker = Linker.new()
  linker.start(2, none)
  stored: F64? = each(none, 1.0, 2.0)
  if stored is some(value) { linker.set(0, value) }

  // It may have come back by a turn, or have just been placed.
  setup.amend(pinning)
  expect network.sets_pins(setup, :release, linker) == (stored == 1.0)
  network.revision.turns.clear()
  expect network.sets_pins(setup, pinning, linker) == (stored == 1.0)
}

test "the check catches a pin that would follow the drag" {
  (network, setup) = turned(:weak, none)
  var linker = Linker.new()
  linker.start(2, input: 1)
  follower = Relationship("follower", [if each(true, false) { a.from(b) } else { a.from(b.abs()) }])
  linker.solve(0, follower.formulas, follower.members, [0.0, 0.0])
  linker.program.run(1.0)
  expect not network.sets_pins(setup, :pin(0, Pin { value: 1.0, strength: :weak }), linker)
}

test "the check catches a pin that gives way to a weaker or an older one" {
  (older, newer) = (each(Strength.all), each(Strength.all[1..]))
  written: u32 = each(0, 1)
  var (network, _) = turned(:required, written)
  network.rerank(0, older, is_touched: true)
  network.rerank(1, newer, is_touched: true)
  expect network.check_priorities() == (older.is_stronger_than(newer) == (written == 1))
}

test "the check catches a pin or a relationship that gives way needlessly" {
  var (network, _) = turned(:medium, 1)
  network.rerank(1, :medium)
  expect not network.check_priorities()
  network.rerank(0, :strong)
  expect not network.check_priorities()  // The relationship should have given way.
  network.rerank(1, :weak)
  expect network.check_priorities()

  (network, _) = turned(:medium, none)
  network.rerank(0, :medium)
  expect not network.check_priorities()
  network.rerank(1, :medium)
  expect network.check_priorities()
}
