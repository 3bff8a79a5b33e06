// Shows that `is_as_it_was` leaves out nothing that these calls could reveal.
part of eitherway

pub proof fn reads_as_it_did(drawing: Drawing, before: Drawing, measurement: Measurement) {
  require drawing.is_as_it_was(before), measurement.index < before.values.size

  claim drawing.source(measurement) == before.source(measurement)
  claim identical(drawing.pin_of(measurement), before.pin_of(measurement))
  claim identical(drawing.limits_of(measurement), before.limits_of(measurement))
  claim drawing.yielded_pins() == before.yielded_pins()
  claim drawing.yielded_relationships() == before.yielded_relationships()
}

type Move = changes(List<Change>) | refused(Refusal)

// The next move of the drag that's in force gives the same answer, and leaves the same values.
fn moves_as_it_would(take drawing: Drawing, take before: Drawing, value: F64) -> ProofOnly<Bool> {
  proved require drawing.is_as_it_was(before)
  claim result

  grip = before.setup.grip else return proof_only(true)
  _ = bytecode.runs_alike(drawing.program, before.program, value)

  // A program may not have listed its limits yet, but it finds the same breach either way.
  var tried = copy drawing.program, tried_before = copy before.program
  tried.run(value)
  tried_before.run(value)
  prove identical(tried.impossible(), tried_before.impossible())
  found = tried.first_outside(drawing.setup.limits)
  found_before = tried_before.first_outside(before.setup.limits)
  prove identical(found, found_before)
  answer = drawing.move(grip, value)
  expected = before.move(grip, value)
  proof_only(identical(answer, expected) and identical(drawing.values, before.values))
}

fn Drawing.move(edit self, grip: Grip, value: F64) -> Move {
  measurement = formula.measurement_at(grip.measurement)
  Move.changes(@drag(measurement, value, grip.strength)) catch refusal { Move.refused(refusal) }
}
