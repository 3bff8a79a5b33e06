// A relationship between measurements, with one routine for each that it can solve for.
import ./formula { Measurement, Routine }
import ./packed { Packed, pack }

// How hard a pin, a drag or a relationship insists. What's required never gives way.
pub type Strength = required | strong | medium | weak

pub fn Strength.is_stronger_than(self, other: Strength) -> Bool { Int(self) < Int(other) }

// Why some routines don't make a relationship.
pub type Flaw = no_routines | solved_twice(Measurement) | reads_its_target(Measurement)

Flaw is Shown {
  fn text(self) -> Text {
    match self {
      :no_routines => "a relationship needs a routine"
      :solved_twice(_) => "two of a relationship's routines solve for the same measurement"
      :reads_its_target(_) => "a routine reads the measurement that it solves for"
    }
  }
}

pub type Relationship {
  pub readonly name: Text,
  pub readonly strength: Strength,
  internal readonly members: List<u32>,  // The targets come first, in the order of the routines.
  internal readonly target_count: Size,
  internal readonly formulas: Packed,
} where 1 <= target_count <= members.size

// The routines should all be rearrangements of one equation. A measurement that's read but has no
// routine is never changed by this relationship.
pub fn Relationship.new(
  take name: Text,
  routines: [Routine],
  strength: Strength = :required,
) -> Relationship fails Flaw {
  if routines.is_empty() { fail :no_routines }
  var members = Set<u32>()
  for routine in routines {
    if members.has(routine.target.index) { fail :solved_twice(routine.target) }
    members.add(routine.target.index)
  }

  for routine in routines {
    for token in routine.formula.tokens {
      :measurement(index) = token else continue
      if index == routine.target.index { fail :reads_its_target(routine.target) }
      members.add(index)
    }
  }

  formulas = pack(routines, members)
  Relationship {
    name,
    strength,
    members: members.into_list(),
    target_count: routines.size,
    formulas,
  }
}
