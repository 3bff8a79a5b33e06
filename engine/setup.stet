// What the user has asked for. An edit is an amendment, which is only made once it's been accepted.
import ./limits { Limits, limits_at }
import ./packed { Packed }
import ./relationship { Relationship, Strength }

pub data Pin { value: F64, strength: Strength }

// A drag stands in for its measurement's pin, and is the newest of its strength.
pub data Grip { measurement: u32, strength: Strength }

// Each one also ends any drag that came before it.
pub type Amendment =
  | relate(List<Relationship>)
  | unrelate(u32)
  | pin(u32, Pin)
  | unpin(u32)
  // Several at once, the oldest first. Each pin has to hold, as a drag does. A measurement with
  // none is freed, and counts as just added.
  | repin(Map<u32, Pin?>)
  | drag(Grip)
  | release

pub fn Amendment.grip(self) -> Grip? {
  if self is :drag(grip) { grip } else { none }
}

// The measurement whose pin or drag it's about, if there's just one.
pub fn Amendment.measurement(self) -> u32? {
  match self {
    :pin(measurement, _) | :unpin(measurement) | :drag(Grip { measurement, .. }) => measurement
    :relate(_) | :unrelate(_) | :repin(_) | :release => none
  }
}

pub fn Amendment.is_about(self, measurement: u32) -> Bool {
  if self is :repin(changed) { changed.has(measurement) } else { @measurement() == measurement }
}

// Whether each measurement that it's about passes.
pub inline fn Amendment.all_measurements(self, passes: fn(u32) -> Bool) -> Bool {
  if self is :repin(changed) { return changed.all((at, _) => passes(at)) }
  passes(@measurement() else return true)
}

// The measurements that have to hold whatever their strength, the newest first.
pub fn Amendment.insisted(self) -> List<u32> {
  match self {
    :drag(grip) => [grip.measurement]
    :repin(changed) => changed.filter((_, pin) => pin is not none).keys().reversed()
    else => []
  }
}

pub fn Amendment.insists_only_on_required(self) -> Bool {
  match self {
    :drag(grip) => grip.strength == :required
    :repin(changed) => changed.all((_, pin) => pin is none or pin?.strength == :required)
    else => true
  }
}

pub spec fn Amendment.added(self) -> [Relationship] {
  if self is :relate(added) { added } else { [] }
}

pub spec fn Amendment.pins_after(self, pins: [Pin?]) -> [Pin?] {
  match self {
    :pin(at, pin) if at < pins.size => pins.with_item_at(at, pin)
    :unpin(at) if at < pins.size => pins.with_item_at(at, none)
    :repin(changed) =>
      range_list(0, pins.size).map(at => entry_at(changed, at) else (pins.get(at) else none))
    else => pins
  }
}

pub spec fn entry_at<V: Copy>(entries: Map<u32, V>, at: Int) -> V? { entries.get(try u32.of(at)) }

// Relationships are numbered from the oldest. Their members and strengths are kept in the Network.
pub type Setup {
  pub readonly pins: List<Pin?> = [],      // By measurement.
  pub readonly limits: List<Limits> = [],  // Read these with `limits_at`.
  pub readonly grip: Grip? = none,
  pub readonly names: Set<Text> = Set(),  // By relationship.
  form_numbers: List<u32> = [],           // By relationship.
  forms: Set<Packed> = Set(),             // Each is kept once, however many share it.
}

pub fn Setup.new() -> Setup { Setup {} }
pub fn Setup.add_measurement(edit self) { @pins.push(none) }

// A measurement's own pin moves with a drag.
pub fn Setup.move_pin(edit self, measurement: u32, value: F64) {
  if edit @pins[measurement] is some(pin) { pin.value = value }
}

// Returns the pin that it had.
pub fn Setup.replace_pin(edit self, measurement: u32, pin: Pin?) -> Pin? {
  replace(edit @pins[measurement], pin)
}

pub spec fn Setup.has_only_limited(self, measurement: u32, limits: Limits, before: Setup) -> Bool {
  identical(self, Setup { ..before, limits: @limits }) and every at: Int {
    identical(
      limits_at(@limits, at),
      if at == measurement { limits } else { limits_at(before.limits, at) },
    )
  }
}

pub fn Setup.set_limits(edit self, measurement: u32, limits: Limits) {
  @limits.grow_to(Int(measurement) + 1, Limits {})
  @limits[measurement] = limits
}

// A drag never takes along a pin that's stronger than it is.
pub spec fn Setup.allows(self, grip: Grip?) -> Bool {
  drag = grip else return true
  some(some(pin)) = @pins.get(drag.measurement) else return true
  not pin.strength.is_stronger_than(drag.strength)
}

pub spec fn Setup.pins_after(self, amendment: Amendment) -> [Pin?] { amendment.pins_after(@pins) }

// This and the next three say what there would be after the amendment.
pub fn Setup.pin(self, amendment: Amendment, measurement: u32) -> Pin? {
  match amendment {
    :pin(at, pin) if at == measurement => pin
    :unpin(at) if at == measurement => none
    :repin(changed) => changed.get(measurement) else @pins[measurement]
    else => @pins[measurement]
  }
}

pub fn Setup.insists_on(self, amendment: Amendment, measurement: u32) -> Bool {
  amendment.grip()?.measurement == measurement
    or @pin(amendment, measurement)?.strength == :required
}

pub fn Setup.name(self, amendment: Amendment, relationship: u32) -> Text {
  match amendment {
    :relate(added) if relationship >= @names.size => added[relationship - @names.size].name
    else => @names.key_at(relationship)
  }
}

pub fn Setup.formulas(self, amendment: Amendment, relationship: u32) -> read Packed {
  match amendment {
    :relate(added) if relationship >= @names.size => added[relationship - @names.size].formulas
    else => @forms.key_at(@form_numbers[relationship])
  }
}

pub spec fn Setup.are_new_names(self, added: [Relationship]) -> Bool {
  every at, relationship in added {
    not @names.has(relationship.name)
      and every earlier in 0..at { added[earlier].name != relationship.name }
  }
}

pub fn Setup.amend(edit self, amendment: Amendment) {
  proved require @are_new_names(amendment.added())
  claim @grip == amendment.grip()
  claim @pins.size == old @pins.size
  claim identical(@pins, (old self).pins_after(amendment))

  claim @names.size == old @names.size + amendment.added().size - Int(amendment is :unrelate(_))

  @grip = amendment.grip()
  match amendment {
    :relate(added) => for at, relationship in added {
      invariant @names.size == old @names.size + at
      invariant every later in at..added.size { not @names.has(added[later].name) }

      form = @forms.position(relationship.formulas) else @forms.size
      if form == @forms.size { @forms.add(relationship.formulas) }
      @form_numbers.push(u32(form))
      @names.add(relationship.name)
    }
    :unrelate(relationship) => @remove(relationship)
    :pin(measurement, pin) => @pins[measurement] = pin
    :unpin(measurement) => @pins[measurement] = none
    :repin(changed) => for measurement, pin in changed { @pins[measurement] = pin }
    :drag(_) | :release => {}
  }
}

fn Setup.remove(edit self, relationship: u32) {
  name = copy @names.key_at(relationship)
  @names.retain(other => other != name)
  form = @form_numbers.remove(relationship)
  if @form_numbers.has(form) { return }

  // The last form takes the place of the one that's no longer used.
  @forms.swap_remove(copy @forms.key_at(form))
  for edit number in @form_numbers {
    if number == @forms.size { number = form }
  }
}
