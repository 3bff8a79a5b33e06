// Checks a run against the drawing's limits. A program lists which of its stores have any, so a run
// takes no time for the others.
part of bytecode

// This has to be called when a measurement gets limits, if the program is to be run again.
pub fn Program.forget_limits(edit self) { @has_listed_limits = false }

// Of the measurements that the last run would put outside their limits, returns the one that was
// added first, with the value that it would have.
pub inline fn Program.first_outside(edit self, limits: [Limits]) -> Change? {
  if limits.is_empty() { none } else { @find_outside(limits) }
}

fn Program.find_outside(edit self, limits: [Limits]) -> Change? {
  if not @has_listed_limits { @list_limited(limits) }
  var first: Store? = none
  if @input is some(input) {
    dragged = Store { measurement: input, register: input_register }
    if @is_outside(dragged, limits) { first = dragged }
  }

  for store in @limited {
    if @is_outside(store, limits)
        and (first is not some(found) or store.measurement < found.measurement) {
      first = store
    }
  }

  Store { measurement, register } = try first
  Change { measurement: measurement_at(measurement), value: @registers[register] }
}

fn Program.list_limited(edit self, limits: [Limits]) {
  @limited.clear()
  for store in @stores {
    if not limits_at(limits, store.measurement).is_unlimited() { @limited.push(store) }
  }

  @has_listed_limits = true
}

fn Program.is_outside(self, store: Store, limits: [Limits]) -> Bool {
  limits_at(limits, store.measurement).broken_by(@registers[store.register]) is not none
}
