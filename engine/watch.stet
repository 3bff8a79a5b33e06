// Checks a run against the drawing's limits. A program lists which of the measurements that it
// updates have any, so a run takes no time for the others.
part of bytecode

// This has to be called when a measurement gets limits, if the program is to be run again.
pub fn Program.forget_limits(edit self) { @has_listed_limits = false }

// Of the measurements that the last run would put outside their limits, returns the one that was
// added first, with the value that it would have.
pub inline fn Program.first_outside(edit self, limits: [Limits]) -> Change? {
  if limits.is_empty() { return none }
  if not @has_listed_limits { @list_limited(limits) }
  if @limited.is_empty() { none } else { @find_outside(limits) }
}

fn Program.list_limited(edit self, limits: [Limits]) {
  @limited.clear()
  if @input is some(input) and not limits_at(limits, input).is_unlimited() {
    @limited.push(Store { measurement: input, register: input_register })
  }

  for store in @stores {
    if not limits_at(limits, store.measurement).is_unlimited() { @limited.push(store) }
  }

  @has_listed_limits = true
}

fn Program.find_outside(self, limits: [Limits]) -> Change? {
  var first: Change? = none
  for Store { measurement, register } in @limited {
    value = @registers[register]
    if limits_at(limits, measurement).broken_by(value) is none { continue }
    if first is not some(found) or measurement < found.measurement.index {
      first = Change { measurement: measurement_at(measurement), value }
    }
  }

  first
}
