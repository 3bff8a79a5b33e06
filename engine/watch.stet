// Checks a run against the drawing's limits. A program lists which of the measurements that it
// updates have any, so a run takes no time for the others.
part of bytecode

// The input and the stores whose measurements have limits.
spec fn limited_among(input: u32?, stores: [Store], limits: [Limits]) -> [Store] {
  stored = stores.filter(store => has_limits(limits, store.measurement))
  if input is some(measurement) and has_limits(limits, measurement) {
    [Store { measurement, register: input_register }] + stored
  } else {
    stored
  }
}

// The list is right for these limits, or else is still to be made.
pub spec fn Program.is_watching(self, limits: [Limits]) -> Bool {
  not @has_listed_limits or @limited == limited_among(@input, @stores, limits)
}

// The last run leaves each measurement that comes before `end` within its limits.
spec fn Program.keeps_limits_up_to(self, limits: [Limits], end: Int) -> Bool {
  (every store in @stores {
    store.measurement >= end or @keeps_limits_of(store.measurement, store.register, limits)
  })
    and (@input is not some(input)
      or input >= end
      or @keeps_limits_of(input, input_register, limits))
}

spec fn Program.keeps_limits_of(self, measurement: u32, register: u32, limits: [Limits]) -> Bool {
  @registers.get(register) is some(value) and limits_at(limits, measurement).allows(value)
}

pub spec fn Program.keeps_limits(self, limits: [Limits]) -> Bool {
  @keeps_limits_up_to(limits, limits.size)
}

// The last run gives the measurement this value, which is outside its limits. No older one's is.
pub spec fn Program.is_first_outside(self, measurement: u32, value: F64, limits: [Limits]) -> Bool {
  not limits_at(limits, measurement).allows(value)
    and @keeps_limits_up_to(limits, measurement)
    and ((@input == measurement and identical(@registers.get(input_register), some(value)))
      or any store in @stores {
        store.measurement == measurement and identical(@registers.get(store.register), some(value))
      })
}

spec fn Program.is_verdict(self, found: Change?, limits: [Limits]) -> Bool {
  change = found else return @keeps_limits(limits)
  @is_first_outside(change.measurement.index, change.value, limits)
}

// This has to be called when a measurement gets limits, if the program is to be run again.
pub fn Program.forget_limits(edit self) { @has_listed_limits = false }

// Of the measurements that the last run would put outside their limits, returns the one that was
// added first, with the value that it would have.
pub inline fn Program.first_outside(edit self, limits: [Limits]) -> Change? {
  claim @is_as_it_was(old self) and identical(@registers, old @registers)
  claim if (old self).is_watching(limits) { @is_watching(limits) and @is_verdict(result, limits) }

  if limits.is_empty() { return none }
  if not @has_listed_limits { @list_limited(limits) }
  if @limited.is_empty() { none } else { find_outside(@limited, @registers, limits) }
}

fn Program.list_limited(edit self, limits: [Limits]) {
  claim @has_listed_limits and @is_watching(limits)

  @limited.clear()
  if @input is some(measurement) and has_limits(limits, measurement) {
    @limited.push(Store { measurement, register: input_register })
  }

  for at, store in @stores {
    invariant @limited == limited_among(@input, @stores[..at], limits)

    if has_limits(limits, store.measurement) { @limited.push(store) }
  }

  @has_listed_limits = true
}

fn find_outside(limited: [Store], registers: [F64], limits: [Limits]) -> Change? {
  var first: Change? = none
  for at, Store { measurement, register } in limited {
    invariant first is not some(found) or any done in limited[..at] {
      done.measurement == found.measurement.index
        and identical(registers.get(done.register), some(found.value))
        and not limits_at(limits, done.measurement).allows(found.value)
    }

    invariant every done in limited[..at] {
      (registers.get(done.register) is some(kept)
          and limits_at(limits, done.measurement).allows(kept))
        or (first is some(found) and found.measurement.index <= done.measurement)
    }

    value = registers[register]
    if limits_at(limits, measurement).broken_by(value) is none { continue }
    if first is not some(found) or measurement < found.measurement.index {
      first = Change { measurement: measurement_at(measurement), value }
    }
  }

  first
}
