// Makes random edits to a drawing, as a user of the package would, and judges each by the rules in
// NOTES.md. Plans are found by brute force, and every relationship says that its members add up to
// a whole number, so values can be checked exactly.
import eitherway { Drawing, Formula, Measurement, Relationship, Strength, Term }
import random
import ../engine/plain_planner { Shape, can_order }

const count = 6

data Rule { name: Text, shape: Shape, total: F64, strength: Strength }
data Pin { at: u32, value: F64, strength: Strength }

type Edit = relate(Rule) | unrelate(Text) | pin(Pin) | unpin(u32) | drag(Pin) | release

// The rules and pins are newest first, and `touched` has every measurement, the latest first.
data Model { rules: List<Rule> = [], pins: List<Pin> = [], drag: Pin? = none, touched: List<u32> }

// What holds, and the measurements that are neither pinned nor solved for.
data Outcome { rules: List<Rule>, pins: List<Pin>, still: List<u32> = [] }

fn can_hold(rules: [Rule], pins: [Pin], still: [u32] = []) -> Bool {
  fixed = pins.map(pin => pin.at) + still
  Set.of(fixed).size == fixed.size and can_order(rules.map(rule => rule.shape), fixed)
}

// Returns none if the edit is plainly not allowed.
fn Model.after(self, action: Edit) -> Model? {
  var next = Model { ..self, drag: none }
  match action {
    :relate(rule) => next.rules.insert(0, rule)
    :unrelate(name) => next.rules.retain(rule => rule.name != name)
    :pin(pin) => next.place(pin)
    :unpin(at) => next.pins.retain(pin => pin.at != at)
    :drag(drag) => {
      next.drag = drag
      next.touch(drag.at)
      if @pins.first_where(pin => pin.at == drag.at) is some(own) {
        if Int(own.strength) < Int(drag.strength) { return none }
        next.place(Pin { ..own, value: drag.value })
      }
    }
    :release => {}
  }

  next
}

fn Model.place(edit self, placed: Pin) {
  @pins = [placed] + @pins.filter(pin => pin.at != placed.at)
  @touch(placed.at)
}

fn Model.touch(edit self, at: u32) { @touched = [at] + @touched.filter(other => other != at) }

// The pins in force, in which a drag replaces its measurement's own.
fn Model.demands(self) -> List<Pin> {
  drag = @drag else return @pins
  [drag] + @pins.filter(pin => pin.at != drag.at)
}

// Returns none if the edit should be refused.
fn Model.outcome(self) -> Outcome? {
  var held = Outcome { rules: [], pins: [] }
  for strength in Strength.all {
    for pin in @demands().filter(pin => pin.strength == strength) {
      if can_hold(held.rules, held.pins + [pin]) {
        held.pins.push(pin)
      } else if strength == :required or @drag == pin {
        return none
      }
    }

    for rule in @rules.filter(rule => rule.strength == strength) {
      if can_hold(held.rules + [rule], held.pins) {
        held.rules.push(rule)
      } else if strength == :required {
        return none
      }
    }
  }

  for at in @touched {
    if can_hold(held.rules, held.pins, held.still + [at]) { held.still.push(at) }
  }

  held
}

fn random_edit(edit rng: random.Rng, model: Model, serial: Int) -> Edit {
  strength = Strength.all[rng.below(4)]
  pin = Pin { at: u32(rng.below(count)), value: F64(rng.below(19) - 9), strength }
  if model.drag is some(drag) and rng.below(2) == 0 {
    return :drag(Pin { ..drag, value: pin.value })
  }

  match rng.below(10) {
    0..=2 if model.rules.size < 5 => {
      var members = List.filled_by(count, at => u32(at))
      rng.shuffle(edit members)
      size = [1, 2, 2, 3, 3, 3, 3, 4][rng.below(8)]
      solvable = if rng.below(4) == 0 { 1 + rng.below(size) } else { size }
      shape = Shape { outputs: copy members[..solvable], inputs: copy members[solvable..size] }
      :relate(Rule { name: "rule {serial}", shape, total: pin.value, strength })
    }
    0 => :unrelate(model.rules[rng.below(model.rules.size)].name)
    1..=5 => :pin(pin)
    6 => :unpin(pin.at)
    7 => :release
    else => :drag(pin)
  }
}

fn relationship_of(rule: Rule, handles: [Measurement]) -> Relationship {
  routines = rule.shape.outputs.map(output => {
    var rest: Formula = rule.total.formula()
    for member in rule.shape.outputs + rule.shape.inputs {
      if member != output { rest = rest.minus(handles[member]) }
    }

    handles[output].from(rest)
  })

  Relationship(rule.name, routines, rule.strength) catch _ { panic("a rule has no flaws") }
}

// Returns none if the edit was refused.
fn perform(edit drawing: Drawing, handles: [Measurement], action: Edit) -> List<(u32, F64)>? {
  changes = {
    match action {
      :relate(rule) => drawing.relate(relationship_of(rule, handles))
      :unrelate(name) => drawing.unrelate(name)
      :pin(pin) => drawing.pin(handles[pin.at], pin.value, pin.strength)
      :unpin(at) => drawing.unpin(handles[at])
      :drag(pin) => drawing.drag(handles[pin.at], pin.value, pin.strength)
      :release => drawing.release()
    }
  } catch _ {
    return none
  }

  changes.map(change => (change.measurement.index, change.value)).sorted()
}

fn Rule.is_true_of(self, values: [F64]) -> Bool {
  (@shape.outputs + @shape.inputs).sum(member => values[member]) == @total
}

// Goes by the values alone, and not by the model's way of choosing. No pin is off its value if it
// could have held along with everything as strong that's still true.
fn expect_no_pin_wronged(model: Model, values: [F64]) {
  for pin in model.demands().filter(pin => values[pin.at] != pin.value) {
    rank = Int(pin.strength)
    rules = model.rules.filter(rule => Int(rule.strength) <= rank and rule.is_true_of(values))
    pins =
      model.demands().filter(kept => Int(kept.strength) <= rank and values[kept.at] == kept.value)
    expect pin.strength != :required and not can_hold(rules, pins + [pin])
  }
}

test "random edits follow the rules" (seed: u64) {
  var rng = random.new(seed), drawing = Drawing.new()
  handles = List.filled_by(count, at => drawing.measure("m{at}", F64(at)))
  var model = Model { touched: List.filled_by(count, at => u32(at)) }
  for serial in 0..60 {
    action = random_edit(edit rng, model, serial)
    before = handles.map(handle => drawing.value(handle))
    changes = perform(edit drawing, handles, action)
    values = handles.map(handle => drawing.value(handle))
    next = model.after(action)
    if next is some(accepted) and accepted.outcome() is some(outcome) {
      model = accepted
      moved = model.touched.filter(at => values[at] != before[at] and model.drag?.at != at)
      expect changes == moved.map(at => (at, values[at])).sorted()
      expect outcome.rules.all(rule => rule.is_true_of(values))
      expect outcome.pins.all(pin => values[pin.at] == pin.value)
      expect outcome.still.all(at => values[at] == before[at])
    } else {
      expect changes is none and values == before
    }

    // This also shows that a refused edit left nothing behind.
    held = model.outcome() else panic("the model only keeps edits that were accepted")
    expect drawing.yielded_relationships().reversed()
      == model.rules.filter(rule => not held.rules.has(rule)).map(rule => rule.name)
    expect drawing.yielded_pins().map(handle => handle.index)
      == model.demands().filter(pin => not held.pins.has(pin)).map(pin => pin.at).sorted()
    expect_no_pin_wronged(model, values)
  }
}
