// A builder's long day of edits, to a single frame and to a range of 200 that are tied together.
//
// Usage: day [DAYS] [calm|usual|tangled]. It prints a digest of the answers, which doesn't depend
// on the order of each one's changes, and logs the mean times.
import eitherway { Drawing, Measurement, Relationship, Routine, Strength, Term }
import random
import eitherway/common { equal }
import ../demo/frame { Frame }

const moves = 200
const pins_per_frame = 5

// The percentage of the pins that bear on tied measurements that may be more than weak. A few such
// pins make long cycles, and spells of refused edits. Many of them break most of the ties.
table Mood | firm_percent: Int {
  calm     | 0
  usual    | 2
  tangled  | 100
}

// `drawn` has each part's first value, which pins and drags stay close to.
data Bike { frame: Frame, parts: List<Measurement>, drawn: List<F64>, pinned: List<Int> = [] }

data Tally {
  changes: Int = 0,
  sum: u64 = 0,  // Of the new values' bits.
  digest: u64 = 0,
  wide_drags: Int = 0,
  refused_drags: Int = 0,
  refused_edits: Int = 0,
  building: Duration = 0s,
  gestures: Duration = 0s,
}

fn Tally.note(edit self, number: Int) { @digest = @digest *% 1_000_003 +% u64(number) }

type Desk {
  rng: random.Rng,
  mood: Mood,
  drawing: Drawing = Drawing.new(),
  bikes: List<Bike> = [],
  has_moved: List<Bool> = [],  // By measurement.
  moved: List<Measurement> = [],
}

fn step_up(smaller: Measurement, larger: Measurement, step: F64) -> List<Routine> {
  [larger.from(smaller.plus(step)), smaller.from(larger.minus(step))]
}

fn Desk.add_bike(edit self) {
  prefix = "size {@bikes.size} "
  added = frame.measure(edit @drawing, prefix)
  for relationship in take frame.relationships(added, prefix) { _ = @drawing.relate(relationship) }
  if @bikes.last()?.frame is some(last) {
    for (name, routines) in [
      ("reach", step_up(last.reach, added.reach, 0.25)),
      ("stack", step_up(last.stack, added.stack, 0.5)),
      ("fork", equal(last.fork, added.fork)),
      ("rake", equal(last.rake, added.rake)),
    ] {
      _ = @drawing.relate(Relationship("{prefix}{name} tie", routines, :medium))
    }
  }

  parts = added.all()
  @has_moved.grow_by(parts.size, false)
  @bikes.push(Bike { frame: added, drawn: parts.map(part => @drawing.value(part)), parts })
}

fn Desk.choose_strength(edit self, bike: Frame, part: Measurement) -> Strength {
  own = [bike.head_angle, bike.seat_angle, bike.drop, bike.chainstay, bike.wheel_radius]
  may_be_firm = @mood == :tangled or own.has(part) or @rng.below(100) < @mood.firm_percent
  if not may_be_firm { return :weak }
  match @rng.below(10) {
    0 => :required
    1..=3 => :strong
    4..=6 => :medium
    else => :weak
  }
}

fn Desk.near(edit self, value: F64) -> F64 { value * (0.995 + 0.01 * @rng.float()) }

// Pins or unpins a part, so that the frame keeps about five pins, and returns which part.
fn Desk.change_a_pin(edit self, at: Int, edit tally: Tally) -> Int {
  count = @bikes[at].pinned.size
  if count + @rng.below(2) > pins_per_frame {
    part = @bikes[at].pinned[@rng.below(count)]
    {
      tally.note(@drawing.unpin(@bikes[at].parts[part]).size)
      @bikes[at].pinned.retain(other => other != part)
    } catch _ {
      tally.refused_edits += 1
    }

    return part
  }

  part = @rng.below(@bikes[at].parts.size)
  measurement = @bikes[at].parts[part]
  strength = @choose_strength(@bikes[at].frame, measurement)
  value = @near(@bikes[at].drawn[part])
  {
    tally.note(@drawing.pin(measurement, value, strength).size)
    @bikes[at].pinned.push_unique(part)
  } catch _ {
    tally.refused_edits += 1
  }

  part
}

// The hand keeps moving even when a move is refused.
fn Desk.drag(edit self, dragged: Measurement, target: F64, edit tally: Tally) {
  start = @drawing.value(dragged)
  stride = (target - start) / F64(moves)
  var was_refused = false, sum: u64 = 0
  for move in 1..=moves {
    changes = @drawing.drag(dragged, start + stride * F64(move)) catch _ {
      was_refused = true
      continue
    }

    tally.changes += changes.size
    for change in changes {
      sum = sum +% change.value.bits()
      if not @has_moved[change.measurement.index] {
        @has_moved[change.measurement.index] = true
        @moved.push(change.measurement)
      }
    }
  }

  tally.sum = tally.sum +% sum
  tally.refused_drags += Int(was_refused)
  tally.wide_drags += Int(@moved.size >= 300)
}

fn Desk.gesture(edit self, edit tally: Tally) {
  at = @rng.below(@bikes.size)
  count = @bikes[at].parts.size
  part = (@change_a_pin(at, edit tally) + 1 + @rng.below(count - 1)) % count
  target = @near(@bikes[at].drawn[part])
  @drag(@bikes[at].parts[part], target, edit tally)
  tally.note(@drawing.release().size)
  for yielded in @drawing.yielded_pins() { tally.note(yielded.index) }
  @moved.sort_by_int(measurement => measurement.index)
  for measurement in @moved {
    @has_moved[measurement.index] = false
    tally.note(measurement.index)
    if @drawing.source(measurement) is :relationship(name) { tally.note(name.size) }
  }

  @moved.clear()
}

fn work(take start: Desk, frames: Int, gestures: Int, edit tally: Tally) {
  var desk = take start
  began = Clock.monotonic()
  for _ in 0..frames { desk.add_bike() }
  for at in 0..frames {
    for _ in 0..pins_per_frame { _ = desk.change_a_pin(at, edit tally) }
  }

  built = Clock.monotonic()
  for _ in 0..gestures { desk.gesture(edit tally) }
  tally.building += built - began
  tally.gestures += Clock.monotonic() - built
}

fn Tally.text(self) -> Text {
  drags = "{@wide_drags} wide drags, {@refused_drags} drags and {@refused_edits} edits refused"
  "{@changes} changes, {drags}, sum {@sum}, digest {@digest}"
}

fn main() {
  args = Env.args()
  days = args.first()?.to_int() else 10
  mood = Mood.all.first_where(named => args.any(arg => arg == named.name)) else Mood.usual
  var single = Tally {}, range = Tally {}
  for day in 0..days {
    rng = random.new(u64(day))
    work(Desk { rng, mood: :tangled }, 1, 20_000, edit single)
    work(Desk { rng, mood }, 200, 500, edit range)
  }

  Console.print("single: {single.text()}\nrange: {range.text()}")
  Log.line("a day's gestures on the single frame: {single.gestures / days}")
  Log.line("building the range: {range.building / days}")
  Log.line("a day's gestures on the range: {range.gestures / days}")
}
