// Times drags, plans and seeks, on the demo's frame and on drawings far larger than any bicycle.
import eitherway { Adjustment, Drawing, Goal, Measurement, Relationship, Term }
import random
import eitherway/common { equal, sum }
import ../demo/frame

const size = 100_000

// Prints the mean time of a call. `work` is given the round's number, and returns a count of
// changes.
fn time(title: Str, rounds: Int, work: fn(Int) -> Int fails eitherway.Refusal | eitherway.Flaw) {
  start = Clock.monotonic()
  var changes = 0
  for round in 0..rounds { changes += work(round) }
  micros = (Clock.monotonic() - start).float_seconds() * 1e6 / F64(rounds)
  Console.print(
    "{title.pad_end(40)}{micros.to_fixed(3).pad_start(12)} us{"{changes / rounds}".pad_start(8)} changes"
  )
}

fn time_frame() {
  var drawing = Drawing.new()
  bike = frame.draw(edit drawing)
  time(
    "frame: drag the reach",
    5_000_000,
    round => drawing.drag(bike.reach, 380.0 + F64(round % 16)).size,
  )
  time(
    "frame: drag the head angle",
    5_000_000,
    round => drawing.drag(bike.head_angle, 70.0 + F64(round % 4)).size,
  )
  time("frame: pin", 100_000, round => drawing.pin(bike.reach, 380.0 + F64(round % 16), :weak).size)
  head_angles = [Adjustment(bike.head_angle, 68.0, 76.0)]
  time("frame: seek", 100_000, round => {
    drawing.seek([Goal(bike.front, 590.0 + F64(round % 16))], head_angles).size
  })
}

fn measure_all(edit drawing: Drawing, count: Size) -> List<Measurement> {
  List.filled_by(count, at => drawing.measure("m{at}", 1.0))
}

fn time_large(
  title: Str,
  take start: Drawing,
  relationships: List<Relationship>,
  ends: [Measurement],
) {
  var drawing = take start
  time("{title}: relate all", 1, _ => drawing.relate_all(relationships).size)
  for at, end in ends {
    time("{title}: start dragging end {at}", 1, _ => drawing.drag(end, 2.0).size)
    time("{title}: drag end {at}", 200, round => drawing.drag(end, 3.0 + F64(round)).size)
  }

  spares = measure_all(edit drawing, 2)
  _ = drawing.release()
  time("{title}: start a small drag", 20, round => drawing.drag(spares[round % 2], 2.0).size)
}

// Each equals the next, so a drag at either end turns the whole chain around.
fn time_chain() {
  var drawing = Drawing.new()
  links = measure_all(edit drawing, size + 1)
  relationships = List.filled_by(size, at => Relationship("r{at}", equal(links[at], links[at + 1])))
  time_large("chain", drawing, relationships, [links[0], links[size]])
}

// Each link is 1 more than the last, so every trial runs them all.
fn time_long_seek() {
  var drawing = Drawing.new()
  links = measure_all(edit drawing, size + 1)
  _ = drawing.relate_all(List.filled_by(size, at => {
    Relationship("r{at}", [links[at + 1].from(links[at].plus(1.0))])
  }))

  range = [Adjustment(links[0], 0.0, 1e6)]
  time("long: seek", 1, _ => drawing.seek([Goal(links[size], 2e5)], range).size)
  time("long: seek in vain", 1, _ => {
    drawing.seek([Goal(links[size], 0.0)], range).size catch :no_answer(_) { 0 }
  })
}

// Each position is the last one plus a length.
fn time_stackup(title: Str, is_shuffled: Bool) {
  var drawing = Drawing.new(), rng = random.new(1)
  var all = measure_all(edit drawing, 2 * size + 1)
  if is_shuffled { rng.shuffle(edit all) }
  (lengths, positions) = (all[..size], all[size..])
  relationships = List.filled_by(size, at => {
    Relationship("r{at}", sum(positions[at + 1], positions[at], lengths[at]))
  })

  time_large(title, drawing, relationships, [positions[0], positions[size]])
}

// These only run one way, against the order in which the measurements would like to stay put.
fn time_one_way() {
  var drawing = Drawing.new()
  links = measure_all(edit drawing, size + 1)
  relationships = List.filled_by(size, at => {
    Relationship("r{at}", [links[at].from(links[at + 1].plus(1.0))])
  })

  time_large("one way", drawing, relationships, [links[size]])
}

// Each spoke equals the hub, and they're added and removed one at a time.
fn time_hub() {
  var drawing = Drawing.new()
  all = measure_all(edit drawing, 3001)
  time(
    "hub: relate",
    3000,
    at => drawing.relate(Relationship("r{at}", equal(all[0], all[at + 1]))).size,
  )
  time("hub: pin", 3000, at => drawing.pin(all[at], F64(at), :weak).size)
  time("hub: unrelate", 3000, at => drawing.unrelate("r{at}").size)
}

fn time_tiny() {
  time("tiny: draw a sum and drag it once", 100_000, _ => {
    var drawing = Drawing.new()
    all = measure_all(edit drawing, 3)
    total = Relationship("total", sum(all[2], all[0], all[1]))
    _ = drawing.relate(total)
    drawing.drag(all[0], 2.0).size
  })
}

fn main() {
  time_tiny()
  time_frame()
  time_hub()
  time_chain()
  time_stackup("stack-up", false)
  time_stackup("shuffled stack-up", true)
  time_one_way()
  time_long_seek()
}
