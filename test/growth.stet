// Makes small edits at the far end of drawings of several shapes. They have to take about as long
// when 50,000 relationships lead there as when 200 do, since none of those is disturbed.
import eitherway { Drawing, Measurement, Relationship, Routine, Strength, Term }
import eitherway/common { equal, sum }

const small = 200
const large = 50_000

// An edit that goes over the whole drawing is some 250 times slower in the large one.
const max_slowdown = 20

const rounds = 15

type Shape = chain | one_way | hub | ladder | stack_up

// An annex's measurements are added before or after the rest, which makes them the last or the
// first to move.
data Case { shape: Shape, strength: Strength, is_annex_older: Bool }

// Two more relationships, which both read the drawing's far end and an offset.
data Annex { offset: Measurement, outputs: [Measurement; 2] }

type Edit = relate | pin | drag | release | refuse | unpin

// The routines that work out `parts[at]` from earlier parts.
fn Shape.link(self, parts: [Measurement], at: Int) -> List<Routine>? {
  match self {
    :chain => equal(parts[at], parts[at - 1])
    :one_way => [parts[at].from(parts[at - 1].plus(1.0))]
    :hub => equal(parts[at], parts[0])
    :ladder if at % 3 == 2 => sum(parts[at], parts[at - 1], parts[at - 2])
    :ladder => equal(parts[at], parts[max(at - 3, 0)])
    :stack_up => if at % 2 == 0 { sum(parts[at], parts[at - 1], parts[at - 2]) } else { none }
  }
}

fn measure_annexes(edit drawing: Drawing) -> List<Annex> {
  List.filled_by(rounds, _ => Annex {
    offset: drawing.measure("offset", 1.0),
    outputs: [drawing.measure("output", 0.0), drawing.measure("output", 0.0)],
  })
}

fn Edit.perform(self, edit drawing: Drawing, annex: Annex, end: Measurement, strength: Strength) {
  Annex { offset, outputs } = annex
  match self {
    :relate => for output in outputs {
      routine = output.from(end.plus(offset.sqrt()))
      _ = drawing.relate(Relationship("annex {output.index}", [routine], strength))
    }
    :pin => _ = drawing.pin(offset, 4.0, :weak)
    :drag => if drawing.drag(offset, 9.0).size != 2 { panic("just the outputs should move") }
    :release => _ = drawing.release()
    :refuse => {
      _ = drawing.pin(offset, -1.0, :weak) catch :impossible(_) { return }
      panic("the offset can't be negative")
    }
    :unpin => _ = drawing.unpin(offset)
  }
}

// Returns each edit's best time, which a busy machine hardly affects.
fn Case.time_edits(self, size: Size) -> List<Duration> {
  var drawing = Drawing.new(), annexes = List<Annex>(), links = List<Relationship>()
  if @is_annex_older { annexes = measure_annexes(edit drawing) }
  parts = List.filled_by(size + 1, at => drawing.measure("m{at}", 1.0))
  if not @is_annex_older { annexes = measure_annexes(edit drawing) }
  for at in 1..=size {
    routines = @shape.link(parts, at) else continue
    links.push(Relationship("r{at}", routines, @strength))
  }

  _ = drawing.relate_all(links)
  var best = List.filled(Edit.all.size, 1h)
  for annex in annexes {
    for at, action in Edit.all {
      start = Clock.monotonic()
      action.perform(edit drawing, annex, parts[size], @strength)
      best[at] = min(best[at], Clock.monotonic() - start)
    }
  }

  best
}

// Logs the edits that are too slow in the large drawing, and returns how many there are.
fn Case.count_slow_edits(self) -> Int {
  (quick, times) = (@time_edits(small), @time_edits(large))
  var count = 0
  for at, action in Edit.all {
    if times[at] <= max(quick[at], 1us) * max_slowdown { continue }
    Log.line("{self}: {action.name} goes from {quick[at]} to {times[at]}")
    count += 1
  }

  count
}

fn main() {
  var slow = 0
  for shape in Shape.all {
    for strength in [Strength.required, :medium] {
      for is_annex_older in [false, true] {
        slow += Case { shape, strength, is_annex_older }.count_slow_edits()
      }
    }
  }

  if slow > 0 { panic("{slow} small edits take longer in a larger drawing") }
}
