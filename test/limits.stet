// Runs limits at full size, on two chains of 100,000 relationships. Those on one chain mustn't slow
// a call that only moves the other.
import eitherway { Adjustment, Drawing, Goal, Measurement, Relationship, Term }

const size = 100_000

// A short move that went over the other chain's limits would be thousands of times slower.
const max_slowdown = 20

// Each link is 1 more than the last.
fn chain(edit drawing: Drawing, name: Str, count: Size) -> List<Measurement> {
  links = List.filled_by(count + 1, at => drawing.measure("{name} {at}", 0.0))
  _ = drawing.relate_all(List.filled_by(count, at => {
    Relationship("{name} {at}", [links[at + 1].from(links[at].plus(1.0))])
  }))

  links
}

// Returns the best times of a pin, a drag's moves and a seek, which a busy machine hardly affects.
fn time_calls(edit drawing: Drawing, links: [Measurement], moves: Int) -> List<Duration> {
  var best = List.filled(3, 1h)
  for round in 0..8 {
    start = Clock.monotonic()
    _ = drawing.pin(links[0], F64(round) + 0.5, :weak)
    best[0] = min(best[0], Clock.monotonic() - start)
    for move in 0..2 { _ = drawing.drag(links[0], F64(move)) }
    dragging = Clock.monotonic()
    for move in 0..moves { _ = drawing.drag(links[0], F64(move % 7)) }
    seeking = Clock.monotonic()
    best[1] = min(best[1], seeking - dragging)
    _ = drawing.seek([Goal(links[1], 9.0)], [Adjustment(links[0], 0.0, 20.0)])
    best[2] = min(best[2], Clock.monotonic() - seeking)
    _ = drawing.unpin(links[0])
  }

  best
}

fn check_untouched_limits(count: Size, moves: Int) {
  var drawing = Drawing.new()
  moved = chain(edit drawing, "moved", count)
  still = chain(edit drawing, "still", size)
  before = time_calls(edit drawing, moved, moves)
  for link in still { drawing.set_limits(link, 0.0, 1e6) }
  after = time_calls(edit drawing, moved, moves)
  for at, name in ["a pin", "{moves} moves", "a seek"].list() {
    Log.line("{name} of {count}: {before[at]}, and {after[at]} with limits elsewhere")
    if after[at] > max(before[at], 1us) * max_slowdown { panic("limits elsewhere slow {name}") }
  }
}

// This takes about a second, or a minute if each new limit or refused move goes back to the plan.
fn check_a_limit_on_every_link() {
  var drawing = Drawing.new()
  links = chain(edit drawing, "link", size)
  _ = drawing.drag(links[0], 0.0)
  deadline = Clock.monotonic() + 20s

  // The later a link is, the sooner it runs into its limit.
  for at, link in links {
    drawing.set_limits(link, highest: F64(at + 2 * size - at / 2 * 2))
  }

  if drawing.drag(links[0], F64(size)).size != size { panic("the last link's limit is allowed") }
  for move in 1..=1000 {
    // Halfway through, this becomes a new drag, which is refused from its first move.
    if move == 500 { _ = drawing.release() }
    _ = drawing.drag(links[0], F64(size + 2 * move)) catch :outside_limits(breach) {
      if breach.measurement != links[size - 2 * move + 2] { panic("{breach.name} isn't the first") }
      continue
    }

    panic("move {move} should be refused")
  }

  if Clock.monotonic() > deadline { panic("the limits and moves took over 20 s") }
  for at, link in links {
    if drawing.value(link) != F64(size + at) { panic("link {at} is wrong") }
  }
}

fn main() {
  check_untouched_limits(3, moves: 10_000)
  check_untouched_limits(size, moves: 10)
  check_a_limit_on_every_link()
}
