// Plans and drags chains of 100,000 relationships, and checks every value. A planner that recursed
// would run out of stack here, and one that searched the chain for each link would take minutes.
import eitherway { Adjustment, Drawing, Goal, Measurement, Relationship, Term }
import random
import ../demo/frame

const size = 100_000

// Each link is 1 more than the next.
fn chain(edit drawing: Drawing, is_two_way: Bool) -> List<Measurement> {
  links = List.filled_by(size + 1, at => drawing.measure("m{at}", 0.0))
  _ = drawing.relate_all(List.filled_by(size, at => {
    routines = [links[at].from(links[at + 1].plus(1.0)), links[at + 1].from(links[at].minus(1.0))]
    Relationship("r{at}", if is_two_way { routines } else { routines[..1] })
  }))

  links
}

fn check_drags(edit drawing: Drawing, links: [Measurement], dragged: Size) {
  for value in [0.5, 1.5] {
    if drawing.drag(links[dragged], value).size != size { panic("every other link should move") }
    for at, link in links {
      if drawing.value(link) != value + F64(dragged - at) { panic("link {at} is wrong") }
    }
  }
}

// Each trial runs the whole chain, which the first seek has to turn around.
fn check_seeks(edit drawing: Drawing, links: [Measurement]) {
  range = Adjustment(links[0], 0.0, 1e6)
  if drawing.seek([Goal(links[size], 7.25)], [range]).size != size + 1 { panic("all should move") }
  _ = drawing.seek([Goal(links[size], 1e6)], [range]) catch :no_answer(_) {}
  for at, link in links {
    if (drawing.value(link) - 7.25 - F64(size - at)).abs() > 0.000001 {
      panic("link {at} is wrong")
    }
  }

  _ = drawing.unpin(links[0])
}

// With this many different constants and instructions, some have the same hash in the linker.
fn check_shared_hashes() {
  var drawing = Drawing.new(), rng = random.new(0)
  hub = drawing.measure("hub", 0.0)
  spokes = List.filled_by(size, at => drawing.measure("m{at}", 0.0))
  scales = spokes.map(_ => rng.float())
  offsets = spokes.map(_ => rng.float())
  _ = drawing.relate_all(List.filled_by(size, at => {
    formula = hub.times(scales[at]).plus(offsets[at]).minus(offsets[at * at % size])
    Relationship("r{at}", [spokes[at].from(formula)])
  }))

  _ = drawing.drag(hub, 3.0)
  for at, spoke in spokes {
    expected = 3.0 * scales[at] + offsets[at] - offsets[at * at % size]
    if drawing.value(spoke) != expected { panic("spoke {at} is wrong") }
  }
}

// This takes about 0.1 s, or a minute if each new link goes over those before it.
fn check_one_link_at_a_time() {
  var drawing = Drawing.new(), last = drawing.measure("start", 0.0)
  deadline = Clock.monotonic() + 10s
  for at in 0..size {
    next = drawing.measure("m{at}", 0.0)
    routines = [next.from(last.plus(1.0)), last.from(next.minus(1.0))]
    _ = drawing.relate(Relationship("r{at}", routines))
    if Clock.monotonic() > deadline { panic("only {at} links were added in 10 s") }
    last = next
  }

  if drawing.value(last) != F64(size) { panic("the last link is wrong") }
}

// The whole chain follows a frame's front center, with every other link negative, and the drag of
// that can't spring back. The refused moves would take about a minute if each one planned.
fn check_a_stuck_drag() {
  var drawing = Drawing.new()
  bike = frame.draw(edit drawing)
  signs = List.filled_by(size, at => if at % 2 == 0 { 1.0 } else { -1.0 })
  links = signs.map(sign => drawing.measure("link", sign))
  _ = drawing.relate_all(List.filled_by(size, at => {
    last = if at == 0 { bike.front } else { links[at - 1] }
    Relationship("r{at}", [links[at].from(last).keeping_sign()])
  }))

  _ = drawing.pin(bike.wheelbase, 987.0, :strong)
  _ = drawing.pin(bike.chainstay, 410.0, :weak)
  _ = drawing.pin(bike.reach, 385.0, :medium)
  for value in [600.0, 602.0, 605.0] { _ = drawing.drag(bike.front, value) }

  deadline = Clock.monotonic() + 20s
  for move in 0..3000 {
    if Clock.monotonic() > deadline { panic("only {move} moves were refused in 20 s") }
    _ = drawing.drag(bike.wheelbase, 2000.0 + F64(move)) catch :impossible(_) { continue }
    panic("no drop fits that wheelbase")
  }

  var edited = copy drawing
  if edited.pin(bike.seat_angle, 74.0, :medium).size != 3 { panic("just the seat tube moves") }
  if not drawing.release().is_empty() { panic("the release should move nothing") }
  if drawing.source(bike.front) != :pin { panic("the release should leave a pin") }
  for at, link in links {
    if drawing.value(link) != 605.0 * signs[at] { panic("link {at} is wrong") }
  }
}

fn main() {
  check_a_stuck_drag()
  check_shared_hashes()
  check_one_link_at_a_time()

  var two_way = Drawing.new(), one_way = Drawing.new()
  links = chain(edit two_way, true)
  for dragged in [0, size / 2, size] { check_drags(edit two_way, links, dragged) }
  check_seeks(edit two_way, links)
  check_drags(edit one_way, chain(edit one_way, false), size)

  // Joining the ends makes one long cycle.
  gap = two_way.measure("gap", 0.0)
  _ = two_way.relate(Relationship("ends", [
    gap.from(links[0].minus(links[size])),
    links[0].from(links[size].plus(gap)),
  ]))

  _ = two_way.drag(gap, 1.0) catch :cycle(names) {
    if names.size != size + 1 { panic("the cycle should have every relationship") }
    return
  }

  panic("the drag should be refused")
}
