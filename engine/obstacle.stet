// Says why some relationships can't be planned, and which ones to look at.
import ./graph { Graph }

pub type Obstacle =
  // Each has a measurement to solve for, but it's read by the next, and the last one's by the
  // first.
  | cycle(List<u32>)
  // Between them, they have fewer free measurements than there are relationships.
  | conflict(List<u32>)

// `stuck` is what peeling left. This matches each of them with a measurement of its own. If that's
// possible, it's only the order that's in the way.
internal fn diagnose(graph: Graph, stuck: [u32], is_known: [Bool]) -> Obstacle {
  require not stuck.is_empty()

  var matching = Matching {}
  for relationship in stuck {
    if matching.add(graph, relationship, is_known) is some(rivals) { return :conflict(rivals) }
  }

  // Another stuck relationship mentions each output, or it would have been peeled. So following
  // them has to come back around.
  users = graph.users()
  var path = List<u32>(), positions = Map<u32, Int>(), at = stuck[0]
  loop {
    if positions.get(at) is some(start) { return :cycle(from_oldest(path[start..])) }
    positions[at] = path.size
    path.push(at)
    output = matching.outputs.get(at) else panic("every stuck relationship was matched")
    at = users.of(output).first_where(user => user != at and matching.outputs.has(user))
      else panic("a stuck relationship has no output to itself")
  }
}

// Turns a cycle so that it reads the same wherever the search came upon it.
fn from_oldest(cycle: [u32]) -> List<u32> {
  oldest = cycle.find_min_by(relationship => relationship) else panic("a cycle isn't empty")
  cycle[oldest..] + cycle[..oldest]
}

type Matching {
  outputs: Map<u32, u32> = Map(),  // By relationship.
  writers: Map<u32, u32> = Map(),  // By measurement.
}

// Finds the relationship a measurement, moving others to make room. If there's none to be had, it
// returns the relationships that compete for too few.
fn Matching.add(edit self, graph: Graph, first: u32, is_known: [Bool]) -> List<u32>? {
  var rivals: List<u32> = [first], wanted_by = Map<u32, u32>(), next = 0
  while next < rivals.size {
    rival = rivals[next]
    for output in graph.solvable(rival) {
      if is_known[output] or wanted_by.has(output) { continue }
      wanted_by[output] = rival
      writer = @writers.get(output) else {
        @hand_over(output, wanted_by)
        return none
      }

      rivals.push(writer)
    }

    next += 1
  }

  rivals.sorted()
}

// Gives a free measurement to the relationship that wants it, whose old one is then free in turn.
fn Matching.hand_over(edit self, free: u32, wanted_by: Map<u32, u32>) {
  var output = free
  loop {
    relationship = wanted_by.get(output) else panic("the search came through this measurement")
    released = @outputs.swap_remove(relationship)
    @outputs[relationship] = output
    @writers[output] = relationship
    output = released else return
  }
}
