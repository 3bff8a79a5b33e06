// Looks for room for an offer when the cheapest way would close a cycle.
part of plan

// The full search, which peels as planner.stet does. It proposes turns and returns true, or else
// leaves witnesses.
fn Plan.peel(edit self, graph: Graph, first: u32, rank: Rank) -> Bool {
  match @survey(graph, first, rank) {
    :blocked => return false
    :possible => {
      _ = @gather(graph, first, rank, is_survey: false)
      if not @peel_region(graph, first, rank) { panic("weaker relationships can always give way") }
    }
    :solved => {}
  }

  @drop_needless_turns(graph)
  true
}

type Survey = blocked | possible | solved

// Peels a smaller problem that has a solution just when the whole does. It leaves out the weaker
// relationships, and counts measurements that are tied together as one. If neither made any
// difference, its turns solve the whole.
fn Plan.survey(edit self, graph: Graph, first: u32, rank: Rank) -> Survey {
  if rank > replace(edit @merged_rank, rank) { @unmerge() }
  witnessed = @merged.size
  var start: u32? = first, is_whole = false
  if @output(first) is some(held) {
    @merge(graph, held, rank)
    start = @writer(@anchor(held))
  }

  if start is some(relationship) {
    is_whole = @gather(graph, relationship, rank, is_survey: true) and @merged.is_empty()
    if not @peel_region(graph, relationship, rank) {
      for tied in @merged[witnessed..] {
        @relationships[@writer(tied) else panic("a tie writes it")].is_witness = true
      }

      return :blocked
    }
  }

  @unmerge()
  if is_whole { :solved } else { :possible }
}

// A *tie* is a relationship of two members that runs either way. This follows those of at least
// this rank upstream, and anchors all that it passes to where they end. The anchors are kept while
// offers are being blocked, so that a long chain is followed once and not for each of them.
fn Plan.merge(edit self, graph: Graph, measurement: u32, rank: Rank) {
  var end = measurement
  loop {
    end = if @anchor(end) != end { @anchor(end) } else { @tied_to(graph, end, rank) else break }
  }

  var at = measurement
  while at != end {
    @budget -= 1
    var next = replace(edit @measurements[at].anchor, end)
    if next == at {
      @merged.push(at)
      next = @tied_to(graph, at, rank) else panic("the first loop came this way")
    }

    at = next
  }
}

inline fn Plan.tied_to(self, graph: Graph, measurement: u32, rank: Rank) -> u32? {
  writer = try @writer(measurement)
  [a, b] = graph.members(writer) else return none
  if graph.solvable(writer).size < 2 or @relationship_ranks[writer] < rank { return none }
  if a == measurement { b } else { a }
}

fn Plan.anchor(self, measurement: u32) -> u32 { @measurements[measurement].anchor }

fn Plan.unmerge(edit self) {
  for measurement in @merged { @measurements[measurement].anchor = measurement }
  @merged.clear()
}

// Marks the region upstream of `first` that an offer of this rank could affect. Returns false if
// it's for a survey, and so stopped at a weaker relationship.
fn Plan.gather(edit self, graph: Graph, first: u32, rank: Rank, is_survey: Bool) -> Bool {
  @region.clear()
  @region.push(first)
  @relationships[first].is_marked = true
  @pending.clear()
  var next = 0, is_whole = true
  while next < @region.size {
    relationship = @region[next]
    next += 1
    for member in graph.members(relationship) {
      if is_survey and @measurements[member].floor < rank { @merge(graph, member, rank) }
      anchor = @anchor(member)
      edit state = @measurements[anchor]
      state.mentions += 1
      state.mentioned_by ^= relationship
      if state.mentions > 1 or state.floor >= rank { continue }
      @pending.push(anchor)
      writer = state.writer else continue
      if is_survey and @relationship_ranks[writer] < rank {
        is_whole = false
      } else if not replace(edit @relationships[writer].is_marked, true) {
        @region.push(writer)
      }
    }
  }

  @budget -= @region.size
  is_whole
}

// Peels until `first` comes off. Whenever that's stuck, the weakest relationship left gives way.
fn Plan.peel_region(edit self, graph: Graph, first: u32, rank: Rank) -> Bool {
  held = @relationships[first].output
  @turns.clear()
  var next = 0, weaker: Heap<u32>? = none
  while @relationships[first].is_marked {
    if next < @pending.size {
      output = @pending[next]
      next += 1
      if @measurements[output].mentions != 1 or held == output { continue }
      relationship = @measurements[output].mentioned_by
      if graph.solvable(relationship).any(member => @anchor(member) == output) {
        @set_aside(graph, Turn { relationship, output }, rank)
      }
    } else {
      relationship = @pop_weakest(edit weaker, rank) else break
      if @relationships[relationship].is_marked {
        @set_aside(graph, Turn { relationship, output: none }, rank)
      }
    }
  }

  is_stuck = @relationships[first].is_marked
  for relationship in @region {
    if not replace(edit @relationships[relationship].is_marked, false) { continue }
    if is_stuck { @relationships[relationship].is_witness = true }
    for member in graph.members(relationship) {
      edit state = @measurements[@anchor(member)]
      state.mentions = 0
      state.mentioned_by = 0
    }
  }

  not is_stuck
}

// Returns the region's relationships below the rank, one at a time. The first call fills the heap.
fn Plan.pop_weakest(self, edit weaker: Heap<u32>?, rank: Rank) -> u32? {
  if weaker is none {
    found = @region.filter(at => @relationships[at].is_marked and @relationship_ranks[at] < rank)
    weaker = Heap.of(found, (a, b) => @is_weaker(a, b))
  }

  if edit weaker is some(heap) { heap.pop((a, b) => @is_weaker(a, b)) } else { none }
}

fn Plan.is_weaker(self, a: u32, b: u32) -> Bool { @relationship_ranks[a] < @relationship_ranks[b] }

fn Plan.set_aside(edit self, graph: Graph, turn: Turn, rank: Rank) {
  @turns.push(turn)
  @relationships[turn.relationship].is_marked = false
  for member in graph.members(turn.relationship) {
    anchor = @anchor(member)
    edit state = @measurements[anchor]
    state.mentions -= 1
    state.mentioned_by ^= turn.relationship
    if state.mentions == 1 and state.floor < rank { @pending.push(anchor) }
  }
}

// The last turn is the one that was wanted. An earlier one is only needed if it makes way for a
// later one's output.
fn Plan.drop_needless_turns(edit self, graph: Graph) {
  @turns.reverse()
  @pending.clear()
  var kept = 0
  for at in 0..@turns.size {
    turn = @turns[at]
    if at == 0 or graph.members(turn.relationship).any(member => @measurements[member].is_marked) {
      if turn.output is some(output) { @mark(output) }
      @turns[kept] = turn
      kept += 1
    }
  }

  @turns.truncate(kept)
  @clear_marks()
}
