// Makes room for an offer, by turning relationships around so that weaker offers give way.
part of plan

// A relationship's new output, or none if it's to give way.
type Turn { relationship: u32, output: u32? }

// Takes the offer, unless stronger ones block it. Those that give way to it get another try.
fn Plan.consider(edit self, graph: Graph, offer: Offer) {
  match offer {
    :hold(measurement) => {
      @measurements[measurement].is_queued = false
      writer = @measurements[measurement].writer else return
      price = @measurements[measurement].price
      @redirect(graph, writer, force(@rank(measurement)), price)
    }
    :relationship(relationship) => {
      @relationships[relationship].is_queued = false
      if @relationships[relationship].output is not none { return }
      var price = top_rank
      for member in graph.solvable(relationship) { price = min(price, @measurements[member].price) }
      @redirect(graph, relationship, @relationships[relationship].rank, price)
    }
  }
}

// Finds a relationship an output other than any that it has, for the sake of an offer of this rank.
fn Plan.redirect(edit self, graph: Graph, first: u32, rank: Rank, price: Rank) {
  if price >= rank { return }
  @trace_to_weakest(graph, first, price)
  if not @would_close_a_cycle(graph, price) or @peel(graph, first, rank) { @make_turns(graph) }
}

// Proposes to turn around the path to the offer that sets the price. The other measurements that
// the path reads are marked, if that offer might be upstream of them.
fn Plan.trace_to_weakest(edit self, graph: Graph, first: u32, price: Rank) {
  @turns.clear()
  @pending.clear()
  var relationship = first
  while @relationships[relationship].rank != price {
    @budget -= 1
    current = @relationships[relationship].output
    var chosen: u32? = none
    solvable = graph.solvable(relationship).size
    for at, member in graph.members(relationship) {
      if @measurements[member].floor > price or current == member { continue }
      if chosen is none and at < solvable and @measurements[member].price == price {
        chosen = member
      } else {
        @mark(member)
      }
    }

    output = chosen else panic("a price comes from somewhere upstream")
    @turns.push(Turn { relationship, output })
    relationship = @measurements[output].writer else return
  }

  @turns.push(Turn { relationship, output: none })
}

// Turning a path around makes a cycle exactly if there's a second path from where it starts.
fn Plan.would_close_a_cycle(edit self, graph: Graph, price: Rank) -> Bool {
  var next = 0
  while next < @pending.size {
    state = @measurements[@pending[next]]
    if state.price == price or state.floor == price { break }
    if state.writer is some(writer) {
      for member in graph.members(writer) {
        if @measurements[member].floor <= price { @mark(member) }
      }
    }

    next += 1
  }

  @budget -= next
  @clear_marks()
  next < @pending.size
}

// The full search, which peels as planner.stet does. It proposes turns and returns true, or else
// leaves witnesses. A first try leaves out the weaker relationships, to see if there's any hope.
fn Plan.peel(edit self, graph: Graph, first: u32, rank: Rank) -> Bool {
  is_whole = @gather(graph, first, rank, weakest: rank)
  if not @peel_region(graph, first, rank) { return false }
  if not is_whole {
    _ = @gather(graph, first, rank, weakest: withdrawn_rank)
    if not @peel_region(graph, first, rank) { panic("weaker relationships can always give way") }
  }

  @drop_needless_turns(graph)
  true
}

// Marks the region upstream of `first` that an offer of this rank could affect. Returns false if
// it stopped at any relationship for being below `weakest`.
fn Plan.gather(edit self, graph: Graph, first: u32, rank: Rank, weakest: Rank) -> Bool {
  @region.clear()
  @region.push(first)
  @relationships[first].is_marked = true
  @pending.clear()
  var next = 0, is_whole = true
  while next < @region.size {
    relationship = @region[next]
    next += 1
    for member in graph.members(relationship) {
      edit state = @measurements[member]
      state.mentions += 1
      state.mentioned_by ^= relationship
      if state.mentions > 1 or state.floor >= rank { continue }
      @pending.push(member)
      writer = state.writer else continue
      if @relationships[writer].rank < weakest {
        is_whole = false
      } else if not replace(edit @relationships[writer].is_marked, true) {
        @region.push(writer)
      }
    }
  }

  @budget -= @region.size
  is_whole
}

// Peels until `first` comes off. Whenever that's stuck, the weakest relationship left gives way.
fn Plan.peel_region(edit self, graph: Graph, first: u32, rank: Rank) -> Bool {
  held = @relationships[first].output
  @turns.clear()
  var next = 0, weaker: Heap<u32>? = none
  while @relationships[first].is_marked {
    if next < @pending.size {
      output = @pending[next]
      next += 1
      if @measurements[output].mentions != 1 or held == output { continue }
      relationship = @measurements[output].mentioned_by
      if graph.solvable(relationship).has(output) {
        @set_aside(graph, Turn { relationship, output }, rank)
      }
    } else {
      relationship = @pop_weakest(edit weaker, rank) else break
      if @relationships[relationship].is_marked {
        @set_aside(graph, Turn { relationship, output: none }, rank)
      }
    }
  }

  is_stuck = @relationships[first].is_marked
  for relationship in @region {
    if not replace(edit @relationships[relationship].is_marked, false) { continue }
    if is_stuck { @relationships[relationship].is_witness = true }
    for member in graph.members(relationship) {
      @measurements[member].mentions = 0
      @measurements[member].mentioned_by = 0
    }
  }

  not is_stuck
}

// Returns the region's relationships below the rank, one at a time. The first call fills the heap.
fn Plan.pop_weakest(self, edit weaker: Heap<u32>?, rank: Rank) -> u32? {
  if weaker is none {
    found = @region.filter(at => @relationships[at].is_marked and @relationships[at].rank < rank)
    weaker = Heap.of(found, (a, b) => @is_weaker(a, b))
  }

  if edit weaker is some(heap) { heap.pop((a, b) => @is_weaker(a, b)) } else { none }
}

fn Plan.is_weaker(self, a: u32, b: u32) -> Bool { @relationships[a].rank < @relationships[b].rank }

fn Plan.set_aside(edit self, graph: Graph, turn: Turn, rank: Rank) {
  @turns.push(turn)
  @relationships[turn.relationship].is_marked = false
  for member in graph.members(turn.relationship) {
    edit state = @measurements[member]
    state.mentions -= 1
    state.mentioned_by ^= turn.relationship
    if state.mentions == 1 and state.floor < rank { @pending.push(member) }
  }
}

// The last turn is the one that was wanted. An earlier one is only needed if it makes way for a
// later one's output.
fn Plan.drop_needless_turns(edit self, graph: Graph) {
  @turns.reverse()
  @pending.clear()
  var kept = 0
  for at in 0..@turns.size {
    turn = @turns[at]
    if at == 0 or graph.members(turn.relationship).any(member => @measurements[member].is_marked) {
      if turn.output is some(output) { @mark(output) }
      @turns[kept] = turn
      kept += 1
    }
  }

  @turns.truncate(kept)
  @clear_marks()
}

fn Plan.make_turns(edit self, graph: Graph) {
  // From here on, each turn has the output that its relationship gave up.
  for edit turn in @turns {
    swap(edit turn.output, edit @relationships[turn.relationship].output)
    if turn.output is some(freed) { @measurements[freed].writer = none }
  }

  for turn in @turns {
    if @relationships[turn.relationship].output is some(output) {
      @measurements[output].writer = turn.relationship
    }
  }

  for at in 0..@turns.size {
    Turn { relationship, output } = @turns[at]
    @mark_turned(relationship)
    if @relationships[relationship].is_witness { @dismiss_witnesses(graph, relationship) }
    if @output(relationship) is none {
      @queue_relationship(relationship)
    } else {
      @mark_stale(relationship)
    }

    if output is some(freed) and @writer(freed) is none { @set_rank(graph, freed, @rank(freed)) }
  }
}
