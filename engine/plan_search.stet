// Makes room for an offer, by turning relationships around so that weaker offers give way.
part of plan

// Takes the offer, unless stronger ones block it. Those that give way to it get another try.
fn Plan.consider(edit self, graph: Graph, offer: Offer) {
  match offer {
    :hold(measurement) => {
      @measurements[measurement].is_queued = false
      writer = @measurements[measurement].writer else return
      price = @measurements[measurement].price
      @redirect(graph, writer, force(@rank(measurement)), price)
    }
    :relationship(relationship) => {
      @relationships[relationship].is_queued = false
      if @relationships[relationship].output is not none { return }
      var price = top_rank
      for member in graph.solvable(relationship) { price = min(price, @measurements[member].price) }
      @redirect(graph, relationship, @relationship_ranks[relationship], price)
    }
  }
}

// Finds a relationship an output other than any that it has, for the sake of an offer of this rank.
fn Plan.redirect(edit self, graph: Graph, first: u32, rank: Rank, price: Rank) {
  if price >= rank { return }

  // If the last offer was blocked by a cycle through ties, this one probably is too.
  if not @merged.is_empty() and @survey(graph, first, rank) is :blocked { return }
  @trace_to_weakest(graph, first, price)
  if not @would_close_a_cycle(graph, price) or @peel(graph, first, rank) { @make_turns(graph) }
}

// Proposes to turn around the path to the offer that sets the price. The other measurements that
// the path reads are marked, if that offer might be upstream of them.
fn Plan.trace_to_weakest(edit self, graph: Graph, first: u32, price: Rank) {
  @turns.clear()
  @pending.clear()
  var relationship = first
  while @relationship_ranks[relationship] != price {
    @budget -= 1
    current = @relationships[relationship].output
    var chosen: u32? = none
    solvable = graph.solvable(relationship).size
    for at, member in graph.members(relationship) {
      if @measurements[member].floor > price or current == member { continue }
      if chosen is none and at < solvable and @measurements[member].price == price {
        chosen = member
      } else {
        @mark(member)
      }
    }

    output = chosen else panic("a price comes from somewhere upstream")
    @turns.push(Turn { relationship, output })
    relationship = @measurements[output].writer else return
  }

  @turns.push(Turn { relationship, output: none })
}

// Turning a path around makes a cycle exactly if there's a second path from where it starts.
fn Plan.would_close_a_cycle(edit self, graph: Graph, price: Rank) -> Bool {
  // No path starts from a measurement that no other relationship mentions.
  if @turns is [Turn { relationship, output: some(output) }]
      and graph.all_users(output, user => user == relationship) {
    @clear_marks()
    return false
  }

  var next = 0
  while next < @pending.size {
    state = @measurements[@pending[next]]
    if state.price == price or state.floor == price { break }
    if state.writer is some(writer) {
      for member in graph.members(writer) {
        if @measurements[member].floor <= price { @mark(member) }
      }
    }

    next += 1
  }

  @budget -= next
  @clear_marks()
  next < @pending.size
}

fn Plan.make_turns(edit self, graph: Graph) {
  // From here on, each turn has the output that its relationship gave up.
  for edit turn in @turns {
    swap(edit turn.output, edit @relationships[turn.relationship].output)
    if turn.output is some(freed) { @measurements[freed].writer = none }
  }

  for turn in @turns {
    if @relationships[turn.relationship].output is some(output) {
      @measurements[output].writer = turn.relationship
    }
  }

  for at in 0..@turns.size {
    Turn { relationship, output } = @turns[at]
    @mark_turned(relationship)
    if @relationships[relationship].is_witness { @dismiss_witnesses(graph, relationship) }
    if @output(relationship) is none {
      @queue_relationship(relationship)
    } else {
      @mark_stale(relationship)
    }

    if output is some(freed) and @writer(freed) is none { @hold(graph, freed) }
  }
}
