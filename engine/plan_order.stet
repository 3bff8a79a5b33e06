// Finds the steps that an edit disturbs, and puts them in order.
//
// That's the order in which planner.stet would come upon them, so it doesn't depend on how the plan
// was reached. Each step follows from the offer that sets its floor, which is its *root*. So this
// spreads out from each root as the planner does, but only along the ways to a disturbed step.
part of plan

// Completes a revision that says what's updated. The caller has to make it to the settled plan.
internal fn Plan.settle(edit self, graph: Graph, settled: Settled, edit revision: Revision) {
  for measurement in @unsettled { @measurements[measurement].is_unsettled = false }
  revision.turns.clear()
  for relationship in @turned {
    edit state = @relationships[relationship]
    state.is_turned = false
    if state.output != settled.outputs[relationship] {
      revision.turns.push(Turn { relationship, output: state.output })
    }
  }

  @unsettled.clear()
  @turned.clear()
  @list_postponed(graph, edit revision)
}

type Visit = enter(u32) | leave(u32)

// Orders what's downstream of the turns and isn't updated, by a depth-first search.
fn Plan.list_postponed(edit self, graph: Graph, edit revision: Revision) {
  revision.postponed.clear()
  if revision.turns.is_empty() { return }
  @pending.clear()
  for measurement in revision.updated { @mark(measurement) }
  for turn in revision.turns {
    @visit(turn.output)
    while @visits.pop() is some(visit) {
      match visit {
        :enter(measurement) => if @mark(measurement) {
          @visits.push(:leave(measurement))
          graph.each_user(measurement, user => @visit(@output(user)))
        }
        :leave(measurement) => revision.postponed.push(measurement)
      }
    }
  }

  revision.postponed.reverse()
  @clear_marks()
}

inline fn Plan.visit(edit self, output: u32?) {
  if output is some(at) and not @measurements[at].is_marked { @visits.push(:enter(at)) }
}

// Lists the relationships that aren't met yet, and all that follow from them or from what's moved.
internal fn Plan.list_disturbed(
  edit self,
  graph: Graph,
  settled: Settled,
  moved: [u32],
  dragged: u32?,
  edit steps: List<Step>,
) {
  steps.clear()
  @mark_disturbed(graph, settled, moved, dragged)
  @find_roots(graph, dragged)
  @region.clear()  // From here on, it's a stack of the measurements that have just become known.
  while @queue.pop(is_stronger) is some(root) {
    if root.rank < top_rank { @spread(graph, edit steps) }
    match root.offer {
      :hold(measurement) => {
        @measurements[measurement].is_queued = false
        @region.push(measurement)
      }
      :relationship(relationship) => {
        output = @output(relationship) else panic("a root holds")
        @relationships[relationship].is_marked = false
        @region.push(output)
        if @measurements[output].is_marked { steps.push(Step { relationship, output }) }
      }
    }
  }

  @spread(graph, edit steps)
  if steps.size != @pending.size - moved.size - Int(dragged is not none) {
    panic("a plan has no cycle, so every step is reached")
  }

  @clear_marks()
}

// Marks the measurements that get new values, and makes a region of their writers.
fn Plan.mark_disturbed(edit self, graph: Graph, settled: Settled, moved: [u32], dragged: u32?) {
  @pending.clear()
  @region.clear()
  if dragged is some(measurement) { @mark(measurement) }
  for measurement in moved { @mark(measurement) }
  for at in 0..@turned.size {
    if not settled.is_met(@turned[at]) { @disturb(@turned[at]) }
  }

  var next = 0
  while next < @pending.size {
    graph.each_user(@pending[next], user => @disturb(user))
    next += 1
  }
}

inline fn Plan.disturb(edit self, relationship: u32) {
  if @output(relationship) is some(output) and @mark(output) {
    @relationships[relationship].is_marked = true
    @region.push(relationship)
  }
}

// Extends the region up to its roots, and queues them. Each output's `mentions` is left as the
// number of inputs that it has to wait for.
fn Plan.find_roots(edit self, graph: Graph, dragged: u32?) {
  var next = 0
  while next < @region.size {
    relationship = @region[next]
    next += 1
    output = @output(relationship) else panic("the region only has writers")
    floor = @measurements[output].floor
    var inputs: u32 = 0
    for member in graph.members(relationship) {
      if @measurements[member].floor != floor or member == output { continue }
      inputs += 1
      if @writer(member) is some(writer) {
        if not replace(edit @relationships[writer].is_marked, true) { @region.push(writer) }
      } else if not replace(edit @measurements[member].is_queued, true) {
        @queue.push(Queued { rank: @turn_of(member, dragged), offer: :hold(member) }, is_stronger)
      }
    }

    @measurements[output].mentions = inputs
    if inputs == 0 {
      // Required relationships that read nothing come before all else, the oldest first.
      rank = if floor < required_rank { floor } else { Int.max_value() - Int(relationship) }
      @queue.push(Queued { rank, offer: :relationship(relationship) }, is_stronger)
    }
  }
}

// Roots go by rank, except that a required drag is first, and then the oldest required pin.
fn Plan.turn_of(self, measurement: u32, dragged: u32?) -> Rank {
  rank = @rank(measurement)
  if rank < required_rank { return rank }
  if dragged == measurement { top_rank - 1 } else { top_rank - 1 - stamp_of(rank) }
}

// Works out what follows from the measurements on the stack, and lists the disturbed steps.
fn Plan.spread(edit self, graph: Graph, edit steps: List<Step>) {
  while @region.pop() is some(known) {
    start = @region.size
    graph.each_user(known, user => {
      if @relationships[user].is_marked and @output(user) is some(output) {
        if @measurements[output].floor != @measurements[known].floor { return }
        @measurements[output].mentions -= 1
        if @measurements[output].mentions == 0 { @region.push(output) }
      }
    })

    @region[start..].reverse()
    for output in @region[start..] {
      relationship = @measurements[output].writer else panic("an output has a writer")
      @relationships[relationship].is_marked = false
      if @measurements[output].is_marked { steps.push(Step { relationship, output }) }
    }
  }
}
