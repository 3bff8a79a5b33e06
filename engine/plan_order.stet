// Finds the steps that an edit disturbs, and puts them in order.
//
// Of the steps that could run next, the oldest relationship's does. So the order doesn't depend on
// how the plan was reached, and finding it takes no time for what the edit leaves alone.
part of plan

// Completes a revision that says what's updated. The caller has to make it to the settled plan.
internal fn Plan.settle(edit self, graph: Graph, settled: Settled, edit revision: Revision) {
  for measurement in @unsettled { @measurements[measurement].is_unsettled = false }
  revision.turns.clear()
  for relationship in @turned {
    edit state = @relationships[relationship]
    state.is_turned = false
    if state.output != settled.outputs[relationship] {
      revision.turns.push(Turn { relationship, output: state.output })
    }
  }

  @unsettled.clear()
  @turned.clear()
  @list_postponed(graph, edit revision)
}

type Visit = enter(u32) | leave(u32)

// Orders what's downstream of the turns and isn't updated, by a depth-first search.
fn Plan.list_postponed(edit self, graph: Graph, edit revision: Revision) {
  revision.postponed.clear()
  if revision.turns.is_empty() { return }
  @pending.clear()
  for measurement in revision.updated { @mark(measurement) }
  for turn in revision.turns {
    @visit(turn.output)
    while @visits.pop() is some(visit) {
      match visit {
        :enter(measurement) => if @mark(measurement) {
          @visits.push(:leave(measurement))
          graph.each_user(measurement, user => @visit(@output(user)))
        }
        :leave(measurement) => revision.postponed.push(measurement)
      }
    }
  }

  revision.postponed.reverse()
  @clear_marks()
}

inline fn Plan.visit(edit self, output: u32?) {
  if output is some(at) and not @measurements[at].is_marked { @visits.push(:enter(at)) }
}

// Lists the relationships that aren't met yet, and all that follow from them or from what's moved.
internal fn Plan.list_disturbed(
  edit self,
  graph: Graph,
  settled: Settled,
  moved: [u32],
  dragged: u32?,
  edit steps: List<Step>,
) {
  steps.clear()
  @mark_disturbed(graph, settled, moved, dragged)
  for relationship in @region {
    output = @output(relationship) else panic("the region only has writers")
    awaited = graph.members(relationship).count(member => member != output and @is_due(member))
    @measurements[output].awaited = u32(awaited)
    if awaited == 0 { @ready.push(Step { relationship, output }, is_older) }
  }

  while @ready.pop(is_older) is some(step) {
    steps.push(step)
    graph.each_user(step.output, user => {
      if user != step.relationship and @output(user) is some(output) {
        @measurements[output].awaited -= 1
        if @measurements[output].awaited == 0 {
          @ready.push(Step { relationship: user, output }, is_older)
        }
      }
    })
  }

  if steps.size != @region.size { panic("a plan has no cycle, so every step is reached") }
  @clear_marks()
}

fn is_older(a: Step, b: Step) -> Bool { a.relationship < b.relationship }

// Whether a disturbed step writes it.
fn Plan.is_due(self, measurement: u32) -> Bool {
  @measurements[measurement].is_marked and @writer(measurement) is not none
}

// Marks the measurements that get new values, and makes a region of their writers.
fn Plan.mark_disturbed(edit self, graph: Graph, settled: Settled, moved: [u32], dragged: u32?) {
  @pending.clear()
  @region.clear()
  if dragged is some(measurement) { @mark(measurement) }
  for measurement in moved { @mark(measurement) }
  for at in 0..@turned.size {
    if not settled.is_met(@turned[at]) { @disturb(@turned[at]) }
  }

  var next = 0
  while next < @pending.size {
    graph.each_user(@pending[next], user => @disturb(user))
    next += 1
  }
}

inline fn Plan.disturb(edit self, relationship: u32) {
  if @output(relationship) is some(output) and @mark(output) { @region.push(relationship) }
}
