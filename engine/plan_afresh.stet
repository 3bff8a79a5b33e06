// Plans from nothing, when a repair would take too long, or to say why an edit is refused.
part of plan

// Fails, and changes nothing, if a measurement that's insisted on or anything that's required can't
// hold. `insisted` has the highest rank first.
internal fn Plan.start_afresh(edit self, graph: Graph, insisted: [u32]) fails Obstacle {
  var required = List<u32>(), required_pins = List<u32>(), offers = List<Offer>()
  for at, rank in reverse @measurement_ranks {
    if rank >= required_rank { required_pins.push(u32(at)) } else { offers.push(:hold(u32(at))) }
  }

  for at, rank in @relationship_ranks {
    if rank >= required_rank {
      required.push(u32(at))
    } else if rank != withdrawn_rank {
      offers.push(:relationship(u32(at)))
    }
  }

  var planner = Planner.new(graph, required, required_pins)

  // Those that rank lower don't have to be sorted if the edit is refused.
  for measurement in insisted {
    if @rank(measurement) >= required_rank { continue }
    @offer_all(edit planner, offers.filter(offer => @rank_of(offer) > @rank(measurement)))
    planner.insist_on_pin(measurement)
    offers.retain(offer => @rank_of(offer) < @rank(measurement))
  }

  @offer_all(edit planner, offers)
  @adopt(graph, planner)
}

fn Plan.rank_of(self, offer: Offer) -> Rank {
  match offer {
    :hold(measurement) => @measurement_ranks[measurement]
    :relationship(relationship) => @relationship_ranks[relationship]
  }
}

fn Plan.offer_all(self, edit planner: Planner, take offers: List<Offer>) {
  offers.sort_by_int(offer => @rank_of(offer))
  for offer in reverse offers {
    _ = match offer {
      :hold(measurement) => planner.offer_pin(measurement)
      :relationship(relationship) => planner.offer_relationship(relationship)
    }
  }
}

fn Plan.adopt(edit self, graph: Graph, take planner: Planner) {
  @fresh_visits = planner.visits
  @queue = Heap()
  @stale = Deque()
  for at in 0..@measurements.size {
    if @writer(u32(at)) is not none { @unsettle(u32(at)) }
    own = force(@rank(u32(at)))
    edit state = @measurements[at]
    state = MeasurementState { ..state, price: own, floor: own, writer: none, is_queued: false }
  }

  @turned = List.filled_by(@relationships.size, at => u32(at))
  for at, edit state in @relationships {
    state = RelationshipState { is_turned: true, is_witness: planner.was_stuck(u32(at)) }
  }

  // allow(slow-guard): `finish` makes one pass over the measurements, as this function does.
  for step in planner.finish() {
    @relationships[step.relationship].output = step.output
    (price, floor) = @labels_for(graph, step)
    edit state = @measurements[step.output]
    state = MeasurementState { ..state, price, floor, writer: step.relationship }
  }
}
