// A seek adjusts some measurements until others come right. Its trials replay the program that
// pinning them would run, and never commit it.
import ./formula { Measurement }
import ./limits { Limits, limits_at }
import ./linker { Linker }
import ./network { Network }
import ./relationship { Strength }
import ./search { Point, Ranges, find, max_goals }
import ./setup { Amendment, Pin, Setup }

// A measurement, and the value that it should come to.
pub data Goal { measurement: Measurement, target: F64 }

pub fn Goal.new(measurement: Measurement, target: F64) -> Goal { Goal { measurement, target } }

// A measurement that a seek may move, within a range that includes its ends.
pub data Adjustment { measurement: Measurement, low: F64, high: F64 }

pub fn Adjustment.new(measurement: Measurement, low: F64, high: F64) -> Adjustment {
  Adjustment { measurement, low, high }
}

pub data Seek { goals: [Goal], adjusted: [Adjustment], strength: Strength }

// The goals, and then those that are adjusted.
pub fn Seek.measurements(self) -> List<Measurement> {
  @goals.map(goal => goal.measurement) + @adjusted.map(adjustment => adjustment.measurement)
}

pub fn Seek.names(self, at: Int) -> Bool {
  @goals.any(goal => goal.measurement.index == at)
    or @adjusted.any(adjustment => adjustment.measurement.index == at)
}

pub fn Seek.present(self, values: [F64]) -> Point {
  var point = [0.0; max_goals]
  for at, adjustment in @adjusted { point[at] = values[adjustment.measurement.index] }
  point
}

// The edit that the seek comes to, if this is its answer.
pub fn Seek.amendment(self, point: Point) -> Amendment {
  claim result is :repin(repinned) and every at: u32 { @names(at) or not repinned.has(at) }

  var changed = Map<u32, Pin?>()
  for goal in @goals { changed[goal.measurement.index] = none }
  for at, adjustment in @adjusted {
    changed[adjustment.measurement.index] = Pin { value: point[at], strength: @strength }
  }

  :repin(changed)
}

// The network has to be proposing the seek's amendment, whose plan is the same at any point.
pub fn Seek.search(
  self,
  edit network: Network,
  setup: Setup,
  values: [F64],
  edit linker: Linker,
) -> Point? {
  present = @present(values)
  var linked: [Bool; max_goals]? = none
  find(try @ranges(setup.limits), present, point => {
    // A pin at its present value disturbs nothing, so the program depends on which ones move.
    var is_moved = [false; max_goals]
    for at in 0..max_goals { is_moved[at] = point[at] != present[at] }
    if linked != is_moved {
      network.link(setup, @amendment(point), values, edit linker)
      linked = is_moved
    }

    for at, adjustment in @adjusted {
      if is_moved[at] { linker.adjust(adjustment.measurement.index, point[at]) }
    }

    if linker.program.has_answer_for(0.0, setup.limits) { @misses(linker, values) } else { none }
  })
}

// Leaves out what the adjusted measurements' own limits forbid, so that the search wastes no trials
// there and can slide along a limit. Returns none if that's all of a range.
fn Seek.ranges(self, limits: [Limits]) -> Ranges? {
  var ranges = Ranges { count: @adjusted.size, lows: [0.0; max_goals], highs: [0.0; max_goals] }
  for at, adjustment in @adjusted {
    Adjustment { measurement, low, high } = adjustment
    Limits { lowest, highest } = limits_at(limits, measurement.index)
    ranges.lows[at] = max(low, lowest else low)
    ranges.highs[at] = min(high, highest else high)
    if ranges.lows[at] > ranges.highs[at] { return none }
  }

  ranges
}

fn Seek.misses(self, linker: Linker, values: [F64]) -> Point {
  var misses = [0.0; max_goals]
  for at, goal in @goals {
    misses[at] = linker.value_after(goal.measurement.index, values) - goal.target
  }

  misses
}
