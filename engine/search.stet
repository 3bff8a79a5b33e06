// Looks for a point, within some ranges, at which every goal is met. It knows nothing of drawings.
//
// Its caller supplies `misses_at`, which says how far each goal is above its target at a point, or
// returns none if the point is impossible.
part search_bisect

pub const max_goals = 4
pub const tolerance = 0.000001

// One number for each adjusted measurement, or for each goal. Those past the last are 0.
pub type Point = [F64; max_goals]

pub data Ranges { count: Size, lows: Point, highs: Point }

// After this many trials, no new place is tried. That keeps a frame's seek within a millisecond.
const max_trials = 800

type Search { ranges: Ranges, trials: Int = 0 }

pub fn find(ranges: Ranges, present: Point, misses_at: fn(Point) -> Point?) -> Point? {
  var search = Search { ranges }
  start = ranges.nearest_to(present)
  if search.probe(start, misses_at) is some(misses) and are_met(misses) { return start }
  if ranges.count == 1 { search.scan(start[0], misses_at) } else { none }
}

fn Search.probe(edit self, point: Point, misses_at: fn(Point) -> Point?) -> Point? {
  @trials += 1
  misses_at(point)
}

fn is_met(miss: F64) -> Bool { miss.abs() <= tolerance }
fn are_met(misses: Point) -> Bool { misses.all(is_met) }

fn Ranges.nearest_to(self, point: Point) -> Point {
  var nearest = point
  for at in 0..@count { nearest[at] = point[at].clamp(@lows[at], @highs[at]) }
  nearest
}

// The value that's this fraction of the way through a range, whose width may not be finite.
fn Ranges.part_way(self, at: Int, fraction: F64) -> F64 {
  (@lows[at] * (1.0 - fraction) + @highs[at] * fraction).clamp(@lows[at], @highs[at])
}
