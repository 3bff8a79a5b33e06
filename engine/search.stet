// Looks for a point, within some ranges, at which every goal is met. It knows nothing of drawings.
//
// Its caller supplies `misses_at`, which says how far each goal is above its target at a point, or
// returns none if the point is impossible.
part search_bisect, search_descend

pub const max_goals = 4
pub const tolerance = 0.000001

// One number for each adjusted measurement, or for each goal. Those past the last are 0.
pub type Point = [F64; max_goals]

const origin: Point = [0.0; max_goals]

pub data Ranges { count: Size, lows: Point, highs: Point }

// After this many trials, no new place is tried. That keeps a frame's seek within a millisecond.
const max_trials = 700

type Search { ranges: Ranges, trials: Int = 0 }

// Goes downhill from the present point first, which tends to find the answer that's nearest.
pub fn find(ranges: Ranges, present: Point, misses_at: fn(Point) -> Point?) -> Point? {
  var search = Search { ranges }
  start = ranges.nearest_to(present)
  if search.descend(start, misses_at) is some(answer) { return answer }
  if ranges.count == 1 and search.scan(start[0], misses_at) is some(answer) { return answer }
  for round in 0..max_trials {
    if search.trials >= max_trials { break }

    // Every third round stays near the start, in case the ranges are far wider than the drawing.
    area = if round % 3 == 2 {
      ranges.around(start, [0.1, 0.5, 2.0][round / 3 % 3])
    } else {
      ranges
    }

    if search.descend(area.scattered(round), misses_at) is some(answer) { return answer }
  }

  none
}

fn Search.probe(edit self, point: Point, misses_at: fn(Point) -> Point?) -> Point? {
  @trials += 1
  misses_at(point)
}

fn is_met(miss: F64) -> Bool { miss.abs() <= tolerance }
fn are_met(misses: Point) -> Bool { misses.all(is_met) }

fn Ranges.nearest_to(self, point: Point) -> Point {
  point_of(at => point[at].clamp(@lows[at], @highs[at]))
}

fn Ranges.width(self, at: Int) -> F64 { @highs[at] - @lows[at] }

// Leaves out what's further from the point than this many times its size.
fn Ranges.around(self, point: Point, scale: F64) -> Ranges {
  reach = point_of(at => scale * max(point[at].abs(), 1.0))
  Ranges {
    count: @count,
    lows: @nearest_to(point_of(at => point[at] - reach[at])),
    highs: @nearest_to(point_of(at => point[at] + reach[at])),
  }
}

// The points for rounds 0, 1, 2 and on begin in the middle and cover the ranges ever more finely,
// since no whole number of strides comes back to where it began. Some overshoot and land on an end,
// since all that's possible may be in one corner.
fn Ranges.scattered(self, round: Int) -> Point {
  strides = [2.0.sqrt(), 3.0.sqrt(), 5.0.sqrt(), 7.0.sqrt()]
  point_of(at => @part_way(at, 1.25 * (0.5 + F64(round) * strides[at]).floor_mod(1.0) - 0.125))
}

// This doesn't use the width, which may not be finite.
fn Ranges.part_way(self, at: Int, fraction: F64) -> F64 {
  part = fraction.clamp(0.0, 1.0)
  (@lows[at] * (1.0 - part) + @highs[at] * part).clamp(@lows[at], @highs[at])
}

inline fn point_of(number_at: fn(Int) -> F64) -> Point {
  [number_at(0), number_at(1), number_at(2), number_at(3)]
}
