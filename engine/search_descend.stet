// The search for any number of goals, by Newton's method. It walks downhill from one start, and
// gives up if it stops making progress.
part of search

// A possible point, and how far each goal is from its target there.
type Place { point: Point, misses: Point }

// How each goal responds to a small nudge of each measurement.
type Slopes {
  nudges: Point = origin,
  responses: [Point; max_goals] = [origin; max_goals],  // By measurement.
}

const max_steps = 30
const max_shortenings = 8

// A nudge is this much of the value: enough to show above rounding, and too little to show a curve.
const nudge_size = 1e-7

// A step has to leave less than this much of the error.
const max_error_left = 0.98

// Two measurements whose effects differ by less than this count as one. A fine line suits a frame
// that's only just determined, and a coarse one suits goals that say the same thing twice.
const distinctions = [1e-7, 1e-2]

fn Search.descend(edit self, start: Point, misses_at: fn(Point) -> Point?) -> Point? {
  var here = Place { point: start, misses: try @probe(start, misses_at) }
  for _ in 0..max_steps {
    if are_met(here.misses) { break }
    slopes = @slopes_at(here, misses_at)
    here = try @step_from(here, slopes, misses_at)
  }

  if are_met(here.misses) { here.point } else { none }
}

// A measurement that can't be nudged either way gets no response, and so stays where it is.
fn Search.slopes_at(edit self, here: Place, misses_at: fn(Point) -> Point?) -> Slopes {
  var slopes = Slopes {}
  for at in 0..@ranges.count {
    (value, width) = (here.point[at], @ranges.width(at))
    size = min(nudge_size * max(value.abs(), min(width, 1.0)), width / 2.0)
    for nudge in [size, -size] {
      var near = here.point
      near[at] += nudge
      if near == here.point or near != @ranges.nearest_to(near) { continue }
      misses = @probe(near, misses_at) else continue
      slopes.nudges[at] = near[at] - value
      slopes.responses[at] = point_of(goal => misses[goal] - here.misses[goal])
      break
    }
  }

  slopes
}

// Returns a better place. A move that's impossible or no better is shortened.
fn Search.step_from(
  edit self,
  here: Place,
  slopes: Slopes,
  misses_at: fn(Point) -> Point?,
) -> Place? {
  weights = slopes.weights()
  errors = weighed(here.misses, weights)
  var tried = origin
  for distinction in distinctions {
    var move = @ranges.move_from(here.point, slopes, errors, weights, distinction) else continue
    if replace(edit tried, move) == move { continue }
    for _ in 0..max_shortenings {
      point = @ranges.nearest_to(point_of(at => here.point[at] + move[at]))
      move = point_of(at => move[at] / 2.0)
      misses = @probe(point, misses_at) else continue
      left = weighed(misses, weights)
      if dot(left, left) < max_error_left * dot(errors, errors) { return Place { point, misses } }
    }
  }

  none
}

// The move that would undo the errors if the slopes held, cut down to the size of the ranges.
fn Ranges.move_from(
  self,
  point: Point,
  slopes: Slopes,
  errors: Point,
  weights: Point,
  distinction: F64,
) -> Point? {
  var columns = slopes.responses
  for edit column in columns { column = product(column, weights) }
  var excess = product(least_squares(columns, errors, distinction), slopes.nudges)

  // One that would go past the end of its range is held there, and the others make up for it.
  for at in 0..@count {
    end = if excess[at] > 0.0 { @lows[at] } else { @highs[at] }
    if point[at] == end and excess[at] != 0.0 {
      columns[at] = origin
      excess = product(least_squares(columns, errors, distinction), slopes.nudges)
    }
  }

  if excess == origin or not excess.all(amount => amount.is_finite()) { return none }
  var fraction = 1.0
  for at in 0..@count {
    if excess[at] != 0.0 { fraction = min(fraction, @width(at) / excess[at].abs()) }
  }

  point_of(at => -fraction * excess[at])
}

// Puts millimeters and degrees on one footing, by counting each goal's miss in nudges. A goal that
// responds only by rounding mustn't outweigh the rest.
fn Slopes.weights(self) -> Point {
  point_of(goal => {
    var most = 1e-6 * tolerance
    for response in @responses { most = max(most, response[goal].abs()) }
    1.0 / most
  })
}

// A goal that's met only has to stay as it is.
fn weighed(misses: Point, weights: Point) -> Point {
  point_of(goal => if is_met(misses[goal]) { 0.0 } else { misses[goal] * weights[goal] })
}

// Returns how much of each column adds up most nearly to the total, by Gram-Schmidt. A column that
// the earlier ones can stand in for isn't used.
fn least_squares(columns: [Point; max_goals], total: Point, distinction: F64) -> Point {
  var distinct = [origin; max_goals]  // The part of each column that's square to those before it.
  for at, column in columns {
    if column == origin { continue }
    var rest = column
    for earlier in distinct[..at] { rest = less(rest, share_of(earlier, rest), earlier) }
    if dot(rest, rest) > distinction * distinction * dot(column, column) { distinct[at] = rest }
  }

  var amounts = origin, rest = total
  for at in reverse 0..max_goals {
    amounts[at] = share_of(distinct[at], rest)
    rest = less(rest, amounts[at], columns[at])
  }

  amounts
}

// How many times the whole has the part in it.
fn share_of(part: Point, whole: Point) -> F64 {
  if part == origin { 0.0 } else { dot(part, whole) / dot(part, part) }
}

fn less(whole: Point, times: F64, part: Point) -> Point {
  point_of(at => whole[at] - times * part[at])
}

fn product(a: Point, b: Point) -> Point { point_of(at => a[at] * b[at]) }
fn dot(a: Point, b: Point) -> F64 { product(a, b).sum() }
