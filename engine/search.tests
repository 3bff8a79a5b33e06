import random

// Finds where `miss` is 0, and checks the answer. A value is impossible if its miss isn't finite.
fn root(low: F64, high: F64, present: F64, miss: fn(F64) -> F64) -> F64? {
  ranges = Ranges { count: 1, lows: point_at(low), highs: point_at(high) }
  var trials = 0
  found = find(ranges, point_at(present), point => {
    trials += 1
    if miss(point[0]).is_finite() { point_at(miss(point[0])) } else { none }
  })

  expect trials < 1600
  answer = (try found)[0]
  expect low <= answer <= high and miss(answer).abs() <= 0.000001
  answer
}

fn is_about(found: F64?, expected: F64) -> Bool {
  found is some(value) and (value - expected).abs() < 0.002
}

test "the present value is kept if it's in range and meets the goal" {
  expect root(-5.0, 5.0, -3.0000001, x => x * x - 9.0) == -3.0000001
  expect is_about(root(0.0, 5.0, -3.0, x => x * x - 9.0), 3.0)
}

test "a range includes its ends, and may be a single value" {
  present = each(-9.0, 1.5, 9.0)
  expect is_about(root(1.0, 2.0, present, x => x - 1.0), 1.0)
  expect is_about(root(1.0, 2.0, present, x => x - 2.0), 2.0)
  expect root(2.0, 2.0, present, x => x - 2.0) == 2.0
  expect root(2.0, 2.0, present, x => x - 2.00001) is none
  expect root(0.0, -0.0, present, x => x.atan2(-1.0)) is none
}

test "a jump isn't an answer, and doesn't hide one" {
  expect root(-1.0, 2.0, 1.0, x => 1.0 / x) is none

  // Each side of the present value changes sign, one of them by a jump.
  flip = each(1.0, -1.0)
  found = root(-1e9, 1e9, 0.0, x => if x * flip < -1.0 { 1.0 } else { (x * flip - 7.0).atan() })
  expect is_about(found, 7.0 * flip)
}

test "an answer is found beside impossible values, and on their very edge" {
  present = each(300.0, 350.0, 420.0)
  expect is_about(root(300.0, 450.0, present, x => (x - 399.75).sqrt() - 0.5), 400.0)
  expect root(300.0, 450.0, present, x => 28.0 * (x - 399.75).sqrt()) == 399.75
  expect is_about(root(-9.0, 9.0, present, x => (1.0 - (x - 4.0).powi(2)).sqrt() + x - 3.0), 3.0)
}

test "a goal that crosses and comes back is found" {
  found = root(-5.0, 5.0, 5.0, x => min((x - 1.0).abs(), 1.0) - 0.2)
  expect is_about(found, 0.8) or is_about(found, 1.2)
}

test "the search ends when there's no answer, however often the goal jumps" {
  expect root(-1e6, 1e6, 0.0, x => x.sin().sign() + 0.5) is none
  expect root(-1e6, 1e6, 0.0, x => x.sin().sqrt() + 1.0) is none
  expect root(F64.min_value(), F64.max_value(), 0.0, _ => F64.nan()) is none
}

// Any finite float, so most are huge or tiny.
fn any_float(edit rng: random.Rng) -> F64 {
  (2.0 * rng.float() - 1.0).ldexp([rng.below(20), rng.below(2090) - 1066][rng.below(2)])
}

test "a crossing is found even if just one float meets the goal" (seed: u64) {
  var rng = random.new(seed)
  [low, answer, high] = List.filled_by(3, _ => any_float(edit rng)).sorted() else return
  flip = [1.0, -1.0][rng.below(2)]
  present = any_float(edit rng)
  expect root(low, high, present, x => flip * (x - answer).sign()) == answer
  expect root(F64.min_value(), F64.max_value(), present, x => flip * (x - answer).sign()) == answer
}

test "a goal that only touches its target is found" {
  expect is_about(root(-1.0, 2.0, each(-1.0, 0.7, 9.0), x => (x - 0.3).powi(2)), 0.3)
}

test "a small change of target finds the root that's nearest" {
  flip = each(1.0, -1.0)
  expect is_about(root(-5.0, 5.0, 3.0 * flip, x => x * x - 9.61), 3.1 * flip)
}

fn two(a: F64, b: F64) -> Point { [a, b, 0.0, 0.0] }

// Whether two goals can be met from this point, with both ranges running from `low` to `high`.
fn solves(low: F64, high: F64, present: Point, misses: fn(F64, F64) -> Point) -> Bool {
  ranges = Ranges { count: 2, lows: two(low, low), highs: two(high, high) }
  found = find(ranges, present, point => {
    expect point[..2].all(value => low <= value <= high)
    missed = misses(point[0], point[1])
    if missed.all(miss => miss.is_finite()) { missed } else { none }
  })

  answer = found else return false
  expect misses(answer[0], answer[1]).all(miss => miss.abs() <= 0.000001)
  true
}

test "two goals are met in ranges of any width" {
  (low, high) = each((0.0, 9.0), (3.0, 4.0), (-1e9, 1e9), (F64.min_value(), F64.max_value()))
  present = each(two(0.0, 0.0), two(1.0, 1.0), two(-50.0, 50.0))
  expect solves(low, high, present, (x, y) => two(x.hypot(y) - 5.0, x * y - 12.0))
  expect solves(500.0, 500.00001, present, (x, y) => two(x - 500.000003, y - 500.000008))
}

test "two goals are met whatever their scales, and even if they nearly or wholly agree" {
  present = two(1.0, 1.0)
  expect solves(0.0, 9.0, present, (x, y) => two(1e6 * (x * y - 12.0), 1e-3 * (x - y - 1.0)))
  expect solves(0.0, 9.0, present, (x, y) => two(x + y - 7.0, 1e3 * (x + 1.0001 * y - 7.0004)))
  expect solves(0.0, 9.0, present, (x, y) => two(x * y - 12.0, (x * y).sqrt() - 12.0.sqrt()))
  expect solves(0.0, 9.0, present, (x, y) => two(x * y - 12.0, 0.0000009))
}

test "two goals are met when just a corner of the ranges is possible" {
  expect solves(0.0, 9.0, origin, (x, y) => two((x + y - 17.9).sqrt() - 0.2, x - y))
}

test "two goals that can't both be met aren't" {
  expect not solves(0.0, 9.0, origin, (x, y) => two(x + y - 7.0, x + y - 7.00001))
  expect not solves(0.0, 9.0, origin, (x, y) => two(x - 9.00001, y))
  expect not solves(F64.min_value(), F64.max_value(), origin, (x, y) => two(x.abs() + 1.0, y))
}
