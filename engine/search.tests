import random

// Finds where `miss` is 0, and checks the answer. A value is impossible if its miss isn't finite.
fn root(low: F64, high: F64, present: F64, miss: fn(F64) -> F64) -> F64? {
  ranges = Ranges { count: 1, lows: point_at(low), highs: point_at(high) }
  var trials = 0
  found = find(ranges, point_at(present), point => {
    trials += 1
    if miss(point[0]).is_finite() { point_at(miss(point[0])) } else { none }
  })

  expect trials < 1200
  answer = (try found)[0]
  expect low <= answer <= high and miss(answer).abs() <= 0.000001
  answer
}

fn is_about(found: F64?, expected: F64) -> Bool {
  found is some(value) and (value - expected).abs() < 0.002
}

test "the present value is kept if it's in range and meets the goal" {
  expect root(-5.0, 5.0, -3.0000001, x => x * x - 9.0) == -3.0000001
  expect is_about(root(0.0, 5.0, -3.0, x => x * x - 9.0), 3.0)
}

test "a range includes its ends, and may be a single value" {
  present = each(-9.0, 1.5, 9.0)
  expect is_about(root(1.0, 2.0, present, x => x - 1.0), 1.0)
  expect is_about(root(1.0, 2.0, present, x => x - 2.0), 2.0)
  expect root(2.0, 2.0, present, x => x - 2.0) == 2.0
  expect root(2.0, 2.0, present, x => x - 2.00001) is none
  expect root(0.0, -0.0, present, x => x.atan2(-1.0)) is none
}

test "a jump isn't an answer, and doesn't hide one" {
  expect root(-1.0, 2.0, 1.0, x => 1.0 / x) is none

  // Each side of the present value changes sign, one of them by a jump.
  flip = each(1.0, -1.0)
  found = root(-1e9, 1e9, 0.0, x => if x * flip < -1.0 { 1.0 } else { (x * flip - 7.0).atan() })
  expect is_about(found, 7.0 * flip)
}

test "an answer is found beside impossible values, and on their very edge" {
  present = each(300.0, 350.0, 420.0)
  expect is_about(root(300.0, 450.0, present, x => (x - 399.75).sqrt() - 0.5), 400.0)
  expect root(300.0, 450.0, present, x => 28.0 * (x - 399.75).sqrt()) == 399.75
  expect is_about(root(-9.0, 9.0, present, x => (1.0 - (x - 4.0).powi(2)).sqrt() + x - 3.0), 3.0)
}

test "a goal that crosses and comes back is found" {
  found = root(-5.0, 5.0, 5.0, x => min((x - 1.0).abs(), 1.0) - 0.2)
  expect is_about(found, 0.8) or is_about(found, 1.2)
}

test "the search ends when there's no answer, however often the goal jumps" {
  expect root(-1e6, 1e6, 0.0, x => x.sin().sign() + 0.5) is none
  expect root(-1e6, 1e6, 0.0, x => x.sin().sqrt() + 1.0) is none
  expect root(F64.min_value(), F64.max_value(), 0.0, _ => F64.nan()) is none
}

// Any finite float, so most are huge or tiny.
fn any_float(edit rng: random.Rng) -> F64 {
  (2.0 * rng.float() - 1.0).ldexp([rng.below(20), rng.below(2090) - 1066][rng.below(2)])
}

test "a crossing is found even if just one float meets the goal" (seed: u64) {
  var rng = random.new(seed)
  [low, answer, high] = List.filled_by(3, _ => any_float(edit rng)).sorted() else return
  flip = [1.0, -1.0][rng.below(2)]
  present = any_float(edit rng)
  expect root(low, high, present, x => flip * (x - answer).sign()) == answer
  expect root(F64.min_value(), F64.max_value(), present, x => flip * (x - answer).sign()) == answer
}
