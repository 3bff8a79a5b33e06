// The search for one goal, which closes in on each place where the goal changes sides. The edge of
// what's possible counts as such a place, since an answer often lies just inside it.
part of search

type Side = below | met | above | impossible
type Sample { value: F64, side: Side }

const scanned_parts = 64

// 64 halvings separate any two floats, and one more pass finds that they're neighbors. The rest are
// for when an impossible value splits the search in two.
const max_halvings = 160

// The range's ends and the start come first, whatever has been spent, since those are promised.
fn Search.scan(edit self, start: F64, misses_at: fn(Point) -> Point?) -> Point? {
  low = @sample(@ranges.lows[0], misses_at)
  middle = @sample(start, misses_at)
  high = @sample(@ranges.highs[0], misses_at)
  if @bisect(low, middle, misses_at) is some(answer) { return answer }
  if @bisect(middle, high, misses_at) is some(answer) { return answer }

  var last = low
  for part in 1..=scanned_parts {
    if @trials >= max_trials { break }
    next = @sample(@ranges.part_way(0, F64(part) / F64(scanned_parts)), misses_at)
    if @bisect(last, next, misses_at) is some(answer) { return answer }
    last = next
  }

  none
}

fn Search.bisect(edit self, low: Sample, high: Sample, misses_at: fn(Point) -> Point?) -> Point? {
  var waiting: List<(Sample, Sample)> = [(low, high)]
  for _ in 0..max_halvings {
    (left, right) = try waiting.pop()
    if left.side == :met { return point_at(left.value) }
    if right.side == :met { return point_at(right.value) }
    if left.side == right.side { continue }
    middle = @sample(halfway(left.value, right.value) else continue, misses_at)
    if middle.side != right.side { waiting.push((middle, right)) }
    if middle.side != left.side { waiting.push((left, middle)) }
  }

  none
}

fn Search.sample(edit self, value: F64, misses_at: fn(Point) -> Point?) -> Sample {
  misses = @probe(point_at(value), misses_at) else return Sample { value, side: :impossible }
  side: Side = if are_met(misses) { :met } else if misses[0] < 0.0 { :below } else { :above }
  Sample { value, side }
}

fn point_at(value: F64) -> Point { [value, 0.0, 0.0, 0.0] }

// Halves the count of floats between them, and not the distance, so a wide range takes no longer.
// Returns none if there are none.
fn halfway(low: F64, high: F64) -> F64? {
  if low >= high { return none }
  gap = high.ordered_bits() - low.ordered_bits()
  if gap < 2 { none } else { F64.from_ordered_bits(low.ordered_bits() + gap / 2) }
}
