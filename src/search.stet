// The search for the segments in which a change is concentrated. It only chooses them. Their
// amounts come from segments.stet, so the floating point here can't affect a sum.
import ./candidates { drop_segment, Found, Movement, Unexplained }
import ./segments { Breakdown, label_count, Segment }
import ./shapes { one_label_shapes, segment_of }
import ./totals { Cell }

const max_segments = 5

// A segment's change has to be this much of all the cells' rises and falls, or it may just be
// noise.
const noise_percent = 2

// It also has to be this much of the change in each segment that was found before it.
const min_percent_of_earlier = 10

// This much of a segment's change has to be beyond what happened to the traffic outside it.
const min_concentration_percent = 20

// A segment with this much of all rises and falls is a main cause, however thinly it's spread.
const main_cause_percent = 10

pub fn find_segments(cells: [Cell]) -> List<Segment> {
  claim result.size <= 5
  claim every segment in result { 1 <= label_count(segment) <= 3 }

  var found = standouts(cells)
  if 1 <= found.size < max_segments and segment_for_remainder(cells, found) is some(last) {
    found.push(last)
  }

  found
}

// The sharpest changes are found first, and needn't be the largest. So this finds them all, and
// then drops the least important.
fn standouts(cells: [Cell]) -> List<Segment> {
  claim result.size <= 5
  claim every segment in result { 1 <= label_count(segment) <= 3 }

  all_movement = cells.sum(cell => cell.traffic.change().abs())
  noise = percent_of(all_movement, noise_percent)
  var found = concentrated_segments(cells, noise)
  loop {
    // The traffic of one that was dropped may have canceled a later one's change.
    changes = found.map(it => it.change.abs())
    if changes.find_where(change => F64(change) < noise) is some(canceled) {
      drop_segment(edit found, canceled)
    } else if found.size > max_segments {
      drop_segment(edit found, least_important(changes, all_movement))
    } else {
      return found.map(it => it.segment())
    }
  }
}

// Size decides only among main causes, or the noise of large traffic would push out a small outage.
fn least_important(changes: [i128], all_movement: i128) -> Int {
  changes.find_last_where(change => 100 * change < main_cause_percent * all_movement)
    else changes.find_min_by(change => change)
    else panic("there's a segment to drop")
}

// Repeatedly picks the best segment, and sets its traffic aside.
fn concentrated_segments(cells: [Cell], noise: F64) -> List<Found> {
  // Whatever is set aside, a segment's change can't exceed its rises and falls. Each needs 2% of
  // them all, so this keeps at most 50 segments of each shape.
  var unexplained = Unexplained(cells, segment => is_large_enough(segment.rises_and_falls, noise))
  var found = List<Found>(), min_change = noise
  loop {
    best =
      unexplained.take_best((segment, whole) => score_of(segment, whole, min_change)) else break
    min_change = max(min_change, percent_of(best.change.abs(), min_percent_of_earlier))
    found.push(best)
  }

  found
}

fn percent_of(micros: i128, percent: Int) -> F64 { F64(micros) * (F64(percent) / 100.0) }

fn is_large_enough(change: i128, min_change: F64) -> Bool {
  change != 0 and F64(change.abs()) >= min_change
}

// Returns none if the segment isn't worth naming. Otherwise the score is its excess change,
// squared, over its size. That peaks at just the affected traffic: a wider segment has more size
// for the same change, and a narrower one loses change.
fn score_of(segment: Movement, whole: Movement, min_change: F64) -> F64? {
  (change, size) = (F64(segment.change), F64(segment.size))
  if not is_large_enough(segment.change, min_change) or segment.size == whole.size { return none }

  // A fall that's shared with everything else isn't this segment's. But moving against the rest
  // earns nothing extra, or traffic would stand out just for being spared.
  rest = Movement { change: whole.change - segment.change, size: whole.size - segment.size }
  if not is_concentrated(segment, rest) { return none }

  rate_elsewhere = F64(rest.change) / F64(rest.size)
  shared = max(rate_elsewhere * size / change, 0.0)
  concentration = 1.0 - shared
  (change * concentration).powi(2) / size
}

// This uses whole numbers, since in floating point 1 - 0.8 is less than 0.2.
fn is_concentrated(segment: Movement, rest: Movement) -> Bool {
  alike = if segment.change > 0 { rest.change } else { -rest.change }
  shared_hundredths = (100 * alike).mul_div(segment.size, rest.size, :ceiling)
    else panic("the rest's change is no more than its size")
  shared_hundredths <= (100 - min_concentration_percent) * segment.change.abs()
}

// A segment stands out from the traffic that's left, so all that's left never does, however much it
// changed. This names it, if it changed most and one label sets it apart from some of the rest.
fn segment_for_remainder(cells: [Cell], named: [Segment]) -> Segment? {
  claim if result is some(segment) { 1 <= label_count(segment) <= 3 }

  Breakdown { parts, remainder, .. } = segments.break_down(cells, named)
  change = remainder.traffic.change().abs()
  if parts.any(part => part.traffic.change().abs() >= change) { return none }

  sample = cells.first_where(cell => is_unnamed_spending(cell, named))
    else panic("the remainder changed, so it has spending")
  for shape in one_label_shapes {
    segment = segment_of(sample.labels, shape)
    if cells.all(cell => segment.has(cell.labels) or not is_unnamed_spending(cell, named))
        and cells.any(cell => has_spending(cell) and not segment.has(cell.labels)) {
      return segment
    }
  }

  none
}

fn has_spending(cell: Cell) -> Bool {
  cell.traffic.baseline.spend_micros > 0 or cell.traffic.current.spend_micros > 0
}

fn is_unnamed_spending(cell: Cell, named: [Segment]) -> Bool {
  has_spending(cell) and not named.any(segment => segment.has(cell.labels))
}
