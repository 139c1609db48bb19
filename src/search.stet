// The search for the segments in which a change is concentrated. It only chooses them. Their
// amounts come from segments.stet, so the floating point here can't affect a sum.
import ./segments { Breakdown, label_count, Segment }
import ./shapes { one_label_shapes, segment_of, Shape }
import ./totals { Cell }
import ./traffic { Labels }

const max_segments = 5

// A segment's change has to be this share of all the cells' rises and falls, or it may just be
// noise.
const min_share = 0.02

// It also has to be this share of the change in each segment that was found before it.
const min_share_of_earlier = 0.1

// This much of a segment's change has to be beyond what happened to the traffic outside it.
const min_concentration_percent = 20

// A segment with this much of all rises and falls is a main cause, however thinly it's spread.
const main_cause_percent = 10

pub fn find_segments(cells: [Cell]) -> List<Segment> {
  claim result.size <= 5
  claim every segment in result { 1 <= label_count(segment) <= 3 }

  var found = standouts(cells)
  if 1 <= found.size < max_segments and label_for_remainder(cells, found) is some(label) {
    found.push(label)
  }

  found
}

// A segment stands out from the traffic that's left, so all that's left never does, however much it
// changed. This names it, if it changed most and one label sets it apart from some of the rest.
fn label_for_remainder(cells: [Cell], named: [Segment]) -> Segment? {
  claim if result is some(label) { 1 <= label_count(label) <= 3 }

  Breakdown { parts, remainder, .. } = segments.break_down(cells, named)
  change = remainder.traffic.change().abs()
  if parts.any(part => part.traffic.change().abs() >= change) { return none }

  sample = cells.first_where(cell => is_unnamed_spending(cell, named))
    else panic("the remainder changed, so it has spending")
  for shape in one_label_shapes {
    label = segment_of(sample.labels, shape)
    if cells.all(cell => label.has(cell.labels) or not is_unnamed_spending(cell, named))
        and cells.any(cell => has_spending(cell) and not label.has(cell.labels)) {
      return label
    }
  }

  none
}

fn has_spending(cell: Cell) -> Bool {
  cell.traffic.baseline.spend > 0 or cell.traffic.current.spend > 0
}

fn is_unnamed_spending(cell: Cell, named: [Segment]) -> Bool {
  has_spending(cell) and not named.any(segment => segment.has(cell.labels))
}

// The sharpest changes are found first, and needn't be the largest. So this finds them all, and
// then drops the least important.
fn standouts(cells: [Cell]) -> List<Segment> {
  claim result.size <= 5
  claim every segment in result { 1 <= label_count(segment) <= 3 }

  all_movement = cells.sum(cell => cell.traffic.change().abs())
  noise = F64(all_movement) * min_share
  var found = concentrated_segments(cells, noise)
  loop {
    // The traffic of one that was dropped may have canceled a later one's change.
    changes = found.map(it => it.change.abs())
    if changes.find_where(change => F64(change) < noise) is some(canceled) {
      drop_segment(edit found, canceled)
    } else if found.size > max_segments {
      drop_segment(edit found, least_important(changes, all_movement))
    } else {
      return found.map(it => it.segment())
    }
  }
}

// A segment, with the traffic that's in it and in no earlier one.
data Found { candidate: Candidate, sample: read Cell, items: List<Item>, change: i128 }

fn Found.segment(self) -> Segment { segment_of(@sample.labels, @candidate.shape) }

// Its traffic passes to the first later segment that overlaps it, or else to the remainder.
fn drop_segment(edit found: List<Found>, position: Int) {
  dropped = found.remove(position)
  for item in dropped.items {
    edit heir = found[position..].first_where(it => it.candidate.has(item)) else continue
    heir.items.push(item)
    heir.change += item.cell.traffic.change()
  }
}

// Size decides only among main causes, or the noise of large traffic would push out a small outage.
fn least_important(changes: [i128], all_movement: i128) -> Int {
  changes.find_last_where(change => 100 * change < main_cause_percent * all_movement)
    else changes.find_min_by(change => change)
    else panic("there's a segment to drop")
}

// Repeatedly picks the best segment, and sets its traffic aside. `min_share` leaves room for 50.
fn concentrated_segments(cells: [Cell], noise: F64) -> List<Found> {
  var found = List<Found>(), unexplained = Unexplained(cells, noise), min_change = noise
  while unexplained.best_candidate(min_change) is some(candidate) {
    items = unexplained.set_aside(candidate)
    change = items.sum(item => item.cell.traffic.change())
    min_change = max(min_change, F64(change.abs()) * min_share_of_earlier)
    found.push(Found { candidate, sample: items[0].cell, items, change })
  }

  found
}

// The traffic that's in no segment yet. It's added up once, and each segment's is then taken away,
// so that fifty segments cost little more than one. The candidates are in the order of `Shape.all`.
type Unexplained { items: List<Item>, whole: Movement, candidates: Map<Candidate, Movement> }

fn Unexplained.new(cells: [Cell], noise: F64) -> Unexplained {
  items = items_of(cells)
  var whole = Movement {}
  for cell in cells { whole.add(cell) }

  var candidates = Map<Candidate, Movement>()
  for shape in Shape.all {
    var sums = Map<Key, Movement>()
    for item in items {
      sums.get_or_insert(item.key_in(shape), Movement {}).add(item.cell)
    }

    // Whatever is set aside, a change can't exceed its rises and falls. That leaves at most 50.
    for key, movement in sums {
      if is_large_enough(movement.rises_and_falls, noise) {
        candidates[Candidate { shape, key }] = movement
      }
    }
  }

  Unexplained { items, whole, candidates }
}

// A tie goes to the first shape, and then to the candidate that has the first item.
fn Unexplained.best_candidate(self, min_change: F64) -> Candidate? {
  var best_shape: Shape? = none, best_score = 0.0, tied = Set<Key>()
  for candidate, movement in @candidates {
    score = score_of(movement, @whole, min_change) else continue
    if score > best_score {
      best_shape = candidate.shape
      best_score = score
      tied.clear()
    }

    if score == best_score and candidate.shape == best_shape { tied.add(candidate.key) }
  }

  shape = try best_shape
  first = @items.first_where(item => tied.has(item.key_in(shape)))
    else panic("a candidate that changed has traffic")
  first.candidate(shape)
}

// Removes the candidate's traffic, and returns it.
fn Unexplained.set_aside(edit self, candidate: Candidate) -> List<Item> {
  from self

  taken = @items.filter(item => candidate.has(item))
  @items.retain(item => not candidate.has(item))
  for item in taken {
    @whole.remove(item.cell)
    for shape in Shape.all {
      if edit @candidates.get(item.candidate(shape)) is some(movement) {
        movement.remove(item.cell)
      }
    }
  }

  taken
}

// A number for each of the four labels, so that a million candidates need no copies of their text.
type Key = [u32; 4]

data Item { cell: read Cell, key: Key }

fn items_of(cells: [Cell]) -> List<Item> {
  var numbers = Map<Str, ()>(), items = List<Item>()
  for cell in cells {
    Labels { region, device, format, buyer } = cell.labels
    labels: [Str; 4] = [region, device, format, buyer]
    var key: Key = [0; 4]
    for at, label in labels { key[at] = u32(numbers.position_or_insert(label, ())) }
    items.push(Item { cell, key })
  }

  items
}

// Two items have the same key in a shape just if they're in the same segment of that shape.
fn Item.key_in(self, shape: Shape) -> Key {
  [region, device, format, buyer] = @key
  [
    if shape.has_region { region } else { 0 },
    if shape.has_device { device } else { 0 },
    if shape.has_format { format } else { 0 },
    if shape.has_buyer { buyer } else { 0 },
  ]
}

// A segment, in numbers.
data Candidate { shape: Shape, key: Key }

fn Item.candidate(self, shape: Shape) -> Candidate { Candidate { shape, key: @key_in(shape) } }

fn Candidate.has(self, item: Item) -> Bool { item.key_in(@shape) == @key }

// `size` is the spending of both periods together, so that new traffic has a size too.
data Movement { change: i128 = 0, size: i128 = 0, rises_and_falls: i128 = 0 }

fn Movement.add(edit self, cell: Cell) {
  @change += cell.traffic.change()
  @size += cell.traffic.baseline.spend + cell.traffic.current.spend
  @rises_and_falls += cell.traffic.change().abs()
}

fn Movement.remove(edit self, cell: Cell) {
  @change -= cell.traffic.change()
  @size -= cell.traffic.baseline.spend + cell.traffic.current.spend
  @rises_and_falls -= cell.traffic.change().abs()
}

fn is_large_enough(change: i128, min_change: F64) -> Bool {
  change != 0 and F64(change.abs()) >= min_change
}

// Returns none if the segment isn't worth naming. Otherwise the score is its excess change,
// squared, over its size. That peaks at just the affected traffic: a wider segment has more size
// for the same change, and a narrower one loses change.
fn score_of(segment: Movement, whole: Movement, min_change: F64) -> F64? {
  (change, size) = (F64(segment.change), F64(segment.size))
  if not is_large_enough(segment.change, min_change) or segment.size == whole.size { return none }

  // A fall that's shared with everything else isn't this segment's. But moving against the rest
  // earns nothing extra, or traffic would stand out just for being spared.
  rest = Movement { change: whole.change - segment.change, size: whole.size - segment.size }
  if not is_concentrated(segment, rest) { return none }

  rate_elsewhere = F64(rest.change) / F64(rest.size)
  shared = max(rate_elsewhere * size / change, 0.0)
  concentration = 1.0 - shared
  (change * concentration).powi(2) / size
}

// This uses whole numbers, since in floating point 1 - 0.8 is less than 0.2.
fn is_concentrated(segment: Movement, rest: Movement) -> Bool {
  alike = if segment.change > 0 { rest.change } else { -rest.change }
  shared_hundredths = (100 * alike).mul_div(segment.size, rest.size, :ceiling)
    else panic("the rest's change is no more than its size")
  shared_hundredths <= (100 - min_concentration_percent) * segment.change.abs()
}
