// Keeps the search small and fast. What's worth naming is for search.stet to say.
import ./segments { Segment }
import ./shapes { all_shapes, segment_of, Shape }
import ./totals { Cell }
import ./traffic { Labels }

// These are micros. `size` is the spending of both periods, so that new traffic has a size too.
pub data Movement { change: i128 = 0, size: i128 = 0, rises_and_falls: i128 = 0 }

pub fn Movement.add(edit self, cell: Cell) {
  @change += cell.traffic.change()
  @size += cell.traffic.baseline.spend_micros + cell.traffic.current.spend_micros
  @rises_and_falls += cell.traffic.change().abs()
}

fn Movement.remove(edit self, cell: Cell) {
  @change -= cell.traffic.change()
  @size -= cell.traffic.baseline.spend_micros + cell.traffic.current.spend_micros
  @rises_and_falls -= cell.traffic.change().abs()
}

// A number for each kind of label, so that a million candidates need no copies of their text.
type Key = [u32; 4]

data Item { cell: read Cell, key: Key }

fn items_of(cells: [Cell]) -> List<Item> {
  var numbers = Map<Str, ()>(), items = List<Item>()
  for cell in cells {
    Labels { region, device, format, buyer } = cell.labels
    labels: [Str; 4] = [region, device, format, buyer]
    var key: Key = [0; 4]
    for kind, label in labels { key[kind] = u32(numbers.position_or_insert(label, ())) }
    items.push(Item { cell, key })
  }

  items
}

// Two items have the same key in a shape just if they're in the same segment of that shape.
fn Item.key_in(self, shape: Shape) -> Key {
  var key = @key
  for kind in 0..4 {
    if not shape.has(kind) { key[kind] = 0 }
  }

  key
}

// A segment, in numbers.
data Candidate { shape: Shape, key: Key }

fn Item.candidate(self, shape: Shape) -> Candidate { Candidate { shape, key: @key_in(shape) } }

fn Candidate.has(self, item: Item) -> Bool { item.key_in(@shape) == @key }

// The traffic that's in no segment yet. It's added up once, and each segment's is then taken away,
// so that fifty segments cost little more than one. The candidates are in order of shape.
pub type Unexplained { items: List<Item>, whole: Movement, candidates: Map<Candidate, Movement> }

// Only the segments that are `worth_keeping` at the start can ever be taken.
pub fn Unexplained.new(cells: [Cell], worth_keeping: fn(Movement) -> Bool) -> Unexplained {
  items = items_of(cells)
  var whole = Movement {}
  for cell in cells { whole.add(cell) }

  var candidates = Map<Candidate, Movement>()
  for shape in all_shapes {
    var sums = Map<Key, Movement>()
    for item in items {
      sums.get_or_insert(item.key_in(shape), Movement {}).add(item.cell)
    }

    for key, movement in sums {
      if worth_keeping(movement) { candidates[Candidate { shape, key }] = movement }
    }
  }

  Unexplained { items, whole, candidates }
}

// Sets aside the segment with the highest score, if any is above 0. `score_of` is given what's left
// of a segment, and of the whole.
pub fn Unexplained.take_best(edit self, score_of: fn(Movement, Movement) -> F64?) -> Found? {
  from self

  candidate = try @best_candidate(score_of)
  items = @set_aside(candidate)
  change = items.sum(item => item.cell.traffic.change())
  Found { candidate, sample: items[0].cell, items, change }
}

// A tie goes to the first shape, and then to the candidate that has the first item.
fn Unexplained.best_candidate(self, score_of: fn(Movement, Movement) -> F64?) -> Candidate? {
  var best_shape: Shape? = none, best_score = 0.0, tied = Set<Key>()
  for candidate, movement in @candidates {
    score = score_of(movement, @whole) else continue
    if score > best_score {
      best_shape = candidate.shape
      best_score = score
      tied.clear()
    }

    if score == best_score and candidate.shape == best_shape { tied.add(candidate.key) }
  }

  shape = try best_shape
  first = @items.first_where(item => tied.has(item.key_in(shape)))
    else panic("a candidate that changed has traffic")
  first.candidate(shape)
}

// Removes the candidate's traffic, and returns it.
fn Unexplained.set_aside(edit self, candidate: Candidate) -> List<Item> {
  from self

  taken = @items.filter(item => candidate.has(item))
  @items.retain(item => not candidate.has(item))
  for item in taken {
    @whole.remove(item.cell)
    for shape in all_shapes {
      if edit @candidates.get(item.candidate(shape)) is some(movement) {
        movement.remove(item.cell)
      }
    }
  }

  taken
}

// A segment, with the traffic that's in it and in no earlier one.
pub type Found {
  candidate: Candidate,
  sample: read Cell,
  items: List<Item>,
  pub readonly change: i128,
}

pub fn Found.segment(self) -> Segment { segment_of(@sample.labels, @candidate.shape) }

// Its traffic passes to the first later segment that overlaps it, or else to the remainder.
pub fn drop_segment(edit found: List<Found>, position: Int) {
  dropped = found.remove(position)
  for item in dropped.items {
    edit heir = found[position..].first_where(it => it.candidate.has(item)) else continue
    heir.items.push(item)
    heir.change += item.cell.traffic.change()
  }
}
