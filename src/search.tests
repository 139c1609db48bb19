// These tests plant a fault in a made-up exchange, and expect the search to name just that.
import random
import ./shapes { all_shapes }
import ./totals { Compared, Sum, Totals }
import ./traffic { Labels }

// Cells are within a factor of three of each other, or else differ by thousands. That may be
// because some labels have most of the traffic, or for no reason.
type Sizes = similar | by_label | scattered

table weight_of(label: Str) -> Int {
  "us" or "phone" or "video" or "acme"    => 10
  "eu" or "desktop" or "banner" or "bolt" => 3
  else                                    => 1
}

// Builds 180 cells of uneven sizes. Each fault multiplies its segment's spending by a percentage,
// and then each cell moves by up to `noise` percent.
fn exchange(
  seed: u64,
  noise: Int,
  faults: [(Segment, Int)],
  sizes: Sizes = :similar,
) -> List<Cell> {
  var rng = random.new(seed), cells = List<Cell>()
  for region in ["eu", "us", "asia", "africa"] {
    for device in ["phone", "desktop", "tv"] {
      for format in ["video", "banner", "native"] {
        for buyer in ["acme", "bolt", "core", "dash", "echo"] {
          labels = Labels { region, device, format, buyer }
          scale = match sizes {
            :similar => 1
            :by_label =>
              weight_of(region) * weight_of(device) * weight_of(format) * weight_of(buyer)
            :scattered => 1 << rng.below(13)
          }

          usual = scale * 1_000_000 * (2 + rng.below(5))
          var spend = usual * (100 - noise + rng.below(2 * noise + 1)) / 100
          for (segment, percent) in faults {
            if segment.has(labels) { spend = spend * percent / 100 }
          }

          cells.push(cell_of(labels, usual, spend))
        }
      }
    }
  }

  cells
}

fn cell_of(labels: Labels, usual: Int, spend: Int) -> Cell {
  Cell {
    labels,
    traffic: Compared {
      baseline: Totals { spend_micros: usual },
      current: Totals { spend_micros: spend },
    },
  }
}

fn each_segment() -> Segment {
  Segment {
    region: each(none, some("us")),
    device: each(none, some("tv")),
    format: each(none, some("video")),
    buyer: each(none, some("core")),
  }
}

const one_cell = Segment { region: "us", device: "tv", format: "video", buyer: "core" }
const everything = Segment {}
const eu = Segment { region: "eu" }
const acme = Segment { buyer: "acme" }
const us_phones = Segment { region: "us", device: "phone" }

test "a fault in any one, two or three labels is found through noise" {
  fault = each_segment()
  if fault == everything or fault == one_cell { return }
  for seed in 0..5 {
    for percent in [0, 50, 200] {
      expect find_segments(exchange(u64(seed), 3, [(fault, percent)])).first() == fault
      expect find_segments(exchange(u64(seed), 0, [(fault, percent)])) == [fault]
    }
  }
}

test "noise isn't named beside a fault" {
  expect find_segments(exchange(u64(each(0..50)), 5, [(us_phones, 40)])) == [us_phones]
}

test "a small fall is found when nothing else moves" {
  expect find_segments(exchange(1, 0, [(eu, 99)])) == [eu]
}

test "a change that's everywhere, or nowhere, has no segment" {
  expect find_segments(exchange(1, 0, [(everything, each(0, 70, 100, 130))])) == []
  expect find_segments(exchange(u64(each(0..10)), 3, [(everything, 70)])) == []
  expect find_segments([]) == []
}

test "a fault stands out from a general fall" {
  expect find_segments(exchange(u64(each(0..20)), 3, [(everything, 70), (us_phones, 30)]))
    == [us_phones]
}

test "two faults that overlap are both found" {
  expect find_segments(exchange(u64(each(0..20)), 3, [(eu, 50), (acme, 0)])) == [acme, eu]
}

test "a fall is found though a rise hides it from the total" {
  us = Segment { region: "us" }
  expect find_segments(exchange(u64(each(0..20)), 3, [(eu, 50), (us, 150)])) == [eu, us]
}

test "a new buyer is named by that label alone" {
  labels = Labels { region: "eu", device: "tv", format: "video", buyer: "new" }
  expect find_segments(exchange(1, 0, []) + [cell_of(labels, 0, 500)]) == [Segment { buyer: "new" }]
}

fn each_skew() -> Sizes { each(Sizes.by_label, Sizes.scattered) }

// Under `:by_label`, these are the largest cell, a middling one and one of the smallest.
const large = Labels { region: "us", device: "phone", format: "video", buyer: "acme" }
const middling = Labels { region: "eu", device: "desktop", format: "banner", buyer: "bolt" }
const small = Labels { region: "asia", device: "tv", format: "native", buyer: "core" }

test "among cells that differ by thousands, a fault of any size is named, and nothing else" {
  (sizes, fault) = (each_skew(), segment_of(each(large, middling, small), each(all_shapes)))
  for percent in [0, 50, 99, 200] {
    expect find_segments(exchange(1, 0, [(fault, percent)], sizes)) == [fault]
  }
}

test "a large or middling outage comes first, though the largest cells are noisy" {
  fault = segment_of(each(large, middling), each(all_shapes))
  for seed in 0..3 {
    expect find_segments(exchange(u64(seed), 3, [(fault, 0)], :by_label)).first() == fault
  }
}

test "a large segment isn't blamed for a fall that's everywhere" {
  expect find_segments(exchange(u64(each(0..10)), 3, [(everything, 70)], each_skew())) == []
}

test "among cells that differ by thousands, a fault stands out from a general fall" {
  cells = exchange(u64(each(0..10)), 3, [(everything, 70), (us_phones, 30)], each_skew())
  expect find_segments(cells) == [us_phones]
}

test "a large buyer's fault doesn't hide a smaller region's" {
  cells = exchange(u64(each(0..10)), 3, [(acme, 50), (eu, 0)], :by_label)
  expect find_segments(cells) == [eu, acme]
}

// Cells that differ only in their buyer, each with its usual and its current spending.
fn buyers_named(spending: [(Str, Int, Int)]) -> List<Text> {
  cells = spending.map(((buyer, usual, spend)) => {
    cell_of(Labels { region: "eu", device: "tv", format: "video", buyer }, usual, spend)
  })

  find_segments(cells).map(segment => segment.buyer else panic("only buyers differ"))
}

type Unit = Int where 1 <= it <= 1_000_000_000_000

test "a segment needs 2% of all rises and falls" (unit: Unit) {
  // The others move by 98 units, and none by enough to be named.
  names = List.filled_by(98, i => "other-{i}")
  others =
    List.filled_by(98, i => (names[i][..], 100 * unit, (if i % 2 == 0 { 90 } else { 110 }) * unit))
  for sign in [-1, 1] {
    edge = 100 * unit + sign * 20 * unit
    expect buyers_named(others + [("a", 100 * unit, edge)]) == ["a"]
    expect buyers_named(others + [("a", 100 * unit, edge - sign)]) == []
  }
}

test "a segment needs 10% of each earlier segment's change" (unit: Unit) {
  others: List<(Str, Int, Int)> = [
    ("a", 100 * unit, 0),
    ("b", 50 * unit, 0),
    ("steady", 9000 * unit, 9000 * unit),
  ]
  for sign in [-1, 1] {
    edge = 100 * unit + sign * 10 * unit
    expect buyers_named(others + [("c", 100 * unit, edge)]) == ["a", "b", "c"]
    expect buyers_named(others + [("c", 100 * unit, edge - sign)]) == ["a", "b"]
  }
}

test "a segment needs a fifth of its change beyond what the rest did" (unit: Unit) {
  // A fall is measured against the spending of both periods: a's is 50%, and the rest's is 40%.
  rest = ("rest", 700 * unit, 300 * unit)
  expect buyers_named([rest, ("a", 75 * unit, 25 * unit - 1)]) == ["a", "rest"]
  expect buyers_named([rest, ("a", 75 * unit, 25 * unit + 1)]) == []
  expect buyers_named([rest, ("a", 75 * unit, 25 * unit)]) == ["a", "rest"]
}

test "just a fifth is enough, for a rise or a fall" {
  expect buyers_named([("rest", 700, 300), ("a", 75, 25)]) == ["a", "rest"]
  expect buyers_named([("rest", 300, 700), ("a", 25, 75)]) == ["a", "rest"]
  expect buyers_named([("rest", 300, 700), ("a", 26, 75)]) == []
}

test "of six faults, the five largest are named" {
  faults: List<(Str, Int, Int)> = [
    ("a", 50, 0),
    ("b", 90, 0),
    ("c", 40, 0),
    ("d", 70, 0),
    ("e", 60, 0),
    ("f", 80, 0),
  ]
  expect buyers_named(faults + [("steady", 9000, 9000)]) == ["b", "f", "d", "e", "a"]
}

// One buyer's change. The higher `dilution` is, the smaller a share of their spending that is.
data Shift { amount: Int where 1 <= it <= 1000, dilution: u8, is_rise: Bool }

test "a buyer with a tenth of all rises and falls is left out only for five that are as large" (
  shifts: [Shift; 9],
) {
  names = List.filled_by(shifts.size, at => "{at}")
  var spending: List<(Str, Int, Int)> = [("steady", 1 << 40, 1 << 40)]
  for at, shift in shifts {
    low = shift.amount * shift.dilution
    high = low + shift.amount
    spending.push(
      if shift.is_rise { (names[at][..], low, high) } else { (names[at][..], high, low) }
    )
  }

  named = buyers_named(spending)
  amounts = Map.of_pairs(List.filled_by(shifts.size, at => (names[at], shifts[at].amount)))
  for name, amount in amounts {
    if 10 * amount >= shifts.sum(shift => shift.amount) and not named.has(name) {
      expect named.size == 5 and named.all(other => amounts[other] >= amount)
    }
  }
}

test "a mild change needs 10% of all rises and falls to take the place of a sharper one" (
  unit: Unit,
) {
  others: List<(Str, Int, Int)> = [
    ("a", 30 * unit, 0),
    ("b", 25 * unit, 0),
    ("c", 20 * unit, 0),
    ("d", 9 * unit, 0),
    ("e", 6 * unit, 0),
    ("steady", 90_000 * unit, 90_000 * unit),
  ]
  expect buyers_named(others + [("mild", 100 * unit, 90 * unit)]) == ["a", "b", "c", "d", "mild"]
  expect buyers_named(others + [("mild", 100 * unit, 90 * unit + 1)]) == ["a", "b", "c", "d", "e"]
}

test "a segment isn't named if one that was dropped cancels its change" {
  usual = Labels { region: "us", device: "tv", format: "video", buyer: "acme" }
  var cells: List<Cell> = [
    cell_of(usual, 90_000, 90_000),
    cell_of(Labels { ..usual, region: "eu" }, 9000, 8948),
    cell_of(Labels { ..usual, region: "eu", buyer: "new" }, 0, 48),
  ]
  expect find_segments(cells) == [Segment { buyer: "new" }, eu]

  gone = ["a", "b", "c", "d"]
  for buyer in gone { cells.push(cell_of(Labels { ..usual, buyer }, 100, 0)) }
  expect find_segments(cells) == gone.map(buyer => Segment { buyer })
}

// One combination's spending. A large one changes more than a small one, but less sharply.
data Drawn { labels: [Choice; 4], before: u8, now: u8, kind: Kind }
type Choice = Int where 0 <= it <= 2
type Kind = small | large | idle

fn cells_from(drawn: [Drawn]) -> List<Cell> {
  var cells = Map<Labels, Cell>()
  for each in drawn {
    [region, device, format, buyer] = each.labels
    labels = Labels { region: "{region}", device: "{device}", format: "{format}", buyer: "{buyer}" }
    cells[labels] = match each.kind {
      :small => cell_of(labels, each.before, each.now)
      :large => cell_of(labels, 10_000 + 4 * Int(each.before), 10_000 + 4 * Int(each.now))
      :idle => cell_of(labels, 0, 0)
    }
  }

  cells.values()
}

// A slow model of when a last segment is due, which tries each label of each cell.
fn expected_last(cells: [Cell], named: [Segment]) -> Segment? {
  Breakdown { parts, remainder, .. } = segments.break_down(cells, named)
  if not (1 <= named.size <= 4) { return none }
  if parts.any(part => part.traffic.change().abs() >= remainder.traffic.change().abs()) {
    return none
  }

  choices = cells.map(cell => Segment { region: cell.labels.region })
    + cells.map(cell => Segment { device: cell.labels.device })
    + cells.map(cell => Segment { format: cell.labels.format })
    + cells.map(cell => Segment { buyer: cell.labels.buyer })
  choices.first_where(choice => {
    within = segments.break_down(cells.filter(cell => choice.has(cell.labels)), named)
    spending_of(within.remainder) == spending_of(remainder)
      and within.parts.map(spending_of) != parts.map(spending_of)
  })
}

fn spending_of(sum: Sum) -> (i128, i128) {
  (sum.traffic.baseline.spend_micros, sum.traffic.current.spend_micros)
}

test "the largest change is never left as the remainder, if one label would name it" (
  drawn: [Drawn; 7],
) {
  for count in 0..=drawn.size {
    cells = cells_from(drawn[..count])
    expect expected_last(cells, find_segments(cells)) is none
  }
}

test "a last segment is added just when the model says, and the others stay as they are" (
  drawn: [Drawn; 7],
) {
  for count in 0..=drawn.size {
    cells = cells_from(drawn[..count])
    var expected = standouts(cells)
    if expected_last(cells, expected) is some(last) { expected.push(last) }
    expect find_segments(cells) == expected
  }
}

test "the remainder may be the fifth segment, but not a sixth" {
  gone: List<(Str, Int, Int)> = [("a", 50, 0), ("b", 40, 0), ("c", 30, 0), ("d", 20, 0)]
  rest: List<(Str, Int, Int)> = [("rest", 9000, 8900)]
  expect buyers_named(gone + rest) == ["a", "b", "c", "d", "rest"]
  expect buyers_named(gone + [("e", 10, 0)] + rest) == ["a", "b", "c", "d", "e"]
}

// The next two functions are a slow model of the search, which adds up all of the traffic again at
// each step. It takes the scores and the choice of what to drop from the code.
fn expected_sharpest(cells: [Cell], min_change: F64) -> Segment? {
  var whole = Movement {}
  for cell in cells { whole.add(cell) }

  var best: Segment? = none, best_score = 0.0
  for shape in all_shapes {
    var candidates = Map<Segment, Movement>()
    for cell in cells {
      candidates.get_or_insert(segment_of(cell.labels, shape), Movement {}).add(cell)
    }

    for segment, movement in candidates {
      if score_of(movement, whole, min_change) is some(score) and score > best_score {
        best = segment
        best_score = score
      }
    }
  }

  best
}

fn expected_standouts(cells: [Cell]) -> List<Segment> {
  all_movement = cells.sum(cell => cell.traffic.change().abs())
  noise = F64(all_movement) * 0.02
  var found = List<Segment>(), left = copy cells, min_change = noise
  while expected_sharpest(left, min_change) is some(segment) {
    change = left.filter(cell => segment.has(cell.labels)).sum(cell => cell.traffic.change())
    min_change = max(min_change, F64(change.abs()) * 0.1)
    left.retain(cell => not segment.has(cell.labels))
    found.push(segment)
  }

  loop {
    changes = segments.break_down(cells, found).parts.map(part => part.traffic.change().abs())
    canceled = changes.find_where(change => F64(change) < noise)
    if canceled is none and found.size <= 5 { return found }
    _ = found.remove(canceled else least_important(changes, all_movement))
  }
}

type Variety = Int where 1 <= it <= 7
type Percent = Int where 0 <= it <= 100

// The cells come in no order, and have so few amounts that many segments tie.
test "the search agrees with the model, through ties, overlaps and dropped segments" (
  seed: u64,
  variety: [Variety; 4],
  count: u8,
  percent_steady: Percent,
) {
  var rng = random.new(seed), cells = Map<Labels, Cell>()
  for _ in 0..count {
    names = variety.map(kinds => "{rng.below(kinds)}")
    labels = Labels { region: names[0], device: names[1], format: names[2], buyer: names[3] }
    usual = 100 * rng.below(3)
    cells[labels] = cell_of(
      labels,
      usual,
      if rng.below(100) < percent_steady { usual } else { 100 * rng.below(3) },
    )
  }

  expect standouts(cells.values()) == expected_standouts(cells.values())
}

fn exchange_with_faults(seed: u64, sizes: Sizes) -> List<Cell> {
  var rng = random.new(seed)
  steady = exchange(seed, 0, [])
  faults = List.filled_by(rng.below(12), _ => {
    labels = steady[rng.below(steady.size)].labels
    (segment_of(labels, all_shapes[rng.below(all_shapes.size)]), 50 * rng.below(5))
  })

  exchange(seed, rng.below(4), faults, sizes)
}

test "it agrees on exchanges with many faults" (seed: u64, sizes: Sizes) {
  cells = exchange_with_faults(seed, sizes)
  expect standouts(cells) == expected_standouts(cells)
}

test "whichever segments are dropped, the rest have the changes that the answer would show" (
  seed: u64,
) {
  cells = exchange_with_faults(seed, :similar)
  var rng = random.new(seed), found = concentrated_segments(cells, 0.0)
  while not found.is_empty() {
    drop_segment(edit found, rng.below(found.size))
    parts = segments.break_down(cells, found.map(it => it.segment())).parts
    expect found.map(it => it.change) == parts.map(part => part.traffic.change())
  }
}
