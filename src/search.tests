// These tests plant a fault in a made-up exchange, and expect the search to name just that.
import random
import ./totals { Compared, Totals }

// Builds 180 cells of uneven sizes. Each fault multiplies its segment's spending by a percentage,
// and then each cell moves by up to `noise` percent.
fn exchange(seed: u64, noise: Int, faults: [(Segment, Int)]) -> List<Cell> {
  var rng = random.new(seed), cells = List<Cell>()
  for region in ["eu", "us", "asia", "africa"] {
    for device in ["phone", "desktop", "tv"] {
      for format in ["video", "banner", "native"] {
        for buyer in ["acme", "bolt", "core", "dash", "echo"] {
          labels = Labels { region, device, format, buyer }
          usual = 1_000_000 * (2 + rng.below(5))
          var spend = usual * (100 - noise + rng.below(2 * noise + 1)) / 100
          for (segment, percent) in faults {
            if segment.has(labels) { spend = spend * percent / 100 }
          }

          cells.push(cell_of(labels, usual, spend))
        }
      }
    }
  }

  cells
}

fn cell_of(labels: Labels, usual: Int, spend: Int) -> Cell {
  Cell {
    labels,
    traffic: Compared { baseline: Totals { spend: usual }, current: Totals { spend } },
  }
}

fn each_segment() -> Segment {
  Segment {
    region: each(none, some("us")),
    device: each(none, some("tv")),
    format: each(none, some("video")),
    buyer: each(none, some("core")),
  }
}

const one_cell = Segment { region: "us", device: "tv", format: "video", buyer: "core" }
const everything = Segment {}
const eu = Segment { region: "eu" }
const acme = Segment { buyer: "acme" }
const us_phones = Segment { region: "us", device: "phone" }

test "a fault in any one, two or three labels is found through noise" {
  fault = each_segment()
  if fault == everything or fault == one_cell { return }
  for seed in 0..5 {
    for percent in [0, 50, 200] {
      expect find_segments(exchange(u64(seed), 3, [(fault, percent)])).first() == fault
      expect find_segments(exchange(u64(seed), 0, [(fault, percent)])) == [fault]
    }
  }
}

test "noise isn't named beside a fault" {
  expect find_segments(exchange(u64(each(0..50)), 5, [(us_phones, 40)])) == [us_phones]
}

test "a small fall is found when nothing else moves" {
  expect find_segments(exchange(1, 0, [(eu, 99)])) == [eu]
}

test "a change that's everywhere, or nowhere, has no segment" {
  expect find_segments(exchange(1, 0, [(everything, each(0, 70, 100, 130))])) == []
  expect find_segments(exchange(u64(each(0..10)), 3, [(everything, 70)])) == []
  expect find_segments([]) == []
}

test "a fault stands out from a general fall" {
  expect find_segments(exchange(u64(each(0..20)), 3, [(everything, 70), (us_phones, 30)]))
    == [us_phones]
}

test "two faults that overlap are both found" {
  expect find_segments(exchange(u64(each(0..20)), 3, [(eu, 50), (acme, 0)])) == [acme, eu]
}

test "a fall is found though a rise hides it from the total" {
  us = Segment { region: "us" }
  expect find_segments(exchange(u64(each(0..20)), 3, [(eu, 50), (us, 150)])) == [eu, us]
}

test "a new buyer is named by that label alone" {
  labels = Labels { region: "eu", device: "tv", format: "video", buyer: "new" }
  expect find_segments(exchange(1, 0, []) + [cell_of(labels, 0, 500)]) == [Segment { buyer: "new" }]
}
