import ./totals { Totals }

fn fall(region: Str, buyer: Str, spend: Int) -> Cell {
  labels = Labels { region, device: "phone", format: "video", buyer }
  Cell { labels, traffic: Compared { baseline: Totals { spend_micros: spend } } }
}

const cells: List<Cell> = [
  fall("eu", "acme", 1),
  fall("eu", "bolt", 20),
  fall("us", "acme", 300),
  fall("us", "bolt", 4000),
]

const eu = Segment { region: "eu" }
const us = Segment { region: "us" }
const acme = Segment { buyer: "acme" }

test "traffic in two segments goes to the first" {
  breakdown = break_down(cells, [eu, acme])
  expect breakdown.parts.map(part => part.traffic.change()) == [-21, -300]
  expect breakdown.remainder.traffic.change() == -4000
  expect breakdown.total.traffic.change() == -4321
}

test "a segment knows which earlier ones took from it" {
  expect overlapping(cells, [eu, acme, us], 0) == []
  expect overlapping(cells, [eu, acme, us], 1) == [eu]
  expect overlapping(cells, [eu, acme, us], 2) == [acme]
}

test "each of a segment's labels has to match" {
  whole = Segment { region: "eu", device: "phone", format: "video", buyer: "acme" }
  expect whole.has(cells[0].labels)
  for other in [
    Segment { ..whole, region: "x" },
    Segment { ..whole, device: "x" },
    Segment { ..whole, format: "x" },
    Segment { ..whole, buyer: "x" },
  ] {
    expect not other.has(cells[0].labels)
  }
}
