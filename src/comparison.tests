import ./state { Receipt }

// A small world of three servers, and the first two minutes of four hours. The last hour is chosen.
type Host = a | b | c
type Buyer = acme | bolt
type Hour = Int where 0 <= it <= 3
type Offset = Int where 0 <= it <= 1
data Slot { host: Host, hour: Hour, offset: Offset }

data World {
  service_of_c: (Hour, Hour) = (0, 3),  // its first and last hours, while a and b serve throughout
  unreported: List<Slot> = [],
  sales: List<(Slot, Buyer, u16)> = [],
}

fn Slot.minute(self) -> Minute { Minute { number: @hour * 60 + @offset } }

fn World.owes(self, slot: Slot) -> Bool {
  slot.host is not :c or @service_of_c.0 <= slot.hour <= @service_of_c.1
}

fn World.is_missing(self, slot: Slot) -> Bool { @owes(slot) and @unreported.has(slot) }

fn World.spend(self, slot: Slot, buyer: Buyer) -> Int {
  100 + @sales.sum(sale => if sale.0 == slot and sale.1 == buyer { Int(sale.2) } else { 0 })
}

fn slots(hour: Hour, offset: Offset) -> List<Slot> {
  Host.all.map(host => Slot { host, hour, offset })
}

fn World.compare(self) -> Comparison {
  var state = State {}, reports = Map<(Minute, Text), List<Row>>()
  for host in Host.all {
    (first, last) = if host is :c { @service_of_c } else { (0, 3) }
    state.servers.put(host.name, Server {
      from: Minute { number: first * 60 },
      until: Minute { number: last * 60 + 60 },
    })
  }

  for hour in 0..=3 {
    for slot in slots(hour, 0) + slots(hour, 1) {
      if not @owes(slot) or @is_missing(slot) { continue }
      state.receipts.put((slot.minute(), slot.host.name), Receipt {})
      reports[(slot.minute(), slot.host.name)] =
        Buyer.all.map(buyer => sale(buyer, @spend(slot, buyer)))
    }
  }

  periods = Periods { from: Minute { number: 180 }, minutes: 2, step: :hour, earlier: 3 }
  compare(
    state,
    periods,
    (minute, server) => reports.get((minute, server)) else panic("that wasn't reported"),
  )
}

fn sale(buyer: Buyer, spend_micros: Int) -> Row {
  Row {
    region: "eu",
    device: "tv",
    format: "video",
    buyer: buyer.name,
    requests: 1,
    bids: 1,
    wins: 1,
    spend_micros,
  }
}

fn Comparison.spend_of(self, buyer: Buyer) -> (Int, Int) {
  cell = @cells.first_where(cell => cell.labels.buyer == buyer.name) else return (0, 0)
  (Int(cell.traffic.baseline.spend), Int(cell.traffic.current.spend))
}

// A slow model of a buyer's baseline and current spending, which shares no code with `compare`.
fn World.expected_spend(self, buyer: Buyer) -> (Int, Int) {
  var sixths_of_baseline = 0, current = 0
  for offset in 0..=1 {
    silent = slots(3, offset).filter(slot => @is_missing(slot)).map(slot => slot.host)
    var spends = List<Int>()
    for hour in 0..=3 {
      owed = slots(hour, offset).filter(slot => @owes(slot))
      has_gap = owed.any(slot => @is_missing(slot))
      fleet_differs = owed.size != slots(3, offset).count(slot => @owes(slot))
      if hour < 3 and (has_gap or (fleet_differs and not silent.is_empty())) { continue }
      spends.push(owed.filter(slot => not silent.has(slot.host)).sum(slot => @spend(slot, buyer)))
    }

    now = spends.pop() else panic("the chosen hour is never skipped")
    if spends.is_empty() { continue }
    current += now
    sixths_of_baseline += spends.sum() * 6 / spends.size
  }

  (sixths_of_baseline.mul_div(1, 6, :half_even) else panic("it's small"), current)
}

test "spending agrees with the model" (world: World) {
  comparison = world.compare()
  for buyer in Buyer.all {
    expect comparison.spend_of(buyer) == world.expected_spend(buyer)
  }
}

test "every missing report is listed, and no other" (world: World) {
  var expected = List<Gap>()
  for hour in 0..=3 {
    for host in Host.all {
      missing =
        [0, 1].map(offset => Slot { host, hour, offset }).filter(slot => world.is_missing(slot))
      last = missing.last() else continue
      expected.push(Gap {
        server: host.name,
        minutes: missing.size,
        first: missing[0].minute(),
        last: last.minute(),
      })
    }
  }

  gaps = world.compare().gaps
  expect gaps.size == expected.size and expected.all(gap => gaps.has(gap))
}

test "steady traffic shows no change, whichever reports are missing" (unreported: List<Slot>) {
  comparison = World { unreported }.compare()
  for cell in comparison.cells { expect cell.traffic.baseline == cell.traffic.current }
}

test "a gap in one earlier period leaves the others to compare with" {
  comparison = World { unreported: [Slot { host: :a, hour: 1, offset: 0 }] }.compare()
  expect comparison.minutes_compared == 2 and comparison.minutes_used == [2, 1, 2]
  expect comparison.spend_of(:acme) == (600, 600)
}
