import server/private_rows { Private }
import ./access
import ./explanation { Explanation }
import ./scaled { Scaled }
import ./segments { Segment }
import ./series
import ./state { Receipt, Server }
import ./timing { Sample }
import ./totals { Compared, Totals }
import ./traffic { Row }

// A small world of three servers, and the first two minutes of four hours. The last hour is chosen.
type Host = a | b | c
type Buyer = acme | bolt
type Hour = Int where 0 <= it <= 3
type Offset = Int where 0 <= it <= 1
data Slot { host: Host, hour: Hour, offset: Offset }

// Traffic on top of what's usual in a slot.
data Extra { slot: Slot, buyer: Buyer, requests: u16, lost_bids: u8, wins: u8, spend: u16 }

data World {
  service_of_c: (Hour, Hour) = (0, 3),  // its first and last hours, while a and b serve throughout
  unreported: List<Slot> = [],
  extras: List<Extra> = [],
  idle: List<(Slot, Buyer)> = [],  // The slot's report has no row for that buyer.
}

fn Slot.minute(self) -> Minute { Minute { number: @hour * 60 + @offset } }

fn World.owes(self, slot: Slot) -> Bool {
  slot.host is not :c or @service_of_c.0 <= slot.hour <= @service_of_c.1
}

fn World.is_missing(self, slot: Slot) -> Bool { @owes(slot) and @unreported.has(slot) }

fn World.row(self, slot: Slot, buyer: Buyer) -> Row? {
  if @idle.has((slot, buyer)) { return none }

  extras = @extras.filter(extra => extra.slot == slot and extra.buyer == buyer)
  size = 1 + 10 * Int(slot.host)  // so that one server's report can't pass for another's
  Row {
    region: "eu",
    device: "tv",
    format: "video",
    buyer: buyer.name,
    requests: 1000 * size + extras.sum(extra => Int(extra.requests)),
    bids: 70 * size + extras.sum(extra => Int(extra.lost_bids) + extra.wins),
    wins: 9 * size + extras.sum(extra => Int(extra.wins)),
    spend_micros: 100 * size + extras.sum(extra => Int(extra.spend)),
  }
}

fn slots(hour: Hour, offset: Offset) -> List<Slot> {
  Host.all.map(host => Slot { host, hour, offset })
}

fn World.stored(self) -> State {
  var state = State {}
  for host in Host.all {
    (first, last) = if host is :c { @service_of_c } else { (0, 3) }
    state.servers.put(host.name, Server {
      from: Minute { number: first * 60 },
      until: Minute { number: last * 60 + 60 },
    })
  }

  for hour in 0..=3 {
    for slot in slots(hour, 0) + slots(hour, 1) {
      if not @owes(slot) or @is_missing(slot) { continue }
      rows = Buyer.all.filter_map(buyer => @row(slot, buyer))
      put_report(edit state, slot.minute(), slot.host.name, rows)
    }
  }

  state
}

fn World.compare(self, asker: Buyer? = none) -> Comparison {
  periods = Periods { from: Minute { number: 180 }, minutes: 2, step: :hour, earlier: 3 }
  compare(@stored(), periods, all_traffic_of(asker?.name))
}

fn all_traffic_of(buyer: Text?) -> Scope {
  Scope { viewer: access.fake_viewer(buyer), wanted: Segment {} }
}

fn put_report(edit state: State, minute: Minute, server: Str, rows: [Row]) {
  state.receipts.put((minute, server), Receipt {})
  for row in rows {
    state.traffic.insert((minute, server, row.buyer), Private(row.buyer, [row]))
  }
}

fn Comparison.traffic_of(self, buyer: Buyer) -> Compared {
  @cells.first_where(cell => cell.labels.buyer == buyer.name)?.traffic else Compared {}
}

// The next six functions are a slow model, which shares no code with `compare`.
fn World.silent_hosts(self, offset: Offset) -> List<Host> {
  slots(3, offset).filter(slot => @is_missing(slot)).map(slot => slot.host)
}

fn World.is_complete_match(self, hour: Hour, offset: Offset) -> Bool {
  owed = slots(hour, offset).filter(slot => @owes(slot))
  owed_now = slots(3, offset).count(slot => @owes(slot))
  silent = @silent_hosts(offset).size
  has_gap = owed.any(slot => @is_missing(slot))
  not has_gap and silent < owed_now and (silent == 0 or owed.size == owed_now)
}

fn World.is_partial_match(self, hour: Hour, offset: Offset) -> Bool {
  (then, now) = (slots(hour, offset), slots(3, offset))
  then.map(slot => @owes(slot)) == now.map(slot => @owes(slot))
    and then.all(slot => not @is_missing(slot) or @silent_hosts(offset).has(slot.host))
    and now.any(slot => @owes(slot) and not @is_missing(slot))
}

fn World.is_in_baseline(self, hour: Hour, offset: Offset) -> Bool {
  if [0, 1, 2].any(other => @is_complete_match(other, offset)) {
    @is_complete_match(hour, offset)
  } else {
    @is_partial_match(hour, offset)
  }
}

// Returns a buyer's baseline and current amounts of one measure, in sixths.
fn World.sixths(self, buyer: Buyer, measure: fn(Row) -> Int) -> [Int; 2] {
  var baseline = 0, current = 0
  for offset in 0..=1 {
    hours = [0, 1, 2].filter(hour => @is_in_baseline(hour, offset))
    if hours.is_empty() { continue }

    by_hour = List.filled_by(4, hour => {
      counted =
        slots(hour, offset).filter(slot => @owes(slot) and not @silent_hosts(offset).has(slot.host))
      counted.filter_map(slot => @row(slot, buyer)).sum(row => measure(row))
    })

    baseline += hours.sum(hour => by_hour[hour]) * 6 / hours.size
    current += by_hour[3] * 6
  }

  [baseline, current]
}

fn World.expected_traffic(self, buyer: Buyer) -> Compared {
  sides = List.filled_by(2, side => Totals {
    requests: Scaled(@sixths(buyer, row => row.requests)[side] * scale / 6),
    bids: Scaled(@sixths(buyer, row => row.bids)[side] * scale / 6),
    wins: Scaled(@sixths(buyer, row => row.wins)[side] * scale / 6),
    spend_micros: @sixths(buyer, row => row.spend_micros)[side].mul_div(1, 6, :half_even)
      else panic("it's small"),
  })

  Compared { baseline: sides[0], current: sides[1] }
}

// The same model, a minute at a time.
fn World.expected_samples(self, buyers: [Buyer]) -> List<Sample> {
  [0, 1].filter_map(offset => {
    hours = [2, 1, 0].filter(hour => @is_in_baseline(hour, offset))
    if hours.is_empty() { return none }

    by_hour = List.filled_by(4, hour => {
      counted =
        slots(hour, offset).filter(slot => @owes(slot) and not @silent_hosts(offset).has(slot.host))
      rows = counted.flat_map(slot => buyers.filter_map(buyer => @row(slot, buyer)))
      rows.sum(row => i128(row.spend_micros))
    })

    Sample {
      minute: Minute { number: 180 + offset },
      current: by_hour[3],
      matches: hours.map(hour => by_hour[hour]),
    }
  })
}

// The same model, a server at a time.
fn World.expected_servers(self, buyers: [Buyer]) -> List<ServerSpend> {
  in_service =
    Host.all.filter(host => [0, 1, 2, 3].any(hour => @owes(Slot { host, hour, offset: 0 })))
  in_service.map(host => {
    var sixths = 0, current = 0
    for offset in 0..=1 {
      hours = [0, 1, 2].filter(hour => @is_in_baseline(hour, offset))
      if hours.is_empty() or @silent_hosts(offset).has(host) { continue }

      by_hour = List.filled_by(4, hour => {
        slot = Slot { host, hour, offset }
        if @owes(slot) {
          buyers.sum(buyer => Int(@row(slot, buyer)?.spend_micros else 0))
        } else {
          0
        }
      })

      sixths += hours.sum(hour => by_hour[hour]) * 6 / hours.size
      current += by_hour[3]
    }

    baseline = sixths.mul_div(1, 6, :half_even) else panic("it's small")
    ServerSpend { server: host.name, baseline_micros: baseline, current_micros: current }
  })
}

fn expect_samples(world: World, comparison: Comparison) {
  named = [Segment { buyer: "bolt" }, Segment { region: "eu" }]
  points = series.follow(world.stored(), all_traffic_of(none), comparison, named)
  expect series.samples(points, :total) == world.expected_samples(Buyer.all)
  expect series.samples(points, :segment(0)) == world.expected_samples([:bolt])
  expect series.samples(points, :segment(1)) == world.expected_samples([:acme])
  expect series.samples(points, :remainder) == world.expected_samples([])

  spendings = points.filter_map(point => point.spending)
  for at, buyer in [Buyer.bolt, Buyer.acme] {
    expect spendings.sum(spending => spending.baseline.segments[at])
      == world.expected_traffic(buyer).baseline.spend_micros
  }
}

fn expect_agreement(world: World) {
  comparison = world.compare()
  expect_samples(world, comparison)
  expect comparison.servers == world.expected_servers(Buyer.all)
  expect comparison.servers.sum(it => it.current_micros)
    == comparison.cells.sum(it => it.traffic.current.spend_micros)
  for buyer in Buyer.all {
    expect comparison.traffic_of(buyer) == world.expected_traffic(buyer)

    own_cells = comparison.cells.filter(cell => cell.labels.buyer == buyer.name)
    own_servers = world.expected_servers([buyer])
    expect world.compare(buyer)
      == Comparison { ..comparison, cells: own_cells, servers: own_servers }
  }

  (hours, offsets) = ([2, 1, 0], [0, 1])
  expect comparison.minutes_used
    == hours.map(hour => offsets.count(offset => world.is_in_baseline(hour, offset)))
  expect comparison.minutes_compared
    == offsets.count(offset => hours.any(hour => world.is_in_baseline(hour, offset)))
}

test "requests, bids, wins, spending and the minutes used agree with the model" (world: World) {
  expect_agreement(world)
}

test "they agree whichever reports are missing from two matching minutes" {
  all = slots(2, 0) + slots(3, 0)
  expect_agreement(World {
    service_of_c: (each(0, 3), each(2, 3)),
    unreported: all.filter(_ => each(true, false)),
    extras: all.map(slot => Extra {
      slot,
      buyer: :acme,
      requests: 7,
      lost_bids: 3,
      wins: 1,
      spend: 5,
    }),
  })
}

test "they agree whichever reports are missing from three, when the fourth has none" {
  all = slots(1, 0) + slots(2, 0) + slots(3, 0)
  expect_agreement(World {
    service_of_c: each((0, 3), (2, 3), (0, 1)),
    unreported: slots(0, 0) + all.filter(_ => each(true, false)),
    extras: all.map(slot => Extra {
      slot,
      buyer: :acme,
      requests: 7,
      lost_bids: 3,
      wins: 1,
      spend: u16(5 * slot.hour),
    }),
  })
}

test "every missing report is listed, and no other" (world: World) {
  var expected = List<Gap>()
  for hour in 0..=3 {
    for host in Host.all {
      missing =
        [0, 1].map(offset => Slot { host, hour, offset }).filter(slot => world.is_missing(slot))
      last = missing.last() else continue
      expected.push(Gap {
        server: host.name,
        minutes: missing.size,
        first: missing[0].minute(),
        last: last.minute(),
      })
    }
  }

  gaps = world.compare().gaps
  expect gaps.size == expected.size and expected.all(gap => gaps.has(gap))
}

test "steady traffic shows no change, whichever reports are missing" (unreported: List<Slot>) {
  comparison = World { unreported }.compare()
  for cell in comparison.cells { expect cell.traffic.baseline == cell.traffic.current }
  for server in comparison.servers { expect server.baseline_micros == server.current_micros }
}

test "a server is listed just if it's in service in some minute of one of the periods" {
  edges = [-1, 0, 1, 2, 59, 60, 61, 62, 119, 120, 121, 122, 123]
  var state = State {}, expected = List<Text>()
  for from in edges {
    for until in edges.filter(end => end >= from).map(end => some(end)) + [none] {
      name = "{from} until {until else 999}"
      state.servers.put(name, Server {
        from: Minute { number: from },
        until: until.map(number => Minute { number }),
      })

      if [0, 1, 60, 61, 120, 121].any(it => from <= it < (until else 999)) { expected.push(name) }
    }
  }

  periods = Periods { from: Minute { number: 120 }, minutes: 2, step: :hour, earlier: 2 }
  expect compare(state, periods, all_traffic_of(none)).servers.map(it => it.server)
    == expected.sorted()
}

test "a gap in one earlier period leaves the others to compare with" {
  comparison = World { unreported: [Slot { host: :a, hour: 1, offset: 0 }] }.compare()
  expect comparison.minutes_compared == 2 and comparison.minutes_used == [2, 1, 2]
  Compared { baseline, current } = comparison.traffic_of(:acme)
  expect baseline.spend_micros == 6600 and current.spend_micros == 6600
}

test "the baseline is the mean of any number of earlier periods" {
  earlier = each(1..=8)
  var state = State {}
  state.servers.put("a", Server { from: Minute { number: 0 }, until: none })
  for hour in 0..=8 {
    state.receipts.put((Minute { number: hour * 60 }, "a"), Receipt {})
  }

  // Spending was 2 micros an hour ago, 4 the hour before, and so on.
  usual = World {}.row(Slot { host: :a, hour: 0, offset: 0 }, :acme) else panic("nobody is idle")
  for hour in 0..=8 {
    put_report(edit state, Minute { number: hour * 60 }, "a", [
      Row { ..usual, spend_micros: 16 - 2 * hour },
    ])
  }

  periods = Periods { from: Minute { number: 480 }, minutes: 1, step: :hour, earlier }
  comparison = compare(state, periods, all_traffic_of(none))

  Compared { baseline, current } = comparison.traffic_of(:acme)
  expect baseline == Totals { ..current, spend_micros: earlier + 1 }
}

data Demand { lost: u16, wins: u8 }

// The claims begin after the baseline's spending is rounded, which moves its price a little.
test "while each buyer's price holds, any figure's price is only rounding" (
  prices: [u32; 2],
  hours: [[Demand; 2]; 4],
) {
  var state = State {}
  state.servers.put("a", Server { from: Minute { number: 0 }, until: none })
  for hour, demands in hours {
    put_report(edit state, Minute { number: hour * 60 }, "a", Buyer.all.map(buyer => {
      Demand { lost, wins } = demands[Int(buyer)]
      Row {
        region: "eu",
        device: "tv",
        format: "video",
        buyer: buyer.name,
        requests: Int(lost) + wins,
        bids: wins,
        wins,
        spend_micros: Int(wins) * prices[Int(buyer)],
      }
    }))
  }

  periods = Periods { from: Minute { number: 180 }, minutes: 1, step: :hour, earlier: 3 }
  cells = compare(state, periods, all_traffic_of(none)).cells

  // Half a micro is lost in the split, and half in the baseline, which grows as the wins do.
  half_micros = cells
    .map(cell => cell.traffic)
    .filter(traffic => traffic.baseline.wins > 0)
    .sum(traffic => 1.0 + F64(i128(traffic.current.wins)) / F64(i128(traffic.baseline.wins)))

  Explanation { total, segments: findings, remainder } = explanation.explain(cells)
  for figures in findings.map(finding => finding.figures.value) + [total, remainder] {
    expect F64(2 * figures.change_micros.price.abs()) <= half_micros
  }
}

test "a stored report still counts with a label that would now be refused" {
  label = each("e\u{7f}", "e\u{80}", "e\u{9f}")
  usual = World {}.row(Slot { host: :a, hour: 0, offset: 0 }, :acme) else panic("nobody is idle")
  var state = State {}
  state.servers.put("a", Server { from: Minute { number: 0 }, until: none })
  put_report(edit state, Minute { number: 0 }, "a", [
    Row { ..usual, region: label, device: label, format: label, buyer: label },
  ])
  put_report(edit state, Minute { number: 60 }, "a", [])

  periods = Periods { from: Minute { number: 60 }, minutes: 1, step: :hour, earlier: 1 }
  cells = compare(state, periods, all_traffic_of(label)).cells
  expect cells.map(cell => cell.traffic.change()) == [-100]
}
