import server/private_rows { Private }
import ./state { Receipt, Server }
import ./timeline { Spend }
import ./timing { Sample, Timing }
import ./traffic { Labels, Row }

// Two servers, and the first seven minutes of five hours. The last hour is chosen.
type Host = a | b
type Hour = Int where 0 <= it <= 4
type Offset = Int where 0 <= it <= 6
data Slot { host: Host, hour: Hour, offset: Offset }

table Market | region: Str | buyer: Str {
  eu_acme    | "eu"        | "acme"
  eu_zed     | "eu"        | "zed"
  us_acme    | "us"        | "acme"
  us_zed     | "us"        | "zed"
}

// What a market spends in the chosen hour, from some minute on. If that's none, it has no row.
data Incident { market: Market, from: Offset, spend: u8? }

data World { noise: u16, incidents: List<Incident>, unreported: List<Slot> }

fn Slot.minute(self) -> Minute { Minute { number: @hour * 60 + @offset } }

fn Market.labels(self) -> Labels {
  Labels { region: @region, device: "tv", format: "video", buyer: @buyer }
}

fn World.spend(self, slot: Slot, market: Market) -> Int? {
  incident = @incidents.last_where(it => it.market == market and it.from <= slot.offset)
  if slot.hour == 4 and incident is some(it) { return it.spend.map(spend => Int(spend)) }

  usual = 50 + 30 * Int(slot.host)
  usual + (slot.minute().number + Int(market) + 1) * Int(@noise) % 11 % 4
}

fn World.stored(self, markets: [Market]) -> State {
  var state = State {}
  for host in Host.all {
    state.servers.put(host.name, Server { from: Minute { number: 0 }, until: none })
    for slot in List.filled_by(5 * 7, at => Slot { host, hour: at / 7, offset: at % 7 }) {
      if @unreported.has(slot) { continue }

      state.receipts.put((slot.minute(), host.name), Receipt {})
      rows = markets.filter_map(market => {
        Labels { region, device, format, buyer } = market.labels()
        spend_micros = try @spend(slot, market)
        Row { region, device, format, buyer, requests: 1, bids: 1, wins: 1, spend_micros }
      })

      for buyer, own in rows.group_by(row => row.buyer) {
        state.traffic.insert((slot.minute(), host.name, buyer), Private(buyer, own))
      }
    }
  }

  state
}

fn ask(state: State, buyer: Text?, region: Text?, minutes: Int) -> (Explanation?, List<Interval>?) {
  scope = Scope { viewer: access.fake_viewer(buyer), wanted: Segment { region } }
  periods = Periods { from: Minute { number: 240 }, minutes: 7, step: :hour, earlier: 4 }
  analyze(state, scope, comparison.compare(state, periods, scope), minutes)
}

// The next five functions are a slow model. timing.tests has one for what follows from the samples.
fn World.silent(self, hour: Hour, offset: Offset) -> List<Host> {
  Host.all.filter(host => @unreported.has(Slot { host, hour, offset }))
}

fn World.matching_hours(self, offset: Offset) -> List<Int> {
  if @silent(4, offset).size == 2 { return [] }
  complete = [0, 1, 2, 3].filter(hour => @silent(hour, offset).is_empty())
  if not complete.is_empty() { return complete }
  [0, 1, 2, 3].filter(hour => @silent(hour, offset) == @silent(4, offset))
}

fn World.samples(self, markets: [Market], until: Int = 7) -> List<Sample> {
  List
    .filled_by(until, offset => {
      hosts = Host.all.filter(host => not @silent(4, offset).has(host))
      by_hour = List.filled_by(5, hour => {
        i128(hosts.sum(host => markets.sum(it => @spend(Slot { host, hour, offset }, it) else 0)))
      })

      Sample {
        minute: Minute { number: 240 + offset },
        current: by_hour[4],
        matches: @matching_hours(offset).map(hour => by_hour[hour]),
      }
    })
    .filter(sample => not sample.matches.is_empty())
}

fn World.spend_until(self, markets: [Market], until: Int) -> Spend {
  baseline_micros = markets.sum(market => {
    twelfths = @samples([market], until).sum(it => Int(it.matches.sum()) * 12 / it.matches.size)
    twelfths.mul_div(1, 12, :half_even) else panic("it's small")
  })

  Spend { baseline_micros, current_micros: @samples(markets, until).sum(it => Int(it.current)) }
}

fn World.spend_between(self, markets: [Market], from: Int, until: Int) -> Spend? {
  if @samples([], from) == @samples([], until) { return none }

  (before, after) = (@spend_until(markets, from), @spend_until(markets, until))
  Spend {
    baseline_micros: after.baseline_micros - before.baseline_micros,
    current_micros: after.current_micros - before.current_micros,
  }
}

type Length = Int where 1 <= it <= 8

test "each part's timing and intervals agree with the model, and add up to its figures" (
  world: World,
  minutes: Length,
  is_narrowed: Bool,
) {
  region: Text? = if is_narrowed { "eu" } else { none }
  (some(explained), some(intervals)) = ask(world.stored(Market.all), none, region, minutes) else {
    expect world.samples([]) == []
    return
  }

  bounds = List.filled_by(7.ceil_div(minutes), at => (at * minutes, min((at + 1) * minutes, 7)))
  for at, (from, until) in bounds {
    offsets = List.filled_by(until - from, done => from + done)
    expect intervals[at].from.number == 240 + from
    expect intervals[at].minutes_compared == offsets.count(it => world.matching_hours(it) != [])
    expect intervals[at].missing_reports == offsets.sum(it => world.silent(4, it).size)
  }

  var left = Market.all.filter(market => region is none or region == market.region)
  var parts: List<(explanation.Figures, List<Spend?>, List<Market>)> = []
  parts.push((explained.total, intervals.map(it => it.total), left))
  for at, finding in explained.segments {
    own = left.filter(market => finding.labels.has(market.labels()))
    parts.push((finding.figures.value, intervals.map(it => it.segments.map(all => all[at])), own))
    left.retain(market => not own.has(market))
  }

  parts.push((explained.remainder, intervals.map(it => it.remainder), left))
  for (figures, spends, markets) in parts {
    expect figures.timing == timing.timing_of(world.samples(markets))
    expect spends == bounds.map(((from, until)) => world.spend_between(markets, from, until))
    expect spends.sum(it => it?.baseline_micros else 0) == figures.baseline.spend_micros
    expect spends.sum(it => it?.current_micros else 0) == figures.current.spend_micros
  }
}

test "a buyer gets just what an operator would, if nobody else had any traffic" (
  world: World,
  minutes: Length,
) {
  buyer = each("acme", "zed")
  alone = world.stored(Market.all.filter(market => market.buyer == buyer))
  expect ask(world.stored(Market.all), buyer, none, minutes) == ask(alone, none, none, minutes)
}
