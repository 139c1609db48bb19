// The reports that a chosen minute is compared on, and the one walk over them: `Pairing.sources`
// gives each report its weight, and `Scope.rows_in` chooses its rows. A tally and a ledger both go
// by these, so they always see the same traffic. Each loops over the sources itself, and doesn't
// pass a closure, since its proof has to say which of them are done.
import ./access { Viewer }
import ./minutes { Minute }
import ./scaled { scale, Scaled }
import ./segments { Segment }
import ./state { Server, Share, State }
import ./totals { Compared }
import ./traffic { Labels, Row, spend_on }

// The traffic that's being looked into.
pub data Scope { viewer: Viewer, wanted: Segment }

pub spec fn Scope.has(self, labels: Labels) -> Bool {
  @viewer.may_see(labels.buyer) and @wanted.has(labels)
}

// Lends the rows that the question asks about. `shares` are those that the viewer may see.
pub fn Scope.rows_in(self, shares: [Share]) -> List<read Row> {
  from shares, self

  claim if every row in access.all_rows(shares) { @viewer.may_see(row.buyer) } {
    every row in result { @has(row.labels()) }
  }

  claim every labels: Labels {
    if @has(labels) {
      spend_in_rows(result, labels) == spend_on(access.all_rows(shares), labels)
    }
  }

  wants_all = @wanted == Segment {}  // Most questions have no filter, and are spared the test.
  var rows = List<read Row>()
  for share in shares {
    spec before = rows
    own_rows = access.read_rows(@viewer, share)
    for at, row in own_rows {
      invariant every each in rows {
        before.has(each) or (own_rows.has(each) and @wanted.has(each.labels()))
      }

      invariant every labels: Labels {
        if @has(labels) {
          spend_in_rows(rows, labels)
            == spend_in_rows(before, labels) + spend_on(own_rows[..at], labels)
        }
      }

      if wants_all or @wanted.has_borrowed(row.borrowed_labels()) { rows.push(row) }
    }
  }

  rows
}

pub spec fn spend_in_rows(rows: [read Row], labels: Labels) -> Int {
  rows.sum(row => if row.labels() == labels { row.spend_micros } else { 0 })
}

pub type Side = baseline | current

pub spec fn Side.spend_in(self, traffic: Compared) -> Int {
  if self is :current { traffic.current.spend_micros } else { traffic.baseline.spend_micros }
}

// Some of a minute's reports. `servers` are positions in the fleet.
pub data Reports { minute: Minute, servers: List<Int> }

pub spec fn Reports.spend(self, state: State, fleet: [(Text, Server)], labels: Labels) -> Int {
  claim result >= 0

  @servers.sum(at => if fleet.get(at) is some((name, _)) {
    state.reported_spend(@minute, name, labels)
  } else {
    0
  })
}

pub spec fn Reports.spends_no_less_than(
  self,
  others: [Reports],
  state: State,
  fleet: [(Text, Server)],
  labels: Labels,
) -> Bool {
  every other in others {
    @spend(state, fleet, labels) >= other.spend(state, fleet, labels)
  }
}

// The reports that a chosen minute is compared on. It's left out if it has no matches.
pub data Pairing { chosen: Reports, matches: List<Reports>, missing_reports: Int }

// What the minute gives to one side of a combination, in 840ths of a micro.
pub spec fn Pairing.scaled_spend(
  self,
  state: State,
  fleet: [(Text, Server)],
  side: Side,
  labels: Labels,
) -> Int {
  opaque
  if @matches.is_empty() { return 0 }
  if side is :current { return scale * @chosen.spend(state, fleet, labels) }
  scale / @matches.size * @matches.sum(reports => reports.spend(state, fleet, labels))
}

pub spec fn scaled_spend_of(pairings: [Pairing], state: State, side: Side, labels: Labels) -> Int {
  pairings.sum(pairing => pairing.scaled_spend(state, state.servers.entries(), side, labels))
}

// One server's report, and its weight. `match_at` is its position among the pairing's matches, or
// none if it's for the chosen minute.
pub data Source { minute: Minute, server: Int, match_at: Int?, weight: Scaled }

pub fn Source.side(self) -> Side {
  if @match_at is none { :current } else { :baseline }
}

pub inline fn Source.shares(
  self,
  state: State,
  fleet: [(Text, Server)],
  scope: Scope,
) -> List<Share> {
  access.visible_shares(state, scope.viewer, @minute, fleet[@server].0)
}

pub spec fn Source.scaled_spend(
  self,
  state: State,
  fleet: [(Text, Server)],
  side: Side,
  labels: Labels,
) -> Int {
  (name, _) = fleet.get(@server) else return 0
  if side == @side() { i128(@weight) * state.reported_spend(@minute, name, labels) } else { 0 }
}

pub spec fn scaled_spend_in(sources: [Source], state: State, side: Side, labels: Labels) -> Int {
  sources.sum(source => source.scaled_spend(state, state.servers.entries(), side, labels))
}

// The chosen minute counts in full, and the matches share the baseline equally.
pub fn Pairing.sources(self) -> List<Source> {
  claim every state: State {
    every side: Side {
      every labels: Labels {
        scaled_spend_in(result, state, side, labels)
          == @scaled_spend(state, state.servers.entries(), side, labels)
      }
    }
  }

  claim every source in result {
    if source.side() is :current {
      source.weight == scaled.one and @chosen.servers.has(source.server)
    } else {
      @matches.any(it => it.servers.has(source.server))
    }
  }

  if @matches.is_empty() { return [] }

  var sources = @chosen.sources(match_at: none, weight: scaled.one)
  weight = scaled.weight_in_mean_of(@matches.size)
  for at, reports in @matches {
    invariant every state: State {
      every labels: Labels {
        fleet = state.servers.entries()
        scaled_spend_in(sources, state, :current, labels)
            == scale * @chosen.spend(state, fleet, labels)
          and scaled_spend_in(sources, state, :baseline, labels)
            == i128(weight) * @matches[..at].sum(each => each.spend(state, fleet, labels))
      }
    }

    sources.append(reports.sources(match_at: at, weight: weight))
  }

  sources
}

fn Reports.sources(self, match_at: Int?, weight: Scaled) -> List<Source> {
  claim every state: State {
    every side: Side {
      every labels: Labels {
        spend = @spend(state, state.servers.entries(), labels)
        scaled_spend_in(result, state, side, labels)
          == if (side is :current) == (match_at is none) { i128(weight) * spend } else { 0 }
      }
    }
  }

  claim every source in result {
    source.match_at == match_at and source.weight == weight and @servers.has(source.server)
  }

  var sources = List<Source>()
  for done, server in @servers {
    invariant every state: State {
      every side: Side {
        every labels: Labels {
          so_far = Reports { ..self, servers: @servers[..done] }
          spend = so_far.spend(state, state.servers.entries(), labels)
          scaled_spend_in(sources, state, side, labels)
            == if (side is :current) == (match_at is none) { i128(weight) * spend } else { 0 }
        }
      }
    }

    sources.push(Source { minute: @minute, server, match_at, weight })
  }

  sources
}
