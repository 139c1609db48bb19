// Adds up the reports that have been chosen for a comparison.
import ./access
import ./pairings { Pairing, Reports, Scope, Side }
import ./segments
import ./state { Server, Share, State }
import ./totals { Cell, Compared, count_scale, Totals }
import ./traffic { Labels, Row, spend_on }

pub data ServerSpend { server: Text, baseline: i128 = 0, current: i128 = 0 }

// The same traffic, by its labels and by its server's position in the fleet. Here spending is in
// 840ths too.
pub data Tally { cells: Map<Labels, Compared>, servers: List<ServerSpend> }

pub fn Tally.new(fleet: [(Text, Server)]) -> Tally {
  claim is_balanced(result)

  Tally { cells: Map(), servers: fleet.map(((name, _)) => ServerSpend { server: name }) }
}

pub spec fn is_within(tally: Tally, scope: Scope) -> Bool {
  every labels, _ in tally.cells { scope.has(labels) }
}

pub spec fn change_at(tally: Tally, labels: Labels) -> Int {
  if tally.cells.get(labels) is some(sum) { segments.change_in(sum) } else { 0 }
}

pub spec fn spend_at(tally: Tally, side: Side, labels: Labels) -> Int {
  if tally.cells.get(labels) is some(sum) { side.spend_in(sum) } else { 0 }
}

// Whether one side's spending on the labels grew by `amount`, and the other's stayed the same.
spec fn has_gained(tally: Tally, before: Tally, labels: Labels, side: Side, amount: Int) -> Bool {
  baseline = spend_at(tally, :baseline, labels) - spend_at(before, :baseline, labels)
  current = spend_at(tally, :current, labels) - spend_at(before, :current, labels)
  (baseline, current) == if side is :baseline { (amount, 0) } else { (0, amount) }
}

spec fn current_in_cells(tally: Tally) -> Int { tally.cells.values().sum(sum => sum.current.spend) }

spec fn has_whole_cells(tally: Tally) -> Bool {
  every _, sum in tally.cells { sum.current.spend % count_scale == 0 }
}

// Whether the servers have the same current spending as the cells, and rounding won't change it.
pub spec fn is_balanced(tally: Tally) -> Bool {
  opaque
  tally.servers.sum(spend => spend.current) == current_in_cells(tally)
    and has_whole_cells(tally)
    and every spend in tally.servers { spend.current % count_scale == 0 }
}

// Whether the cells' current spending grew by `micros`, if it's that side's, and is still whole.
spec fn has_gained_in_all(
  tally: Tally,
  before: Tally,
  side: Side,
  weight: Int,
  micros: Int,
) -> Bool {
  gain = if side is :current { count_scale * micros } else { 0 }
  if (side is :baseline or weight == count_scale) and has_whole_cells(before) {
    has_whole_cells(tally) and current_in_cells(tally) == current_in_cells(before) + gain
  }
}

// Adds one of the chosen minutes, and the mean of its earlier matches.
pub fn add_minute(
  edit tally: Tally,
  state: State,
  fleet: [(Text, Server)],
  scope: Scope,
  pairing: Pairing,
) {
  claim if state.is_filed_by_label() and is_within(old tally, scope) { is_within(tally, scope) }
  claim every labels: Labels {
    every side: Side {
      if state.is_filed_by_label() and scope.has(labels) {
        spend_at(tally, side, labels) - spend_at(old tally, side, labels)
          == pairing.spend(state, fleet, side, labels)
      }
    }
  }

  claim if is_balanced(old tally) { is_balanced(tally) }

  // A server gets nothing on a side that has none of its reports.
  claim tally.servers.size == old tally.servers.size
  claim every at, spend in tally.servers {
    before = (old tally.servers)[at]
    spend.server == before.server
      and (spend.current == before.current or pairing.chosen.servers.has(at))
      and (spend.baseline == before.baseline or pairing.matches.any(it => it.servers.has(at)))
  }

  // A minute adds no fall unless it has less spending than one of its matches.
  claim every labels: Labels {
    if state.is_filed_by_label()
        and scope.has(labels)
        and pairing.chosen.spends_no_less_than(pairing.matches, state, fleet, labels) {
      change_at(tally, labels) >= change_at(old tally, labels)
    }
  }

  Pairing { chosen, matches, .. } = pairing
  add_reports(edit tally, state, fleet, scope, chosen, :current, count_scale)

  weight = count_scale / matches.size
  for done, reports in matches {
    invariant every labels: Labels {
      if state.is_filed_by_label() and scope.has(labels) {
        spend_at(tally, :current, labels) - spend_at(old tally, :current, labels)
            == count_scale * chosen.spend(state, fleet, labels)
          and spend_at(tally, :baseline, labels) - spend_at(old tally, :baseline, labels)
            == weight * matches[..done].sum(each => each.spend(state, fleet, labels))
      }
    }

    invariant every labels: Labels {
      if state.is_filed_by_label()
          and scope.has(labels)
          and chosen.spends_no_less_than(matches, state, fleet, labels) {
        change_at(tally, labels) - change_at(old tally, labels)
          >= (count_scale - done * weight) * chosen.spend(state, fleet, labels)
      }
    }

    add_reports(edit tally, state, fleet, scope, reports, :baseline, weight)
  }
}

fn add_reports(
  edit tally: Tally,
  state: State,
  fleet: [(Text, Server)],
  scope: Scope,
  reports: Reports,
  side: Side,
  weight: Int,
) {
  claim if state.is_filed_by_label() and is_within(old tally, scope) { is_within(tally, scope) }
  claim every labels: Labels {
    if state.is_filed_by_label() and scope.has(labels) {
      has_gained(tally, old tally, labels, side, weight * reports.spend(state, fleet, labels))
    }
  }

  claim if is_balanced(old tally) and (side is :baseline or weight == count_scale) {
    is_balanced(tally)
  }

  claim tally.servers.size == old tally.servers.size
  claim every at, spend in tally.servers {
    before = (old tally.servers)[at]
    spend.server == before.server
      and (spend.current == before.current or (side is :current and reports.servers.has(at)))
      and (spend.baseline == before.baseline or (side is :baseline and reports.servers.has(at)))
  }

  for done, server in reports.servers {
    invariant every labels: Labels {
      if state.is_filed_by_label() and scope.has(labels) {
        so_far = Reports { ..reports, servers: reports.servers[..done] }
        has_gained(tally, old tally, labels, side, weight * so_far.spend(state, fleet, labels))
      }
    }

    shares = access.visible_shares(state, scope.viewer, reports.minute, fleet[server].0)
    spent = add_shares(edit tally, scope, shares, side, weight)
    match side {
      :baseline => tally.servers[server].baseline += spent * weight
      :current => tally.servers[server].current += spent * weight
    }
  }
}

// This and `add_rows` return the micros that were spent in the scope, before they're weighted.
fn add_shares(edit tally: Tally, scope: Scope, shares: [Share], side: Side, weight: Int) -> i128 {
  spec rows = access.all_rows(shares)
  claim if is_within(old tally, scope) and every row in rows { scope.viewer.may_see(row.buyer) } {
    is_within(tally, scope)
  }

  claim every labels: Labels {
    if scope.has(labels) {
      has_gained(tally, old tally, labels, side, weight * spend_on(rows, labels))
    }
  }

  claim has_gained_in_all(tally, old tally, side, weight, result)

  var spent: i128 = 0
  for done, share in shares {
    invariant every labels: Labels {
      if scope.has(labels) {
        has_gained(
          tally,
          old tally,
          labels,
          side,
          weight * spend_on(access.all_rows(shares[..done]), labels),
        )
      }
    }

    proof access.next_share_adds_its_spend(shares, done)
    spent += add_rows(edit tally, scope, access.read_rows(scope.viewer, share), side, weight)
  }

  spent
}

fn add_rows(edit tally: Tally, scope: Scope, rows: [Row], side: Side, weight: Int) -> i128 {
  claim if is_within(old tally, scope) and every row in rows { scope.viewer.may_see(row.buyer) } {
    is_within(tally, scope)
  }

  claim every labels: Labels {
    if scope.has(labels) {
      has_gained(tally, old tally, labels, side, weight * spend_on(rows, labels))
    }
  }

  claim has_gained_in_all(tally, old tally, side, weight, result)

  var spent: i128 = 0
  for row in rows {
    labels = row.labels()
    if not scope.wanted.has(labels) { continue }

    spent += row.spend_micros
    edit sum = tally.cells.get_or_insert(labels, Compared {})
    match side {
      :baseline => sum.baseline.add(weighted(row, weight))
      :current => sum.current.add(weighted(row, weight))
    }
  }

  spent
}

fn weighted(row: Row, weight: i128) -> Totals {
  Totals {
    requests: row.requests * weight,
    bids: row.bids * weight,
    wins: row.wins * weight,
    spend: row.spend_micros * weight,
  }
}

// This moves the labels, since there's no room for a second copy of them.
pub fn cells_of(take tally: Tally) -> List<Cell> {
  claim every cell in result { tally.cells.has(cell.labels) }
  claim result.all_distinct(cell => cell.labels)
  claim every cell in result {
    every side: Side {
      side.spend_in(cell.traffic) == totals.nearest_whole(spend_at(tally, side, cell.labels))
    }
  }

  claim if is_balanced(tally) {
    count_scale * result.sum(cell => cell.traffic.current.spend)
      == tally.servers.sum(spend => spend.current)
  }

  // Rounding never makes a fall.
  claim every cell in result {
    if segments.change_in(cell.traffic) < 0 { change_at(tally, cell.labels) < 0 }
  }

  // This frees the map, so it has to come before the cells take up room.
  entries = tally.cells.into_list()
  var cells = List<Cell>()
  cells.reserve(entries.size)
  for (labels, sum) in take entries { cells.push(Cell { labels, traffic: in_whole_micros(sum) }) }

  cells
}

// Spending is rounded here, once for each cell, so that every sum of cells is exact.
fn in_whole_micros(sum: Compared) -> Compared {
  Compared {
    baseline: Totals { ..sum.baseline, spend: totals.unscaled(sum.baseline.spend) },
    current: Totals { ..sum.current, spend: totals.unscaled(sum.current.spend) },
  }
}

// A server's spending is rounded once, so the servers' baselines needn't add up to the cells'.
pub fn ServerSpend.in_whole_micros(self) -> ServerSpend {
  ServerSpend { ..self, baseline: totals.unscaled(@baseline), current: totals.unscaled(@current) }
}
