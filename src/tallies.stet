// Adds up the reports that have been chosen for a comparison.
part proofs/tallies

import ./pairings { Pairing, scaled_spend_in, scaled_spend_of, Scope, Side, spend_in_rows }
import ./scaled { nearest_whole, scale, Scaled }
import ./segments
import ./state { Server, State }
import ./totals { Cell, Compared, Totals }
import ./traffic { Labels, Row }

// Unlike a cell's, this spending hasn't been rounded yet.
data ScaledTotals { requests: Scaled = 0, bids: Scaled = 0, wins: Scaled = 0, spend: Scaled = 0 }

data ScaledTraffic {
  baseline: ScaledTotals = ScaledTotals {},
  current: ScaledTotals = ScaledTotals {},
}

pub data ScaledSpend { baseline: Scaled = 0, current: Scaled = 0 }

// The same traffic, by its labels and by its server's position in the fleet.
pub type Tally { cells: Map<Labels, ScaledTraffic>, pub readonly servers: List<ScaledSpend> }

pub fn add_up(state: State, fleet: [(Text, Server)], scope: Scope, pairings: [Pairing]) -> Tally {
  proved require fleet == state.servers.entries()
  claim if state.is_filed_by_label() { is_within(result, scope) }
  claim every labels: Labels {
    every side: Side {
      if state.is_filed_by_label() and scope.has(labels) {
        scaled_spend_at(result, side, labels) == scaled_spend_of(pairings, state, side, labels)
      }
    }
  }

  claim is_balanced(result)
  claim result.servers.size == fleet.size and has_only_reporters(result, pairings)

  var tally = Tally { cells: Map(), servers: List.filled(fleet.size, ScaledSpend {}) }
  for pairing in pairings { add_minute(edit tally, state, fleet, scope, pairing) }

  tally
}

// Adds one of the chosen minutes, and the mean of its earlier matches.
fn add_minute(
  edit tally: Tally,
  state: State,
  fleet: [(Text, Server)],
  scope: Scope,
  pairing: Pairing,
) {
  proved require fleet == state.servers.entries()
  claim if state.is_filed_by_label() and is_within(old tally, scope) { is_within(tally, scope) }
  claim every labels: Labels {
    every side: Side {
      if state.is_filed_by_label() and scope.has(labels) {
        scaled_spend_at(tally, side, labels) - scaled_spend_at(old tally, side, labels)
          == pairing.scaled_spend(state, fleet, side, labels)
      }
    }
  }

  claim if is_balanced(old tally) { is_balanced(tally) }

  // A server gets nothing on a side that has none of its reports.
  claim tally.servers.size == old tally.servers.size
  claim every at, spend in tally.servers {
    before = (old tally.servers)[at]
    (spend.current == before.current or pairing.chosen.servers.has(at))
      and (spend.baseline == before.baseline or pairing.matches.any(it => it.servers.has(at)))
  }

  sources = pairing.sources()
  for done, source in sources {
    invariant every labels: Labels {
      every side: Side {
        if state.is_filed_by_label() and scope.has(labels) {
          scaled_spend_at(tally, side, labels) - scaled_spend_at(old tally, side, labels)
            == scaled_spend_in(sources[..done], state, side, labels)
        }
      }
    }

    shares = source.shares(state, fleet, scope)
    spent = add_rows(edit tally, scope.rows_in(shares), source.side(), source.weight)
    match source.side() {
      :baseline => tally.servers[source.server].baseline += spent * source.weight
      :current => tally.servers[source.server].current += spent * source.weight
    }
  }
}

// Returns the micros that the rows spent, before they're weighted.
fn add_rows(edit tally: Tally, rows: [read Row], side: Side, weight: Scaled) -> i128 {
  claim every scope: Scope {
    if is_within(old tally, scope) and every row in rows { scope.has(row.labels()) } {
      is_within(tally, scope)
    }
  }

  claim every labels: Labels {
    has_gained(tally, old tally, labels, side, i128(weight) * spend_in_rows(rows, labels))
  }

  claim has_gained_in_all(tally, old tally, side, weight, result)

  var spent: i128 = 0
  for row in rows {
    spent += row.spend_micros
    edit sum = tally.cells.get_or_insert(row.labels(), ScaledTraffic {})
    match side {
      :baseline => sum.baseline.add(row, weight)
      :current => sum.current.add(row, weight)
    }
  }

  spent
}

fn ScaledTotals.add(edit self, row: Row, weight: Scaled) {
  @requests += row.requests * weight
  @bids += row.bids * weight
  @wins += row.wins * weight
  @spend += row.spend_micros * weight
}

// This moves the labels, since there's no room for a second copy of them.
pub fn cells_of(take tally: Tally) -> List<Cell> {
  claim every cell in result { tally.cells.has(cell.labels) }
  claim result.all_distinct(cell => cell.labels)
  claim every cell in result {
    every side: Side {
      side.spend_in(cell.traffic) == nearest_whole(scaled_spend_at(tally, side, cell.labels))
    }
  }

  claim if is_balanced(tally) {
    scale * result.sum(cell => cell.traffic.current.spend_micros)
      == tally.servers.sum(spend => i128(spend.current))
  }

  // Rounding never makes a fall.
  claim every cell in result {
    if segments.change_in(cell.traffic) < 0 { scaled_change_at(tally, cell.labels) < 0 }
  }

  // This frees the map, so it has to come before the cells take up room.
  entries = tally.cells.into_list()
  var cells = List<Cell>()
  cells.reserve(entries.size)
  for (labels, sum) in take entries {
    traffic = Compared {
      baseline: sum.baseline.in_whole_micros(),
      current: sum.current.in_whole_micros(),
    }

    cells.push(Cell { labels, traffic })
  }

  cells
}

// Spending is rounded here, once for each cell, so that every sum of cells is exact.
fn ScaledTotals.in_whole_micros(self) -> Totals {
  Totals { requests: @requests, bids: @bids, wins: @wins, spend_micros: @spend.rounded() }
}

pub spec fn is_within(tally: Tally, scope: Scope) -> Bool {
  every labels, _ in tally.cells { scope.has(labels) }
}

pub spec fn scaled_change_at(tally: Tally, labels: Labels) -> Int {
  if tally.cells.get(labels) is some(sum) {
    i128(sum.current.spend) - i128(sum.baseline.spend)
  } else {
    0
  }
}

pub spec fn scaled_spend_at(tally: Tally, side: Side, labels: Labels) -> Int {
  sum = tally.cells.get(labels) else return 0
  i128(if side is :baseline { sum.baseline.spend } else { sum.current.spend })
}

// Whether the servers have the same current spending as the cells, and rounding won't change it.
pub spec fn is_balanced(tally: Tally) -> Bool {
  opaque
  tally.servers.sum(spend => i128(spend.current)) == current_in_cells(tally)
    and has_whole_cells(tally)
    and every spend in tally.servers { i128(spend.current) % scale == 0 }
}

spec fn current_in_cells(tally: Tally) -> Int {
  tally.cells.values().sum(sum => i128(sum.current.spend))
}

spec fn has_whole_cells(tally: Tally) -> Bool {
  every _, sum in tally.cells { i128(sum.current.spend) % scale == 0 }
}

// Whether each server has nothing on a side that has none of its reports.
pub spec fn has_only_reporters(tally: Tally, pairings: [Pairing]) -> Bool {
  every at, spend in tally.servers {
    (spend.current == 0 or any pairing in pairings { pairing.chosen.servers.has(at) })
      and (spend.baseline == 0
        or any pairing in pairings { pairing.matches.any(it => it.servers.has(at)) })
  }
}
