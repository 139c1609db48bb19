// Shares the spending of compared minutes among an explanation's parts.
import ./access
import ./parts { Amounts }
import ./segments { Segment }
import ./state { Server, State }
import ./tallies { Pairing, Reports, Scope, Side }
import ./totals { Cell, count_scale }
import ./traffic { Labels, Row }

// One minute's spending. `baseline` is the mean of `matches`, rounded so that the minutes add up.
pub data Spending { baseline: Amounts, current: Amounts, matches: List<Amounts> }

// A combination's first segment, and its spending since the period began, in 840ths of a micro.
data Account { owner: Int?, baseline: i128 = 0, current: i128 = 0 }

pub type Ledger { accounts: Map<Labels, Account>, segment_count: Size }

// What some reports spent, and what that added to their side once it was weighted and rounded.
data Entry { spent: Amounts, added: Amounts }

pub fn Ledger.new(cells: [Cell], named: [Segment]) -> Ledger {
  accounts = Map.of(cells, cell => {
    (cell.labels, Account { owner: named.find_where(segment => segment.has(cell.labels)) })
  })

  Ledger { accounts, segment_count: named.size }
}

// Minutes have to be added in order, since each takes up what the ones before it lost to rounding.
pub fn Ledger.add_minute(
  edit self,
  state: State,
  fleet: [(Text, Server)],
  scope: Scope,
  pairing: Pairing,
) -> Spending {
  current = @add_reports(state, fleet, scope, pairing.chosen, :current, count_scale).added

  weight = count_scale / pairing.matches.size
  var baseline = Amounts.zero(@segment_count), matches = List<Amounts>()
  for reports in pairing.matches {
    entry = @add_reports(state, fleet, scope, reports, :baseline, weight)
    baseline.add_all(entry.added)
    matches.push(entry.spent)
  }

  Spending { baseline, current, matches }
}

fn Ledger.add_reports(
  edit self,
  state: State,
  fleet: [(Text, Server)],
  scope: Scope,
  reports: Reports,
  side: Side,
  weight: Int,
) -> Entry {
  var entry = Entry { spent: Amounts.zero(@segment_count), added: Amounts.zero(@segment_count) }
  for server in reports.servers {
    for share in access.visible_shares(state, scope.viewer, reports.minute, fleet[server].0) {
      @add_rows(scope, access.read_rows(scope.viewer, share), side, weight, edit entry)
    }
  }

  entry
}

fn Ledger.add_rows(
  edit self,
  scope: Scope,
  rows: [Row],
  side: Side,
  weight: i128,
  edit entry: Entry,
) {
  for row in rows {
    labels = row.labels()
    if not scope.wanted.has(labels) { continue }

    edit account = @accounts.get(labels) else panic("every compared row has a cell")
    entry.spent.add(account.owner, row.spend_micros)
    entry.added.add(account.owner, account.add(side, row.spend_micros * weight))
  }
}

// Returns how much that adds to the side's sum, when it's rounded as a cell's is.
fn Account.add(edit self, side: Side, amount: i128) -> i128 {
  edit sum = if side is :baseline { @baseline } else { @current }
  before = totals.unscaled(sum)
  sum += amount
  totals.unscaled(sum) - before
}
