// Shares the spending of compared minutes among an explanation's parts.
part proofs/ledgers

import ./pairings { Pairing, scaled_spend_in, Scope, Side, Source, spend_in_rows }
import ./parts { Amounts, Part }
import ./scaled { nearest_whole, Scaled }
import ./segments { Segment }
import ./state { Server, State }
import ./totals { Cell }
import ./traffic { BorrowedLabels, Labels, Row }

// One minute's spending. `baseline` is the mean of `matches`, rounded so that the minutes add up.
pub data Spending { baseline: Amounts, current: Amounts, matches: List<Amounts> }

// A combination's first segment, and its spending since the period began.
data Account { owner: Int?, baseline: Scaled = 0, current: Scaled = 0 }

// The labels are the cells' own, since there's no room for a second copy of them.
pub type Ledger { accounts: Map<BorrowedLabels, Account>, pub readonly segment_count: Size }

pub spec fn Spending.micros(self, side: Side, part: Part) -> Int {
  if side is :baseline { @baseline.micros(part) } else { @current.micros(part) }
}

pub spec fn Spending.has_segments(self, count: Int) -> Bool {
  @baseline.segments.size == count and @current.segments.size == count
}

spec fn Account.scaled_spend(self, side: Side) -> Int {
  i128(if side is :baseline { @baseline } else { @current })
}

// A part's spending so far, in micros, with each combination rounded by itself.
pub spec fn Ledger.micros(self, side: Side, part: Part) -> Int {
  @accounts.values().sum(account => if part.includes(account.owner) {
    nearest_whole(account.scaled_spend(side))
  } else {
    0
  })
}

pub spec fn Ledger.scaled_spend_at(self, side: Side, labels: Labels) -> Int {
  if @accounts.get(labels.borrowed()) is some(account) { account.scaled_spend(side) } else { 0 }
}

pub spec fn Ledger.has_same_accounts(self, before: Ledger) -> Bool {
  @segment_count == before.segment_count
    and identical(@accounts.keys(), before.accounts.keys())
    and every labels: Labels {
      @accounts.get(labels.borrowed()).map(it => it.owner)
        == before.accounts.get(labels.borrowed()).map(it => it.owner)
    }
}

pub spec fn Ledger.is_for(self, cells: [Cell], named: [Segment]) -> Bool {
  @segment_count == named.size
    and @accounts.keys() == cells.map(cell => cell.labels.borrowed())
    and every cell in cells {
      @accounts.get(cell.labels.borrowed()) is some(account)
        and account.owner == named.find_where(segment => segment.has(cell.labels))
    }
}

pub fn Ledger.new(cells: [Cell], named: [Segment]) -> Ledger {
  claim result.segment_count == named.size
  claim if cells.all_distinct(cell => cell.labels) { result.is_for(cells, named) }
  claim every side: Side {
    every labels: Labels { result.scaled_spend_at(side, labels) == 0 }
  }

  claim every side: Side {
    every part: Part { result.micros(side, part) == 0 }
  }

  var accounts = Map<BorrowedLabels, Account>()
  for cell in cells {
    invariant every _, account in accounts { account.baseline == 0 and account.current == 0 }

    owner = named.find_where(segment => segment.has(cell.labels))
    accounts.put(cell.labels.borrowed(), Account { owner })
  }

  Ledger { accounts, segment_count: named.size }
}

// Minutes have to be added in order, since each takes up what the ones before it lost to rounding.
pub fn Ledger.add_minute(
  edit self,
  state: State,
  fleet: [(Text, Server)],
  scope: Scope,
  pairing: Pairing,
) -> Spending {
  proved require fleet == state.servers.entries()
  claim @has_same_accounts(old self) and result.has_segments(@segment_count)
  claim every part: Part {
    every side: Side {
      @micros(side, part) == (old self).micros(side, part) + result.micros(side, part)
    }
  }

  claim every labels: Labels {
    every side: Side {
      if state.is_filed_by_label() and scope.has(labels) {
        @scaled_spend_at(side, labels) - (old self).scaled_spend_at(side, labels)
          == pairing.scaled_spend(state, fleet, side, labels)
      }
    }
  }

  zero = Amounts.zero(@segment_count)
  var spending = Spending {
    baseline: zero,
    current: zero,
    matches: List.filled(pairing.matches.size, zero),
  }

  sources = pairing.sources()
  for done, source in sources {
    invariant every labels: Labels {
      every side: Side {
        if state.is_filed_by_label() and scope.has(labels) {
          @scaled_spend_at(side, labels) - (old self).scaled_spend_at(side, labels)
            == scaled_spend_in(sources[..done], state, side, labels)
        }
      }
    }

    shares = source.shares(state, fleet, scope)
    @add_rows(scope.rows_in(shares), source, edit spending)
  }

  spending
}

fn Ledger.add_rows(edit self, rows: [read Row], source: Source, edit spending: Spending) {
  spec side = source.side()
  claim @is_in_step(old self, spending, old spending)
  claim every labels: Labels {
    @has_gained(old self, labels, side, i128(source.weight) * spend_in_rows(rows, labels))
  }

  for done, row in rows {
    invariant @is_in_step(old self, spending, old spending)
    invariant every labels: Labels {
      @has_gained(old self, labels, side, i128(source.weight) * spend_in_rows(rows[..done], labels))
    }

    edit account = @accounts.get(row.borrowed_labels()) else panic("every compared row has a cell")
    added = account.add(source.side(), row.spend_micros * source.weight)
    match source.match_at {
      none => spending.current.add(account.owner, added)
      some(at) => {
        spending.baseline.add(account.owner, added)
        spending.matches[at].add(account.owner, row.spend_micros)
      }
    }
  }
}

// Returns how many micros that adds to the side's sum, when it's rounded as a cell's is.
fn Account.add(edit self, side: Side, amount: Scaled) -> i128 {
  claim result == nearest_whole(@scaled_spend(side)) - nearest_whole((old self).scaled_spend(side))

  edit sum = if side is :baseline { @baseline } else { @current }
  before = sum.rounded()
  sum += amount
  sum.rounded() - before
}
