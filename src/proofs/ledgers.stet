// Terms and a lemma for the claim that a ledger ends up with the same spending as the cells.
part of ledgers

// Whether one side's spending on the labels grew by `amount`, and the other's stayed the same.
spec fn Ledger.has_gained(self, before: Ledger, labels: Labels, side: Side, amount: Int) -> Bool {
  baseline = @scaled_spend_at(:baseline, labels) - before.scaled_spend_at(:baseline, labels)
  current = @scaled_spend_at(:current, labels) - before.scaled_spend_at(:current, labels)
  (baseline, current) == if side is :baseline { (amount, 0) } else { (0, amount) }
}

// Whether the minute's spending has gained just what the ledger has, in every part.
spec fn Ledger.is_in_step(
  self,
  before: Ledger,
  spending: Spending,
  spending_before: Spending,
) -> Bool {
  @has_same_accounts(before)
    and spending.baseline.segments.size == spending_before.baseline.segments.size
    and spending.current.segments.size == spending_before.current.segments.size
    and every part: Part {
      every side: Side {
        @micros(side, part) - before.micros(side, part)
          == spending.micros(side, part) - spending_before.micros(side, part)
      }
    }
}

pub proof fn agrees_with_cells(
  ledger: Ledger,
  cells: [Cell],
  named: [Segment],
  side: Side,
  part: Part,
) {
  require ledger.is_for(cells, named)
  require every cell in cells {
    side.spend_in(cell.traffic) == nearest_whole(ledger.scaled_spend_at(side, cell.labels))
  }

  claim ledger.micros(side, part) == part.spend_in(cells, named, side)
}
