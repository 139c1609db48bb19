// Terms and a lemma for the claim that a ledger ends up with the same spending as the cells.
part of ledgers

// Whether one side's spending on the labels grew by `amount`, and the other's stayed the same.
spec fn Ledger.has_gained(self, before: Ledger, labels: Labels, side: Side, amount: Int) -> Bool {
  baseline = @scaled_spend_at(:baseline, labels) - before.scaled_spend_at(:baseline, labels)
  current = @scaled_spend_at(:current, labels) - before.scaled_spend_at(:current, labels)
  (baseline, current) == if side is :baseline { (amount, 0) } else { (0, amount) }
}

// The same, for a part.
spec fn Ledger.part_has_gained(self, before: Ledger, part: Part, side: Side, amount: Int) -> Bool {
  baseline = @micros(:baseline, part) - before.micros(:baseline, part)
  current = @micros(:current, part) - before.micros(:current, part)
  (baseline, current) == if side is :baseline { (amount, 0) } else { (0, amount) }
}

// Whether the entry has gained just what the ledger has, in every part.
spec fn Ledger.is_in_step(
  self,
  before: Ledger,
  entry: Entry,
  entry_before: Entry,
  side: Side,
) -> Bool {
  @has_same_accounts(before)
    and entry.added.segments.size == entry_before.added.segments.size
    and every part: Part {
      @part_has_gained(
        before,
        part,
        side,
        entry.added.micros(part) - entry_before.added.micros(part),
      )
    }
}

pub proof fn agrees_with_cells(
  ledger: Ledger,
  cells: [Cell],
  named: [Segment],
  side: Side,
  part: Part,
) {
  require ledger.is_for(cells, named)
  require every cell in cells {
    side.spend_in(cell.traffic) == nearest_whole(ledger.scaled_spend_at(side, cell.labels))
  }

  claim ledger.micros(side, part) == part.spend_in(cells, named, side)
}
