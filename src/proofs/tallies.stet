// Terms for the steps by which a tally comes to have the pairings' spending.
part of tallies

// Whether one side's spending on the labels grew by `amount`, and the other's stayed the same.
spec fn has_gained(tally: Tally, before: Tally, labels: Labels, side: Side, amount: Int) -> Bool {
  baseline = scaled_spend_at(tally, :baseline, labels) - scaled_spend_at(before, :baseline, labels)
  current = scaled_spend_at(tally, :current, labels) - scaled_spend_at(before, :current, labels)
  (baseline, current) == if side is :baseline { (amount, 0) } else { (0, amount) }
}

// Whether the cells' current spending grew by `micros`, if it's that side's, and is still whole.
spec fn has_gained_in_all(
  tally: Tally,
  before: Tally,
  side: Side,
  weight: Scaled,
  micros: Int,
) -> Bool {
  gain = if side is :current { scale * micros } else { 0 }
  if (side is :baseline or weight == scaled.one) and has_whole_cells(before) {
    has_whole_cells(tally) and current_in_cells(tally) == current_in_cells(before) + gain
  }
}
