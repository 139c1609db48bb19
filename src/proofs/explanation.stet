// Lemmas for the claim that a timeline adds up to the explanation's figures.
part of explanation

pub proof fn spend_is_the_cells(explained: Explanation, cells: [Cell], side: Side, part: Part) {
  spec named = explained.segments.map(finding => finding.labels)

  require explained.total.describes(cells)
  require explained.remainder.describes(segments.cells_owned_by(none, cells, named))
  require every at, finding in explained.segments {
    finding.figures.value.describes(segments.cells_owned_by(at, cells, named))
  }

  claim explained.micros(side, part) == part.spend_in(cells, named, side)

  match part {
    :total => figures_have_spend(explained.total, cells, side)
    :segment(at) => if 0 <= at < named.size {
      figures_have_spend(
        explained.segments[at].figures.value,
        segments.cells_owned_by(at, cells, named),
        side,
      )
      owned_cells_have_spend(at, part, cells, named, side)
    } else {
      prove part.spend_in(cells, named, side) == 0
    }
    :remainder => {
      // As for a segment, the figures are those of some cells, and those cells are the part's.
      figures_have_spend(explained.remainder, segments.cells_owned_by(none, cells, named), side)
      owned_cells_have_spend(none, part, cells, named, side)  // It's like a segment, with no owner.
    }
  }
}

proof fn figures_have_spend(figures: Figures, cells: [Cell], side: Side) {
  require figures.describes(cells)
  claim figures.micros(side) == cells.sum(cell => side.spend_in(cell.traffic))
}

proof fn owned_cells_have_spend(
  owner: Int?,
  part: Part,
  cells: [Cell],
  named: [Segment],
  side: Side,
) {
  require every other: Int? { part.includes(other) == (other == owner) }
  claim part.spend_in(cells, named, side)
    == segments.cells_owned_by(owner, cells, named).sum(cell => side.spend_in(cell.traffic))
}
