// Segments of traffic, and how a change is shared among segments that may overlap.
import json { Json }
import ./totals { Cell, Compared, Sum }
import ./traffic { BorrowedLabels, Labels }

// The traffic that has all of the labels that are given.
pub data Segment {
  region: Text? = none,
  device: Text? = none,
  format: Text? = none,
  buyer: Text? = none,
}

pub Segment is Json

pub fn Segment.has(self, labels: Labels) -> Bool {
  // The code and the claims both call this, so only this claim would notice a mistake in it.
  claim result
    == (labels == Labels {
      region: @region else labels.region,
      device: @device else labels.device,
      format: @format else labels.format,
      buyer: @buyer else labels.buyer,
    })

  @has_borrowed(labels.borrowed())
}

pub fn Segment.has_borrowed(self, labels: BorrowedLabels) -> Bool {
  (@region is none or @region == labels.region)
    and (@device is none or @device == labels.device)
    and (@format is none or @format == labels.format)
    and (@buyer is none or @buyer == labels.buyer)
}

pub spec fn label_count(segment: Segment) -> Int {
  [segment.region, segment.device, segment.format, segment.buyer].count(label => label is not none)
}

// `parts` has one entry for each segment, and `remainder` is the traffic that's in none of them.
pub data Breakdown { total: Sum, parts: List<Sum>, remainder: Sum }

pub spec fn change_in(traffic: Compared) -> Int {
  traffic.current.spend_micros - traffic.baseline.spend_micros
}

// The cells whose first segment is the one at `position`, or else that have none.
pub spec fn cells_owned_by(position: Int?, cells: [Cell], segments: [Segment]) -> [Cell] {
  cells.filter(cell => segments.find_where(segment => segment.has(cell.labels)) == position)
}

spec fn add_up_to(total: Sum, parts: [Sum], rest: Sum) -> Bool {
  parts.sum(part => change_in(part.traffic)) + change_in(rest.traffic) == change_in(total.traffic)
    and parts.sum(part => part.split.volume) + rest.split.volume == total.split.volume
    and parts.sum(part => part.split.win_rate) + rest.split.win_rate == total.split.win_rate
    and parts.sum(part => part.split.price) + rest.split.price == total.split.price
}

// Traffic that's in several segments goes to the first of them.
pub fn break_down(cells: [Cell], segments: [Segment]) -> Breakdown {
  claim result.parts.size == segments.size
  claim change_in(result.total.traffic) == cells.sum(cell => change_in(cell.traffic))

  // Nothing is counted twice, and nothing is dropped.
  claim add_up_to(result.total, result.parts, result.remainder)

  claim result.total.is_sum_of(cells)
  claim every at, part in result.parts { part.is_sum_of(cells_owned_by(at, cells, segments)) }
  claim result.remainder.is_sum_of(cells_owned_by(none, cells, segments))

  claim if every cell in cells { cell.traffic.has_same_price() } {
    result.total.split.price == 0
      and result.remainder.split.price == 0
      and every part in result.parts { part.split.price == 0 }
  }

  var total = Sum(), remainder = Sum()
  var parts = List.filled(segments.size, Sum())
  for done, cell in cells {
    invariant total.is_sum_of(cells[..done])
    invariant change_in(total.traffic) == cells[..done].sum(each => change_in(each.traffic))
    invariant parts.sum(part => part.split.volume) + remainder.split.volume == total.split.volume
    invariant parts.sum(part => part.split.win_rate) + remainder.split.win_rate
      == total.split.win_rate
    invariant parts.sum(part => part.split.price) + remainder.split.price == total.split.price
    invariant parts.sum(part => change_in(part.traffic)) + change_in(remainder.traffic)
      == change_in(total.traffic)
    invariant every at, part in parts {
      part.is_sum_of(cells_owned_by(at, cells[..done], segments))
    }

    invariant remainder.is_sum_of(cells_owned_by(none, cells[..done], segments))
    invariant if every each in cells { each.traffic.has_same_price() } {
      total.split.price == 0
        and remainder.split.price == 0
        and every part in parts { part.split.price == 0 }
    }

    total.add(cell)
    owner = segments.find_where(segment => segment.has(cell.labels))
    match owner {
      some(at) => parts[at].add(cell)
      none => remainder.add(cell)
    }

    prove every at in 0..parts.size {
      cells_owned_by(at, cells[..done + 1], segments)
        == if owner == at {
          cells_owned_by(at, cells[..done], segments) + [cell]
        } else {
          cells_owned_by(at, cells[..done], segments)
        }
    }

    prove if owner is some(at) {
      parts[at].is_sum_of(cells_owned_by(at, cells[..done], segments) + [cell])
    }
  }

  Breakdown { total, parts, remainder }
}

// Returns the segments before the one at `position` that share traffic with it.
pub fn overlapping(cells: [Cell], segments: [Segment], position: Size) -> List<Segment> {
  segments[..position].filter(earlier => {
    cells.any(cell => earlier.has(cell.labels) and segments[position].has(cell.labels))
  })
}
