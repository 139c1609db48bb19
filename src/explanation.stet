// Turns compared traffic into the figures that a caller is sent.
import error
import format
import json { Json }
import ./search
import ./segments { Segment }
import ./totals { Cell, Compared, Totals }

pub data ShownTotals { requests: Int, bids: Int, wins: Int, spend_micros: Int }
pub data Change { total: Int, volume: Int, win_rate: Int, price: Int }
pub data Figures { change_micros: Change, baseline: ShownTotals, current: ShownTotals }

// `excluding` has the earlier segments that overlap this one. Their traffic isn't in its figures.
pub data Finding { labels: Segment, excluding: List<Segment>, figures: format.Flat<Figures> }

pub data Explanation { total: Figures, segments: List<Finding>, remainder: Figures }
pub Explanation is Json

pub fn Finding.change(self) -> Change { @figures.value.change_micros }

pub fn explain(cells: [Cell]) -> Explanation {
  claim if succeeds {
    result.segments.sum(finding => finding.change().total) + result.remainder.change_micros.total
      == result.total.change_micros.total
  }

  claim if succeeds {
    result.total.change_micros.total == cells.sum(cell => segments.change_in(cell.traffic))
  }

  // Each figure stands beside the labels that it's for.
  claim if succeeds {
    named = result.segments.map(finding => finding.labels)
    every at, finding in result.segments {
      finding.change().total == segments.change_owned_by(at, cells, named)
    }
  }

  found = search.find_segments(cells)
  breakdown = segments.break_down(cells, found)

  var findings = List<Finding>()
  for at, part in breakdown.parts {
    excluding = segments.overlapping(cells, found, at)
    findings.push(Finding { labels: found[at], excluding, figures: format.Flat(figures_of(part)) })
  }

  Explanation {
    total: figures_of(breakdown.total),
    segments: findings,
    remainder: figures_of(breakdown.remainder),
  }
}

fn figures_of(traffic: Compared) -> Figures {
  claim if succeeds {
    change = result.change_micros
    change.total == segments.change_in(traffic)
      and change.total == result.current.spend_micros - result.baseline.spend_micros
      and change.total == change.volume + change.win_rate + change.price
  }

  split = traffic.split()
  Figures {
    change_micros: Change {
      total: sendable(traffic.change()),
      volume: sendable(split.volume),
      win_rate: sendable(split.win_rate),
      price: sendable(split.price),
    },
    baseline: shown(traffic.baseline),
    current: shown(traffic.current),
  }
}

fn shown(sums: Totals) -> ShownTotals {
  ShownTotals {
    requests: sendable(totals.unscaled(sums.requests)),
    bids: sendable(totals.unscaled(sums.bids)),
    wins: sendable(totals.unscaled(sums.wins)),
    spend_micros: sendable(sums.spend),
  }
}

fn sendable(number: i128) -> Int {
  Int.of(number) else fail error.new(422, "A figure doesn't fit in 64 bits.", code: "too_large")
}
