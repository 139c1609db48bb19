// Turns compared traffic into the figures that a caller is sent.
part proofs/explanation

import error
import format
import json { Json }
import ./pairings { Side }
import ./parts { Part }
import ./scaled { is_rounded, scale }
import ./search
import ./segments { Segment }
import ./series { Point }
import ./timing { Timing, timing_of }
import ./totals { Cell, Sum, Totals }

pub data ShownTotals { requests: Int, bids: Int, wins: Int, spend_micros: Int }
pub data Change { total: Int, volume: Int, win_rate: Int, price: Int }

pub data Figures {
  change_micros: Change,
  baseline: ShownTotals,
  current: ShownTotals,
  timing: Timing? = none,
}

pub Figures is Json { writes_null = true }

// `excluding` has the earlier segments that overlap this one. Their traffic isn't in its figures.
pub data Finding { labels: Segment, excluding: List<Segment>, figures: format.Flat<Figures> }

pub data Explanation { total: Figures, segments: List<Finding>, remainder: Figures }
pub Explanation is Json

pub fn Finding.change(self) -> Change { @figures.value.change_micros }

pub fn explain(cells: [Cell]) -> Explanation {
  claim if succeeds {
    result.segments.sum(finding => finding.change().total) + result.remainder.change_micros.total
      == result.total.change_micros.total
  }

  claim if succeeds {
    result.total.change_micros.total == cells.sum(cell => segments.change_in(cell.traffic))
  }

  // Each figure stands beside the labels that it's for: the baseline and current totals, and the
  // sums of the cells' own splits.
  claim if succeeds {
    named = result.segments.map(finding => finding.labels)
    result.total.describes(cells)
      and result.remainder.describes(segments.cells_owned_by(none, cells, named))
      and every at, finding in result.segments {
        finding.figures.value.describes(segments.cells_owned_by(at, cells, named))
      }
  }

  // Volume, win rate and price add up to each change.
  claim if succeeds {
    result.total.adds_up()
      and result.remainder.adds_up()
      and every finding in result.segments { finding.figures.value.adds_up() }
  }

  // The parts add up to the total in each of the three, too.
  claim if succeeds {
    (total, rest) = (result.total.change_micros, result.remainder.change_micros)
    result.segments.sum(finding => finding.change().volume) + rest.volume == total.volume
      and result.segments.sum(finding => finding.change().win_rate) + rest.win_rate
        == total.win_rate
      and result.segments.sum(finding => finding.change().price) + rest.price == total.price
  }

  // Price is never blamed unless one has moved, however the mix of traffic changes.
  claim if succeeds and every cell in cells { cell.traffic.has_same_price() } {
    result.total.change_micros.price == 0
      and result.remainder.change_micros.price == 0
      and every finding in result.segments { finding.change().price == 0 }
  }

  // An explanation is short.
  claim if succeeds {
    result.segments.size <= 5
      and every finding in result.segments { 1 <= segments.label_count(finding.labels) <= 3 }
  }

  found = search.find_segments(cells)
  breakdown = segments.break_down(cells, found)

  var findings = List<Finding>()
  for at, part in breakdown.parts {
    invariant findings.size == at
    invariant every done, finding in findings {
      finding.labels == found[done]
        and finding.figures.value.shows(breakdown.parts[done])
        and finding.figures.value.adds_up()
    }

    excluding = segments.overlapping(cells, found, at)
    findings.push(Finding { labels: found[at], excluding, figures: format.Flat(figures_of(part)) })
  }

  prove findings.map(finding => finding.labels) == found

  // Without these, the proof that the parts add up in all three takes the longest search.
  prove findings.sum(it => it.change().volume) == breakdown.parts.sum(part => part.split.volume)
  prove findings.sum(it => it.change().win_rate) == breakdown.parts.sum(part => part.split.win_rate)
  prove findings.sum(it => it.change().price) == breakdown.parts.sum(part => part.split.price)

  Explanation {
    total: figures_of(breakdown.total),
    segments: findings,
    remainder: figures_of(breakdown.remainder),
  }
}

pub fn Explanation.add_timing(edit self, points: [Point]) {
  // Nothing else changes, so all that `explain` claims still holds.
  claim @total.untimed() == (old @total).untimed()
  claim @remainder.untimed() == (old @remainder).untimed()
  claim @segments.size == old @segments.size
  claim every at, finding in @segments { finding.untimed() == (old @segments)[at].untimed() }

  @total.timing = timing_of(series.samples(points, :total))
  @remainder.timing = timing_of(series.samples(points, :remainder))
  for at in 0..@segments.size {
    @segments[at].figures.value.timing = timing_of(series.samples(points, :segment(at)))
  }
}

spec fn Figures.untimed(self) -> Figures { Figures { ..self, timing: none } }

spec fn Finding.untimed(self) -> Finding {
  Finding { ..self, figures: format.Flat(@figures.value.untimed()) }
}

pub spec fn Explanation.micros(self, side: Side, part: Part) -> Int {
  match part {
    :total => @total.micros(side)
    :segment(at) => if @segments.get(at) is some(found) {
      found.figures.value.micros(side)
    } else {
      0
    }
    :remainder => @remainder.micros(side)
  }
}

spec fn Figures.micros(self, side: Side) -> Int {
  if side is :baseline { @baseline.spend_micros } else { @current.spend_micros }
}

spec fn Figures.adds_up(self) -> Bool {
  change = @change_micros
  change.total == @current.spend_micros - @baseline.spend_micros
    and change.total == change.volume + change.win_rate + change.price
}

spec fn Figures.describes(self, cells: [Cell]) -> Bool {
  any sum: Sum { sum.is_sum_of(cells) and @shows(sum) }
}

spec fn Figures.shows(self, sum: Sum) -> Bool {
  Sum { traffic, split } = sum
  change = @change_micros
  @baseline.shows(traffic.baseline)
    and @current.shows(traffic.current)
    and change.volume == split.volume
    and change.win_rate == split.win_rate
    and change.price == split.price
}

spec fn ShownTotals.shows(self, sums: Totals) -> Bool {
  is_rounded(@requests, i128(sums.requests), scale)
    and is_rounded(@bids, i128(sums.bids), scale)
    and is_rounded(@wins, i128(sums.wins), scale)
    and @spend_micros == sums.spend_micros
}

fn figures_of(sum: Sum) -> Figures {
  claim if succeeds {
    result.change_micros.total == segments.change_in(sum.traffic)
  }

  claim if succeeds { result.adds_up() and result.shows(sum) }

  Sum { traffic, split } = sum
  Figures {
    change_micros: Change {
      total: sendable(traffic.change()),
      volume: sendable(split.volume),
      win_rate: sendable(split.win_rate),
      price: sendable(split.price),
    },
    baseline: shown(traffic.baseline),
    current: shown(traffic.current),
  }
}

fn shown(sums: Totals) -> ShownTotals {
  ShownTotals {
    requests: sendable(sums.requests.rounded()),
    bids: sendable(sums.bids.rounded()),
    wins: sendable(sums.wins.rounded()),
    spend_micros: sendable(sums.spend_micros),
  }
}

pub fn sendable(number: i128) -> Int {
  Int.of(number) else fail error.new(422, "A figure doesn't fit in 64 bits.", code: "too_large")
}
