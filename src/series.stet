// Follows an explanation's parts minute by minute. That reads the compared reports a second time,
// since the parts aren't known the first time, and every combination's minutes wouldn't fit.
import ./comparison { Comparison }
import ./ledgers { Ledger, Spending }
import ./minutes { Minute }
import ./pairings { scaled_spend_of, Pairing, Scope, Side }
import ./parts { Part }
import ./segments { Segment }
import ./state { State }
import ./timing { Sample }
import ./traffic { Labels }

// One minute of the chosen period. It has no spending, not even zero, unless it was compared.
pub data Point { minute: Minute, missing_reports: Int, spending: Spending? }

pub spec fn Point.micros(self, side: Side, part: Part) -> Int {
  if @spending is some(spending) { spending.micros(side, part) } else { 0 }
}

pub spec fn have_segments(points: [Point], count: Int) -> Bool {
  every point in points {
    if point.spending is some(spending) { spending.has_segments(count) }
  }
}

pub fn follow(state: State, scope: Scope, compared: Comparison, named: [Segment]) -> List<Point> {
  claim result.size == compared.pairings.size and have_segments(result, named.size)
  claim every at, point in result { point.stands_for(compared.pairings[at]) }

  // Each part's minutes add up to its cells.
  claim if state.is_filed_by_label() and compared.is_sum_of_pairings(state, scope) {
    every side: Side {
      every part: Part {
        result.sum(point => point.micros(side, part)) == part.spend_in(compared.cells, named, side)
      }
    }
  }

  fleet = state.servers.all().to_list()
  var ledger = Ledger(compared.cells, named), points = List<Point>()
  for done, pairing in compared.pairings {
    invariant every side: Side {
      every part: Part {
        points.sum(point => point.micros(side, part)) == ledger.micros(side, part)
      }
    }

    invariant every labels: Labels {
      every side: Side {
        if state.is_filed_by_label() and scope.has(labels) {
          ledger.scaled_spend_at(side, labels)
            == scaled_spend_of(compared.pairings[..done], state, side, labels)
        }
      }
    }

    spending = if pairing.matches.is_empty() {
      none
    } else {
      some(ledger.add_minute(state, fleet, scope, pairing))
    }

    points.push(Point {
      minute: pairing.chosen.minute,
      missing_reports: pairing.missing_reports,
      spending,
    })
  }

  prove every side: Side {
    every part: Part {
      if state.is_filed_by_label() and compared.is_sum_of_pairings(state, scope) {
        ledger.micros(side, part) == part.spend_in(compared.cells, named, side)
      }
    }
  } by {
    ledgers.agrees_with_cells(ledger, compared.cells, named, side, part)
  }

  points
}

spec fn Point.stands_for(self, pairing: Pairing) -> Bool {
  @minute == pairing.chosen.minute and (@spending is none) == pairing.matches.is_empty()
}

pub fn samples(points: [Point], part: Part) -> List<Sample> {
  points.filter_map(point => {
    spending = try point.spending
    Sample {
      minute: point.minute,
      current: spending.current.in_part(part),
      matches: spending.matches.map(amounts => amounts.in_part(part)),
    }
  })
}
