// Follows an explanation's parts minute by minute. That reads the compared reports a second time,
// since the parts aren't known the first time, and every combination's minutes wouldn't fit.
import ./comparison { Comparison }
import ./ledgers { Ledger, Spending }
import ./minutes { Minute }
import ./parts { Part }
import ./segments { Segment }
import ./state { State }
import ./tallies { Scope }
import ./timing { Sample }

// One minute of the chosen period. It has no spending, not even zero, unless it was compared.
pub data Point { minute: Minute, missing_reports: Int, spending: Spending? }

pub fn follow(state: State, scope: Scope, compared: Comparison, named: [Segment]) -> List<Point> {
  fleet = state.servers.all().to_list()
  var ledger = Ledger(compared.cells, named), points = List<Point>()
  for pairing in compared.pairings {
    spending = if pairing.matches.is_empty() {
      none
    } else {
      some(ledger.add_minute(state, fleet, scope, pairing))
    }

    points.push(Point {
      minute: pairing.chosen.minute,
      missing_reports: pairing.missing_reports,
      spending,
    })
  }

  points
}

pub fn samples(points: [Point], part: Part) -> List<Sample> {
  points.filter_map(point => {
    spending = try point.spending
    Sample {
      minute: point.minute,
      current: spending.current.in_part(part),
      matches: spending.matches.map(amounts => amounts.in_part(part)),
    }
  })
}
