// Follows an explanation's parts minute by minute. That reads the compared reports a second time,
// since the parts aren't known the first time, and every combination's minutes wouldn't fit.
import ./access
import ./comparison { Comparison }
import ./minutes { Minute }
import ./parts { Amounts, Part }
import ./segments { Segment }
import ./state { Server, State }
import ./tallies { Reports, Scope }
import ./timing { Sample }

// One minute of the chosen period. It has no spending, not even zero, unless it was compared.
pub data Point { minute: Minute, spending: Spending? }
pub data Spending { current: Amounts, matches: List<Amounts> }

pub fn follow(state: State, scope: Scope, compared: Comparison, named: [Segment]) -> List<Point> {
  fleet = state.servers.all().to_list()
  var points = List<Point>()
  for pairing in compared.pairings {
    spending = if pairing.matches.is_empty() {
      none
    } else {
      some(Spending {
        current: spent_in(state, fleet, scope, pairing.chosen, named),
        matches: pairing.matches.map(reports => spent_in(state, fleet, scope, reports, named)),
      })
    }

    points.push(Point { minute: pairing.chosen.minute, spending })
  }

  points
}

fn spent_in(
  state: State,
  fleet: [(Text, Server)],
  scope: Scope,
  reports: Reports,
  named: [Segment],
) -> Amounts {
  var spent = Amounts.zero(named)
  for server in reports.servers {
    for row in access.visible_rows(state, scope.viewer, reports.minute, fleet[server].0) {
      labels = row.labels()
      if not scope.wanted.has(labels) { continue }
      spent.add(named.find_where(segment => segment.has(labels)), row.spend_micros)
    }
  }

  spent
}

pub fn samples(points: [Point], part: Part) -> List<Sample> {
  points.filter_map(point => {
    spending = try point.spending
    Sample {
      minute: point.minute,
      current: spending.current.in_part(part),
      matches: spending.matches.map(amounts => amounts.in_part(part)),
    }
  })
}
