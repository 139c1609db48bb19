// The reports that a chosen minute is compared on, and the traffic in them that's looked into.
import ./access { Viewer }
import ./minutes { Minute }
import ./scaled { scale }
import ./segments { Segment }
import ./state { Server, State }
import ./totals { Compared }
import ./traffic { Labels }

// The traffic that's being looked into.
pub data Scope { viewer: Viewer, wanted: Segment }

pub spec fn Scope.has(self, labels: Labels) -> Bool {
  @viewer.may_see(labels.buyer) and @wanted.has(labels)
}

pub type Side = baseline | current

pub spec fn Side.spend_in(self, traffic: Compared) -> Int {
  if self is :current { traffic.current.spend_micros } else { traffic.baseline.spend_micros }
}

// Some of a minute's reports. `servers` are positions in the fleet.
pub data Reports { minute: Minute, servers: List<Int> }

pub spec fn Reports.spend(self, state: State, fleet: [(Text, Server)], labels: Labels) -> Int {
  claim result >= 0

  @servers.sum(at => if fleet.get(at) is some((name, _)) {
    state.reported_spend(@minute, name, labels)
  } else {
    0
  })
}

pub spec fn Reports.spends_no_less_than(
  self,
  others: [Reports],
  state: State,
  fleet: [(Text, Server)],
  labels: Labels,
) -> Bool {
  every other in others {
    @spend(state, fleet, labels) >= other.spend(state, fleet, labels)
  }
}

// The reports that a chosen minute is compared on. It's left out if it has no matches.
pub data Pairing { chosen: Reports, matches: List<Reports>, missing_reports: Int }

// What the minute gives to one side of a combination, in 840ths of a micro.
pub spec fn Pairing.scaled_spend(
  self,
  state: State,
  fleet: [(Text, Server)],
  side: Side,
  labels: Labels,
) -> Int {
  opaque
  if @matches.is_empty() { return 0 }
  if side is :current { return scale * @chosen.spend(state, fleet, labels) }
  scale / @matches.size * @matches.sum(reports => reports.spend(state, fleet, labels))
}

pub spec fn scaled_spend_of(pairings: [Pairing], state: State, side: Side, labels: Labels) -> Int {
  pairings.sum(pairing => pairing.scaled_spend(state, state.servers.entries(), side, labels))
}
