// Finds the servers that came or went between compared minutes, so that an answer can warn of them.
import ./pairings { Pairing, Reports }
import ./state { Server }

// The servers that were in service on just one side of a match that was used.
pub data FleetChanges { left: Set<Text> = Set(), began: Set<Text> = Set() }

pub fn FleetChanges.new(fleet: [(Text, Server)], pairings: [Pairing]) -> FleetChanges {
  claim every pairing in pairings {
    every reports in pairing.matches { result.names_reporters(fleet, pairing.chosen, reports) }
  }

  var changes = FleetChanges {}
  for pairing in pairings {
    for reports in pairing.matches { changes.add(fleet, pairing.chosen, reports) }
  }

  changes
}

// Such a match has no silent server on either side, so only those that reported need a look.
fn FleetChanges.add(edit self, fleet: [(Text, Server)], chosen: Reports, baseline: Reports) {
  claim @has_all_of(old self)
  claim @names_reporters(fleet, chosen, baseline)

  for at in baseline.servers {
    if not fleet[at].1.owes(chosen.minute) { @left.add(fleet[at].0) }
  }

  for at in chosen.servers {
    if not fleet[at].1.owes(baseline.minute) { @began.add(fleet[at].0) }
  }
}

// Whether each server that reported on one side, and is out of service on the other, is named.
pub spec fn FleetChanges.names_reporters(
  self,
  fleet: [(Text, Server)],
  chosen: Reports,
  baseline: Reports,
) -> Bool {
  every at, (name, server) in fleet {
    (server.owes(chosen.minute) or not baseline.servers.has(at) or @left.has(name))
      and (server.owes(baseline.minute) or not chosen.servers.has(at) or @began.has(name))
  }
}

spec fn FleetChanges.has_all_of(self, before: FleetChanges) -> Bool {
  every name: Text {
    (@left.has(name) or not before.left.has(name))
      and (@began.has(name) or not before.began.has(name))
  }
}
