// Adds up the stored reports for a chosen period, and for the earlier ones that match it.
part proofs/comparison

import ./coverage { Status }
import ./fleet_changes { FleetChanges }
import ./matching { is_fair, Matching, SilentEarlier }
import ./minutes { Minute }
import ./pairings { Pairing, Reports, scaled_spend_of, Scope, Side }
import ./periods { Periods }
import ./roll_calls { Gap, is_roll_call, names_all_missing, roll_call_in, status_of }
import ./scaled { nearest_whole, scale }
import ./segments
import ./state { Server, State }
import ./tallies { Tally }
import ./totals { Cell }
import ./traffic { Labels }

// Each server's spending is rounded once, so their baselines needn't add up to the cells'.
pub data ServerSpend { server: Text, baseline_micros: i128 = 0, current_micros: i128 = 0 }

// `minutes_used` says how many minutes each earlier period gave to the baseline.
pub data Comparison {
  cells: List<Cell>,
  servers: List<ServerSpend>,  // those in service in any minute of any of the periods
  pairings: List<Pairing>,     // one for each minute of the chosen period
  gaps: List<Gap>,
  silent_earlier: SilentEarlier,
  fleet_changes: FleetChanges,
  minutes_compared: Int,
  minutes_used: List<Int>,
}

// Sets each minute against the mean of the earlier minutes that it can be compared with, and leaves
// it out if there are none.
pub fn compare(state: State, periods: Periods, scope: Scope) -> Comparison {
  // Every report that's missing from any of the periods is named, and no server is named wrongly.
  claim every start in [periods.from] + periods.earlier_starts() {
    names_all_missing(result.gaps, state, start, periods.minutes)
  }

  claim every gap in result.gaps { gap.is_real(state) }

  // A missing report never counts as no spending: any fall is backed by a server that isn't silent.
  claim if state.is_filed_by_label() {
    every cell in result.cells {
      if segments.change_in(cell.traffic) < 0 { has_real_fall(state, periods, cell.labels) }
    }
  }

  // The cells are the pairings' traffic in the scope, so a buyer's have only their own labels.
  claim if state.is_filed_by_label() { result.is_sum_of_pairings(state, scope) }

  // No minute is paired with a report that hasn't come.
  claim every pairing in result.pairings { has_only_received(pairing, state) }

  // Every server that's in service on just one side of a match is named.
  claim every pairing in result.pairings { names_all_changes(result.fleet_changes, pairing, state) }

  // The servers' current spending adds up to the cells'.
  claim result.servers.sum(spend => spend.current_micros)
    == result.cells.sum(cell => cell.traffic.current.spend_micros)

  // Just the servers that are in service are listed, once each.
  claim result.servers.map(spend => spend.server)
    == periods.names_in_service(state.servers.entries())

  // A server that's silent throughout has nothing on either side, so it can't seem to have fallen.
  claim leaves_out_the_silent(result.servers, state, periods)

  fleet = state.servers.all().to_list()
  Matching { pairings, gaps, silent_earlier } = take matching.match_minutes(state, fleet, periods)
  fleet_changes = FleetChanges(fleet, pairings)
  tally = tallies.add_up(state, fleet, scope, pairings)
  servers = servers_in_service(tally, fleet, periods)

  proof fair_pairings_have_only_received(pairings, state, periods)
  proof reporters_show_every_change(fleet_changes, pairings, state, periods)
  proof only_reporters_spend(tally, pairings, state, periods)
  proof every_fall_is_real(pairings, state, periods)

  Comparison {
    cells: tallies.cells_of(tally),
    servers,
    gaps,
    silent_earlier,
    fleet_changes,
    minutes_compared: pairings.count(pairing => not pairing.matches.is_empty()),
    minutes_used: periods.earlier_starts().map(start => minutes_used(pairings, start)),
    pairings,
  }
}

// How many minutes the earlier period that begins at `start` gave to the baseline.
fn minutes_used(pairings: [Pairing], start: Minute) -> Int {
  var used = 0
  for offset, pairing in pairings {
    if pairing.matches.any(reports => reports.minute == start.plus(offset)) { used += 1 }
  }

  used
}

fn servers_in_service(
  tally: Tally,
  fleet: [(Text, Server)],
  periods: Periods,
) -> List<ServerSpend> {
  claim if tallies.is_balanced(tally) and has_nothing_for_the_unlisted(tally, fleet, periods) {
    scale * result.sum(spend => spend.current_micros)
      == tally.servers.sum(spend => i128(spend.current))
  }

  claim if has_nothing_for_the_unlisted(tally, fleet, periods) {
    result.map(spend => spend.server) == periods.names_in_service(fleet)
  }

  claim every state: State {
    if has_nothing_for_the_silent(tally, fleet, state, periods) {
      leaves_out_the_silent(result, state, periods)
    }
  }

  var servers = List<ServerSpend>()
  for at, (name, server) in fleet {
    if not periods.has_in_service(server) { continue }
    spend = tally.servers[at]
    servers.push(ServerSpend {
      server: name,
      baseline_micros: spend.baseline.rounded(),
      current_micros: spend.current.rounded(),
    })
  }

  servers
}

// Whether each combination has one cell, whose spending is that of the pairings, rounded once.
pub spec fn Comparison.is_sum_of_pairings(self, state: State, scope: Scope) -> Bool {
  @cells.all_distinct(cell => cell.labels) and every cell in @cells {
    scope.has(cell.labels) and every side: Side {
      side.spend_in(cell.traffic)
        == nearest_whole(scaled_spend_of(@pairings, state, side, cell.labels))
    }
  }
}

spec fn leaves_out_the_silent(servers: [ServerSpend], state: State, periods: Periods) -> Bool {
  every spend in servers {
    if is_silent_throughout(state, periods, spend.server) {
      spend.baseline_micros == 0 and spend.current_micros == 0
    }
  }
}

spec fn is_silent_throughout(state: State, periods: Periods, name: Str) -> Bool {
  every minute: Minute {
    if 0 <= minute.number - periods.from.number < periods.minutes {
      status_of(state, name, minute) is :missing
    }
  }
}

spec fn names_all_changes(changes: FleetChanges, pairing: Pairing, state: State) -> Bool {
  every reports in pairing.matches {
    names_all_between(changes, state, reports.minute, pairing.chosen.minute)
  }
}

spec fn names_all_between(
  changes: FleetChanges,
  state: State,
  earlier: Minute,
  now: Minute,
) -> Bool {
  every name: Text {
    was_serving = status_of(state, name, earlier) is not :out_of_service
    is_serving = status_of(state, name, now) is not :out_of_service
    was_serving == is_serving
      or if was_serving { changes.left.has(name) } else { changes.began.has(name) }
  }
}

spec fn has_only_received(pairing: Pairing, state: State) -> Bool {
  opaque
  were_received(pairing.chosen, state)
    and every reports in pairing.matches { were_received(reports, state) }
}

spec fn were_received(reports: Reports, state: State) -> Bool {
  every at in reports.servers {
    state.servers.entries().get(at) is some((name, _))
      and status_of(state, name, reports.minute) is :reported
  }
}

// Whether some server's spending on these labels is known to have fallen between matching minutes.
spec fn has_real_fall(state: State, periods: Periods, labels: Labels) -> Bool {
  any now: Minute {
    any earlier: Minute {
      periods.matches(now, earlier) and fell_between(state, earlier, now, labels)
    }
  }
}

spec fn fell_between(state: State, earlier: Minute, now: Minute, labels: Labels) -> Bool {
  silences_go_on(state, earlier, now)
    and any name: Text { fell_on(state, name, earlier, now, labels) }
}

spec fn fell_on(state: State, server: Str, earlier: Minute, now: Minute, labels: Labels) -> Bool {
  usual = state.reported_spend(earlier, server, labels)
  status_of(state, server, earlier) is :reported and match status_of(state, server, now) {
    :reported => state.reported_spend(now, server, labels) < usual
    // A retired server's traffic is lost only if it can't have moved to a silent one.
    :out_of_service => usual > 0 and nobody_is_silent(state, now)
    :missing => false
  }
}

spec fn nobody_is_silent(state: State, minute: Minute) -> Bool {
  every name: Text { status_of(state, name, minute) is not :missing }
}

spec fn silences_go_on(state: State, earlier: Minute, now: Minute) -> Bool {
  every name: Text {
    if status_of(state, name, earlier) is :missing { status_of(state, name, now) is :missing }
  }
}
