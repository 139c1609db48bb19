// Adds up the stored reports for a chosen period, and for the earlier ones that match it.
part proofs/comparison

import ./coverage { Status }
import ./minutes { Minute }
import ./pairings { scaled_spend_of, Pairing, Reports, Scope, Side }
import ./periods { Periods }
import ./roll_calls { are_complete, are_real, call_roll, Gap, Gaps, is_roll_call, status_of }
import ./scaled { nearest_whole, scale }
import ./segments
import ./state { Server, State }
import ./tallies { Tally }
import ./totals { Cell }
import ./traffic { Labels }

// The servers that were silent in earlier minutes, by whether the baseline has those minutes.
pub data SilentEarlier { used: Set<Text> = Set(), left_out: Set<Text> = Set() }

fn SilentEarlier.add(edit self, fleet: [(Text, Server)], roll_call: [Status], is_used: Bool) {
  edit names = if is_used { @used } else { @left_out }
  for at, status in roll_call {
    if status is :missing { names.add(fleet[at].0) }
  }
}

// The servers that were in service on just one side of a match that was used.
pub data FleetChanges { left: Set<Text> = Set(), began: Set<Text> = Set() }

// Such a match has no silent server on either side, so only those that reported need a look.
fn FleetChanges.add(edit self, fleet: [(Text, Server)], chosen: Reports, baseline: Reports) {
  claim @has_all_of(old self)
  claim every at in baseline.servers { fleet[at].1.owes(chosen.minute) or @left.has(fleet[at].0) }

  claim every at in chosen.servers { fleet[at].1.owes(baseline.minute) or @began.has(fleet[at].0) }

  for at in baseline.servers {
    if not fleet[at].1.owes(chosen.minute) { @left.add(fleet[at].0) }
  }

  for at in chosen.servers {
    if not fleet[at].1.owes(baseline.minute) { @began.add(fleet[at].0) }
  }
}

// Each server's spending is rounded once, so their baselines needn't add up to the cells'.
pub data ServerSpend { server: Text, baseline_micros: i128 = 0, current_micros: i128 = 0 }

// `minutes_used` says how many minutes each earlier period gave to the baseline.
pub data Comparison {
  cells: List<Cell>,
  servers: List<ServerSpend>,  // those in service in any minute of any of the periods
  pairings: List<Pairing>,     // one for each minute of the chosen period
  gaps: List<Gap>,
  silent_earlier: SilentEarlier,
  fleet_changes: FleetChanges,
  minutes_compared: Int,
  minutes_used: List<Int>,
}

// Whether each combination has one cell, whose spending is that of the pairings, rounded once.
pub spec fn Comparison.is_sum_of_pairings(self, state: State, scope: Scope) -> Bool {
  @cells.all_distinct(cell => cell.labels) and every cell in @cells {
    scope.has(cell.labels) and every side: Side {
      side.spend_in(cell.traffic)
        == nearest_whole(scaled_spend_of(@pairings, state, side, cell.labels))
    }
  }
}

// Sets each minute against the mean of the earlier minutes that it can be compared with, and leaves
// it out if there are none.
pub fn compare(state: State, periods: Periods, scope: Scope) -> Comparison {
  // Every report that's missing from any of the periods is named, and no server is named wrongly.
  claim every start in [periods.from] + periods.earlier_starts() {
    names_all_missing(result.gaps, state, start, periods.minutes)
  }

  claim every gap in result.gaps { gap.is_real(state) }

  // A missing report never counts as no spending: any fall is backed by a server that isn't silent.
  claim if state.is_filed_by_label() {
    every cell in result.cells {
      if segments.change_in(cell.traffic) < 0 { has_real_fall(state, periods, cell.labels) }
    }
  }

  claim if state.is_filed_by_label() { result.is_sum_of_pairings(state, scope) }

  // No minute is paired with a report that hasn't come.
  claim every pairing in result.pairings { has_only_received(pairing, state) }

  // Every server that's in service on just one side of a match is named.
  claim every pairing in result.pairings { result.fleet_changes.names_all_in(pairing, state) }

  // A buyer's comparison has only their own labels.
  claim if state.is_filed_by_label() {
    every cell in result.cells { scope.has(cell.labels) }
  }

  // The servers' current spending adds up to the cells'.
  claim result.servers.sum(spend => spend.current_micros)
    == result.cells.sum(cell => cell.traffic.current.spend_micros)

  // Just the servers that are in service are listed, once each.
  claim result.servers.map(spend => spend.server)
    == periods.names_in_service(state.servers.entries())

  // A server that's silent throughout has nothing on either side, so it can't seem to have fallen.
  claim leaves_out_the_silent(result.servers, state, periods)

  starts = periods.earlier_starts()
  fleet = state.servers.all().to_list()
  var gaps = Gaps(), silent_earlier = SilentEarlier {}, tally = Tally(fleet)
  var minutes_compared = 0, minutes_used = List.filled(periods.earlier, 0)
  var pairings = List<Pairing>(), fleet_changes = FleetChanges {}

  for offset in 0..periods.minutes {
    invariant are_real(gaps, state, offset)
    invariant are_complete(gaps, state, periods.from, offset)
    invariant every start in starts { are_complete(gaps, state, start, offset) }
    invariant every pairing in pairings { has_only_received(pairing, state) }
    invariant every pairing in pairings { fleet_changes.names_all_in(pairing, state) }
    invariant if state.is_filed_by_label() { tallies.is_within(tally, scope) }
    invariant tallies.is_balanced(tally) and follows_fleet(tally, fleet, periods)
    invariant has_nothing_for_the_silent(tally, fleet, state, periods)
    invariant every labels: Labels {
      if state.is_filed_by_label()
          and scope.has(labels)
          and not has_real_fall(state, periods, labels) {
        tallies.scaled_change_at(tally, labels) >= 0
      }
    }

    invariant every labels: Labels {
      every side: Side {
        if state.is_filed_by_label() and scope.has(labels) {
          tallies.scaled_spend_at(tally, side, labels)
            == scaled_spend_of(pairings, state, side, labels)
        }
      }
    }

    now = call_roll(state, fleet, periods.from, offset, edit gaps)
    var earlier = List<List<Status>>()
    for period, start in starts {
      invariant are_real(gaps, state, offset)
      invariant are_complete(gaps, state, periods.from, offset + 1)
      invariant every at, each in starts {
        are_complete(gaps, state, each, if at < period { offset + 1 } else { offset })
      }

      invariant earlier.size == period
      invariant every at, then in earlier { is_roll_call(then, state, starts[at].plus(offset)) }

      earlier.push(call_roll(state, fleet, start, offset, edit gaps))
    }

    chosen = Reports { minute: periods.from.plus(offset), servers: coverage.reporters(now) }
    prove every at in chosen.servers { periods.is_served_by(fleet[at].1) } by {
      reporter_is_in_service(state, periods, chosen.minute, at)
    }

    var matches = List<Reports>()
    for period, choice in coverage.baselines(now, earlier) {
      invariant every reports in matches { were_received(reports, state) }
      invariant every pairing in pairings { fleet_changes.names_all_in(pairing, state) }
      invariant every reports in matches {
        fleet_changes.names_all_between(state, reports.minute, chosen.minute)
      }

      invariant every reports in matches {
        every at in reports.servers { now.get(at) != :missing }
      }

      invariant every labels: Labels {
        has_real_fall(state, periods, labels)
          or chosen.spends_no_less_than(matches, state, fleet, labels)
      }

      silent_earlier.add(fleet, earlier[period], is_used: choice is not none)
      servers = choice else continue
      baseline = Reports { minute: starts[period].plus(offset), servers }
      prove periods.matches(chosen.minute, baseline.minute)
      prove every labels: Labels {
        has_real_fall(state, periods, labels)
          or chosen.spend(state, fleet, labels) >= baseline.spend(state, fleet, labels)
      } by {
        less_spending_is_real(state, now, earlier[period], chosen, baseline, labels)
      }

      fleet_changes.add(fleet, chosen, baseline)
      proof reporters_show_every_change(
        fleet_changes,
        state,
        now,
        earlier[period],
        chosen,
        baseline,
      )
      matches.push(baseline)
      minutes_used[period] += 1
    }

    missing_reports = now.count(status => status is :missing)
    pairing = Pairing { chosen, matches, missing_reports }
    pairings.push(pairing)
    if matches.is_empty() { continue }
    minutes_compared += 1

    tallies.add_minute(edit tally, state, fleet, scope, pairing)
  }

  servers = servers_in_service(tally, fleet, periods)
  Comparison {
    cells: tallies.cells_of(tally),
    servers,
    pairings,
    gaps: gaps.values().sorted_by(gap => (-gap.first.number, gap.server[..])),
    silent_earlier,
    fleet_changes,
    minutes_compared,
    minutes_used,
  }
}

fn servers_in_service(
  tally: Tally,
  fleet: [(Text, Server)],
  periods: Periods,
) -> List<ServerSpend> {
  claim if tallies.is_balanced(tally) and follows_fleet(tally, fleet, periods) {
    scale * result.sum(spend => spend.current_micros)
      == tally.servers.sum(spend => i128(spend.current))
  }

  claim if follows_fleet(tally, fleet, periods) {
    result.map(spend => spend.server) == periods.names_in_service(fleet)
  }

  claim every state: State {
    if has_nothing_for_the_silent(tally, fleet, state, periods) {
      leaves_out_the_silent(result, state, periods)
    }
  }

  var servers = List<ServerSpend>()
  for at, (name, server) in fleet {
    if not periods.has_in_service(server) { continue }
    spend = tally.servers[at]
    servers.push(ServerSpend {
      server: name,
      baseline_micros: spend.baseline.rounded(),
      current_micros: spend.current.rounded(),
    })
  }

  servers
}

spec fn leaves_out_the_silent(servers: [ServerSpend], state: State, periods: Periods) -> Bool {
  every spend in servers {
    if is_silent_throughout(state, periods, spend.server) {
      spend.baseline_micros == 0 and spend.current_micros == 0
    }
  }
}

spec fn is_silent_throughout(state: State, periods: Periods, name: Str) -> Bool {
  every minute: Minute {
    if 0 <= minute.number - periods.from.number < periods.minutes {
      status_of(state, name, minute) is :missing
    }
  }
}

spec fn names_all_missing(gaps: [Gap], state: State, start: Minute, minutes: Int) -> Bool {
  every minute: Minute {
    every name: Text {
      if 0 <= minute.number - start.number < minutes
          and status_of(state, name, minute) is :missing {
        any gap in gaps { gap.server == name and gap.spans(minute) }
      }
    }
  }
}

spec fn FleetChanges.names_all_in(self, pairing: Pairing, state: State) -> Bool {
  every reports in pairing.matches {
    @names_all_between(state, reports.minute, pairing.chosen.minute)
  }
}

spec fn FleetChanges.names_all_between(self, state: State, earlier: Minute, now: Minute) -> Bool {
  every name: Text {
    was_serving = status_of(state, name, earlier) is not :out_of_service
    is_serving = status_of(state, name, now) is not :out_of_service
    was_serving == is_serving or if was_serving { @left.has(name) } else { @began.has(name) }
  }
}

spec fn has_only_received(pairing: Pairing, state: State) -> Bool {
  opaque
  were_received(pairing.chosen, state)
    and every reports in pairing.matches { were_received(reports, state) }
}

spec fn were_received(reports: Reports, state: State) -> Bool {
  every at in reports.servers {
    state.servers.entries().get(at) is some((name, _))
      and status_of(state, name, reports.minute) is :reported
  }
}

// Whether some server's spending on these labels is known to have fallen between matching minutes.
spec fn has_real_fall(state: State, periods: Periods, labels: Labels) -> Bool {
  any now: Minute {
    any earlier: Minute {
      periods.matches(now, earlier) and fell_between(state, earlier, now, labels)
    }
  }
}

spec fn fell_between(state: State, earlier: Minute, now: Minute, labels: Labels) -> Bool {
  silences_go_on(state, earlier, now)
    and any name: Text { fell_on(state, name, earlier, now, labels) }
}

spec fn fell_on(state: State, server: Str, earlier: Minute, now: Minute, labels: Labels) -> Bool {
  usual = state.reported_spend(earlier, server, labels)
  status_of(state, server, earlier) is :reported and match status_of(state, server, now) {
    :reported => state.reported_spend(now, server, labels) < usual
    // A retired server's traffic is lost only if it can't have moved to a silent one.
    :out_of_service => usual > 0 and nobody_is_silent(state, now)
    :missing => false
  }
}

spec fn nobody_is_silent(state: State, minute: Minute) -> Bool {
  every name: Text { status_of(state, name, minute) is not :missing }
}

spec fn silences_go_on(state: State, earlier: Minute, now: Minute) -> Bool {
  every name: Text {
    if status_of(state, name, earlier) is :missing { status_of(state, name, now) is :missing }
  }
}
