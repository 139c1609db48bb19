// Lemmas for the claims that any fall is backed by a server that isn't silent, that the list of
// servers leaves out no current spending, and that every server that came or went is named.
part of comparison

// The two sides are compared server by server, so if the chosen one has less, some server has less.
proof fn less_spending_is_real(
  state: State,
  now: [Status],
  earlier: [Status],
  chosen: Reports,
  baseline: Reports,
  labels: Labels,
) {
  require is_roll_call(now, state, chosen.minute), is_roll_call(earlier, state, baseline.minute)
  require chosen.servers == coverage.positions_reported(now)
  require coverage.is_like_for_like(now, earlier, baseline.servers)

  spec fleet = state.servers.entries()
  claim fell_between(state, baseline.minute, chosen.minute, labels)
    or chosen.spend(state, fleet, labels) >= baseline.spend(state, fleet, labels)

  prove now.has(:missing) or nobody_is_silent(state, chosen.minute)
  if not fell_between(state, baseline.minute, chosen.minute, labels) {
    counted = if now.has(:missing) { now } else { earlier }
    sum_le(
      range_list(0, fleet.size),
      at => spend_at(state, counted, baseline.minute, labels, at),
      at => spend_at(state, now, chosen.minute, labels, at),
    )
    spend_by_position(state, counted, baseline, labels)
    spend_by_position(state, now, chosen, labels)
  }
}

spec fn spend_at(state: State, statuses: [Status], minute: Minute, labels: Labels, at: Int) -> Int {
  (name, _) = state.servers.entries().get(at) else return 0
  if statuses.get(at) == :reported { state.reported_spend(minute, name, labels) } else { 0 }
}

proof fn spend_by_position(state: State, statuses: [Status], reports: Reports, labels: Labels) {
  require reports.servers == coverage.positions_reported(statuses)
  claim reports.spend(state, state.servers.entries(), labels)
    == range_list(0, statuses.size).sum(at => spend_at(state, statuses, reports.minute, labels, at))
}

// Whether the tally has the fleet's servers, and those that won't be listed have spent nothing now.
spec fn follows_fleet(tally: Tally, fleet: [(Text, Server)], periods: Periods) -> Bool {
  tally.servers.size == fleet.size
    and every at, spend in tally.servers { spend.current == 0 or periods.is_served_by(fleet[at].1) }
}

spec fn has_nothing_for_the_silent(
  tally: Tally,
  fleet: [(Text, Server)],
  state: State,
  periods: Periods,
) -> Bool {
  tally.servers.size == fleet.size and every at, spend in tally.servers {
    if is_silent_throughout(state, periods, fleet[at].0) {
      spend.baseline == 0 and spend.current == 0
    }
  }
}

proof fn reporter_is_in_service(state: State, periods: Periods, minute: Minute, at: Int) {
  spec fleet = state.servers.entries()

  require 0 <= at < fleet.size and status_of(state, fleet[at].0, minute) is :reported
  require 0 <= minute.number - periods.from.number < periods.minutes

  claim periods.is_served_by(fleet[at].1)
}

spec fn FleetChanges.has_all_of(self, before: FleetChanges) -> Bool {
  every name: Text {
    (@left.has(name) or not before.left.has(name))
      and (@began.has(name) or not before.began.has(name))
  }
}

// A match with other servers in service has no silent one, so whichever came or went has reported.
proof fn reporters_show_every_change(
  changes: FleetChanges,
  state: State,
  now: [Status],
  earlier: [Status],
  chosen: Reports,
  baseline: Reports,
) {
  spec fleet = state.servers.entries()

  require is_roll_call(now, state, chosen.minute), is_roll_call(earlier, state, baseline.minute)
  require chosen.servers == coverage.positions_reported(now)
  require coverage.is_like_for_like(now, earlier, baseline.servers)
  require every at in baseline.servers {
    fleet[at].1.owes(chosen.minute) or changes.left.has(fleet[at].0)
  }

  require every at in chosen.servers {
    fleet[at].1.owes(baseline.minute) or changes.began.has(fleet[at].0)
  }

  claim changes.names_all_between(state, baseline.minute, chosen.minute)
}
