// Lemmas that take `compare` from fair pairings to its claims, and the terms that only they need.
part of comparison

proof fn fair_pairings_have_only_received(pairings: [Pairing], state: State, periods: Periods) {
  require every pairing in pairings { is_fair(pairing, state, periods) }
  claim every pairing in pairings { has_only_received(pairing, state) }
}

proof fn reporters_show_every_change(
  changes: FleetChanges,
  pairings: [Pairing],
  state: State,
  periods: Periods,
) {
  require every pairing in pairings { is_fair(pairing, state, periods) }
  require every pairing in pairings {
    every reports in pairing.matches {
      changes.names_reporters(state.servers.entries(), pairing.chosen, reports)
    }
  }

  claim every pairing in pairings { names_all_changes(changes, pairing, state) } by {
    prove every reports in pairing.matches {
      names_all_between(changes, state, reports.minute, pairing.chosen.minute)
    } by {
      reporters_show_a_change(changes, state, pairing.chosen, reports)
    }
  }
}

// A match with other servers in service has no silent one, so whichever came or went has reported.
proof fn reporters_show_a_change(
  changes: FleetChanges,
  state: State,
  chosen: Reports,
  baseline: Reports,
) {
  spec now = roll_call_in(state, chosen.minute)

  require chosen.servers == coverage.positions_reported(now)
  require coverage.is_like_for_like(now, roll_call_in(state, baseline.minute), baseline.servers)
  require changes.names_reporters(state.servers.entries(), chosen, baseline)

  claim names_all_between(changes, state, baseline.minute, chosen.minute)
}

proof fn every_fall_is_real(pairings: [Pairing], state: State, periods: Periods) {
  require every pairing in pairings { is_fair(pairing, state, periods) }
  claim every labels: Labels {
    has_real_fall(state, periods, labels)
      or scaled_spend_of(pairings, state, :current, labels)
        >= scaled_spend_of(pairings, state, :baseline, labels)
  }

  if pairings.last() is some(last) {
    every_fall_is_real(pairings[..pairings.size - 1], state, periods)
    prove every labels: Labels {
      fleet = state.servers.entries()
      has_real_fall(state, periods, labels)
        or last.scaled_spend(state, fleet, :current, labels)
          >= last.scaled_spend(state, fleet, :baseline, labels)
    } by {
      a_minutes_fall_is_real(last, state, periods, labels)
    }
  }
}

proof fn a_minutes_fall_is_real(pairing: Pairing, state: State, periods: Periods, labels: Labels) {
  require is_fair(pairing, state, periods)

  spec fleet = state.servers.entries()
  claim has_real_fall(state, periods, labels)
    or pairing.scaled_spend(state, fleet, :current, labels)
      >= pairing.scaled_spend(state, fleet, :baseline, labels)

  if not has_real_fall(state, periods, labels) {
    chosen = pairing.chosen
    prove every reports in pairing.matches {
      chosen.spend(state, fleet, labels) >= reports.spend(state, fleet, labels)
    } by {
      less_spending_is_real(
        state,
        roll_call_in(state, chosen.minute),
        roll_call_in(state, reports.minute),
        chosen,
        reports,
        labels,
      )
    }

    a_mean_is_no_more_than_the_most(pairing, state, labels)
  }
}

// A minute adds no fall unless it has less spending than one of its matches.
proof fn a_mean_is_no_more_than_the_most(pairing: Pairing, state: State, labels: Labels) {
  spec fleet = state.servers.entries()

  require pairing.chosen.spends_no_less_than(pairing.matches, state, fleet, labels)

  claim pairing.scaled_spend(state, fleet, :current, labels)
    >= pairing.scaled_spend(state, fleet, :baseline, labels)

  spec most = pairing.chosen.spend(state, fleet, labels)
  spec count = pairing.matches.size
  spec sum = pairing.matches.sum(reports => reports.spend(state, fleet, labels))
  prove sum <= count * most
  if count > 0 {
    prove scale / count * sum <= scale / count * count * most <= scale * most
  }
}

// The two sides are compared server by server, so if the chosen one has less, some server has less.
proof fn less_spending_is_real(
  state: State,
  now: [Status],
  earlier: [Status],
  chosen: Reports,
  baseline: Reports,
  labels: Labels,
) {
  require is_roll_call(now, state, chosen.minute), is_roll_call(earlier, state, baseline.minute)
  require chosen.servers == coverage.positions_reported(now)
  require coverage.is_like_for_like(now, earlier, baseline.servers)

  spec fleet = state.servers.entries()
  claim fell_between(state, baseline.minute, chosen.minute, labels)
    or chosen.spend(state, fleet, labels) >= baseline.spend(state, fleet, labels)

  prove now.has(:missing) or nobody_is_silent(state, chosen.minute)
  if not fell_between(state, baseline.minute, chosen.minute, labels) {
    counted = if now.has(:missing) { now } else { earlier }
    sum_le(
      range_list(0, fleet.size),
      at => spend_at(state, counted, baseline.minute, labels, at),
      at => spend_at(state, now, chosen.minute, labels, at),
    )
    spend_by_position(state, counted, baseline, labels)
    spend_by_position(state, now, chosen, labels)
  }
}

spec fn spend_at(state: State, statuses: [Status], minute: Minute, labels: Labels, at: Int) -> Int {
  (name, _) = state.servers.entries().get(at) else return 0
  if statuses.get(at) == :reported { state.reported_spend(minute, name, labels) } else { 0 }
}

proof fn spend_by_position(state: State, statuses: [Status], reports: Reports, labels: Labels) {
  require reports.servers == coverage.positions_reported(statuses)
  claim reports.spend(state, state.servers.entries(), labels)
    == range_list(0, statuses.size).sum(at => spend_at(state, statuses, reports.minute, labels, at))
}

// Whether the tally has the fleet's servers, and those that won't be listed have spent nothing now.
spec fn has_nothing_for_the_unlisted(
  tally: Tally,
  fleet: [(Text, Server)],
  periods: Periods,
) -> Bool {
  tally.servers.size == fleet.size
    and every at, spend in tally.servers { spend.current == 0 or periods.is_served_by(fleet[at].1) }
}

spec fn has_nothing_for_the_silent(
  tally: Tally,
  fleet: [(Text, Server)],
  state: State,
  periods: Periods,
) -> Bool {
  tally.servers.size == fleet.size and every at, spend in tally.servers {
    if is_silent_throughout(state, periods, fleet[at].0) {
      spend.baseline == 0 and spend.current == 0
    }
  }
}

proof fn only_reporters_spend(tally: Tally, pairings: [Pairing], state: State, periods: Periods) {
  spec fleet = state.servers.entries()

  require every pairing in pairings { is_fair(pairing, state, periods) }
  require tally.servers.size == fleet.size and tallies.has_only_reporters(tally, pairings)

  claim has_nothing_for_the_unlisted(tally, fleet, periods)
  claim has_nothing_for_the_silent(tally, fleet, state, periods)

  prove every pairing in pairings {
    every at in pairing.chosen.servers { periods.is_served_by(fleet[at].1) }
  } by {
    reporter_is_in_service(state, periods, pairing.chosen.minute, at)
  }
}

proof fn reporter_is_in_service(state: State, periods: Periods, minute: Minute, at: Int) {
  spec fleet = state.servers.entries()

  require 0 <= at < fleet.size and status_of(state, fleet[at].0, minute) is :reported
  require 0 <= minute.number - periods.from.number < periods.minutes

  claim periods.is_served_by(fleet[at].1)
}
