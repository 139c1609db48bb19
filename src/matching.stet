// Pairs each minute of the chosen period with the earlier ones that it can be compared with.
import ./coverage { is_like_for_like, positions_reported, Status }
import ./pairings { Pairing, Reports }
import ./periods { Periods }
import ./roll_calls {
  are_complete, are_real, call_rolls, Gap, Gaps, names_all_missing, roll_call_in, Rolls,
}
import ./state { Server, State }

// The servers that were silent in earlier minutes, by whether the baseline has those minutes.
pub data SilentEarlier { used: Set<Text> = Set(), left_out: Set<Text> = Set() }

fn SilentEarlier.add(edit self, fleet: [(Text, Server)], roll_call: [Status], is_used: Bool) {
  edit names = if is_used { @used } else { @left_out }
  for at, status in roll_call {
    if status is :missing { names.add(fleet[at].0) }
  }
}

// There's one pairing for each minute of the chosen period, in order.
pub data Matching { pairings: List<Pairing>, gaps: List<Gap>, silent_earlier: SilentEarlier }

pub fn match_minutes(state: State, fleet: [(Text, Server)], periods: Periods) -> Matching {
  proved require fleet == state.servers.entries()
  claim every pairing in result.pairings { is_fair(pairing, state, periods) }
  claim every gap in result.gaps { gap.is_real(state) }
  claim every start in [periods.from] + periods.earlier_starts() {
    names_all_missing(result.gaps, state, start, periods.minutes)
  }

  starts = periods.earlier_starts()
  var pairings = List<Pairing>(), gaps = Gaps(), silent_earlier = SilentEarlier {}
  for offset in 0..periods.minutes {
    invariant are_real(gaps, state, offset) and are_complete(gaps, state, periods.from, offset)
    invariant every start in starts { are_complete(gaps, state, start, offset) }
    invariant every pairing in pairings { is_fair(pairing, state, periods) }

    rolls = call_rolls(state, fleet, periods.from, starts, offset, edit gaps)
    choices = coverage.baselines(rolls.now, rolls.earlier)
    for period, choice in choices {
      silent_earlier.add(fleet, rolls.earlier[period], is_used: choice is not none)
    }

    prove every minute in rolls.earlier_minutes { periods.matches(rolls.minute, minute) }
    pairings.push(pairing_of(rolls, choices))
  }

  Matching {
    pairings,
    gaps: gaps.values().sorted_by(gap => (-gap.first.number, gap.server[..])),
    silent_earlier,
  }
}

// `choices` has the servers that each earlier period gives to the baseline, if it's used.
fn pairing_of(rolls: Rolls, take choices: List<List<Int>?>) -> Pairing {
  proved require choices.size == rolls.earlier.size
  proved require every at, choice in choices {
    if choice is some(servers) { is_like_for_like(rolls.now, rolls.earlier[at], servers) }
  }

  claim result.chosen.minute == rolls.minute
  claim every reports in result.matches { rolls.earlier_minutes.has(reports.minute) }
  claim every state: State {
    if rolls.are_true_of(state) { compares_like_with_like(result, state) }
  }

  var matches = List<Reports>()
  for period, choice in take choices {
    servers = choice else continue
    matches.push(Reports { minute: rolls.earlier_minutes[period], servers })
  }

  Pairing {
    chosen: Reports { minute: rolls.minute, servers: coverage.reporters(rolls.now) },
    matches,
    missing_reports: rolls.now.count(status => status is :missing),
  }
}

// Whether the pairing is of a chosen minute and its earlier matches, and compares like with like.
pub spec fn is_fair(pairing: Pairing, state: State, periods: Periods) -> Bool {
  opaque
  minute = pairing.chosen.minute
  0 <= minute.number - periods.from.number < periods.minutes
    and compares_like_with_like(pairing, state)
    and every reports in pairing.matches { periods.matches(minute, reports.minute) }
}

spec fn compares_like_with_like(pairing: Pairing, state: State) -> Bool {
  now = roll_call_in(state, pairing.chosen.minute)
  pairing.chosen.servers == positions_reported(now) and every reports in pairing.matches {
    is_like_for_like(now, roll_call_in(state, reports.minute), reports.servers)
  }
}
