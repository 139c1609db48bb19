// Finds out which servers have reported a minute, and keeps a list of the reports that are missing.
import json { Json }
import ./coverage { Status }
import ./minutes { Minute }
import ./periods { Periods }
import ./state { Server, State }

// The reports that one server still owes for one period. They needn't be consecutive.
pub data Gap { server: Text, minutes: Int, first: Minute, last: Minute }
pub Gap is Json

pub type Gaps = Map<(Minute, Text), Gap>  // by the period's start, and the server

// This doesn't call `Server.owes`, or a mistake there would change the claims along with the code.
pub spec fn status_of(state: State, name: Str, minute: Minute) -> Status {
  server = state.servers.row(name) else return :out_of_service
  if minute.number < server.from.number { return :out_of_service }
  if server.until is some(end) and minute.number >= end.number { return :out_of_service }
  if state.receipts.row((minute, name)) is none { :missing } else { :reported }
}

pub spec fn is_roll_call(statuses: [Status], state: State, minute: Minute) -> Bool {
  fleet = state.servers.entries()
  statuses.size == fleet.size
    and every at, status in statuses { status == status_of(state, fleet[at].0, minute) }
}

pub spec fn roll_call_in(state: State, minute: Minute) -> [Status] {
  claim is_roll_call(result, state, minute)

  state.servers.entries().map(((name, _)) => status_of(state, name, minute))
}

pub spec fn Gap.spans(self, minute: Minute) -> Bool {
  @first.number <= minute.number <= @last.number
}

pub spec fn Gap.is_real(self, state: State) -> Bool {
  status_of(state, @server, @first) is :missing and status_of(state, @server, @last) is :missing
}

pub spec fn names_all_missing(gaps: [Gap], state: State, start: Minute, minutes: Int) -> Bool {
  every minute: Minute {
    every name: Text {
      if 0 <= minute.number - start.number < minutes
          and status_of(state, name, minute) is :missing {
        any gap in gaps { gap.server == name and gap.spans(minute) }
      }
    }
  }
}

// Each gap is real, and ends no more than `offset` minutes into its period.
pub spec fn are_real(gaps: Gaps, state: State, offset: Int) -> Bool {
  every (start, name), gap in gaps {
    gap.server == name
      and gap.is_real(state)
      and gap.first.number <= gap.last.number <= start.number + offset
  }
}

// Every report that's missing from a period's first `minutes` is in a gap.
pub spec fn are_complete(gaps: Gaps, state: State, start: Minute, minutes: Int) -> Bool {
  every minute: Minute {
    every name: Text {
      if 0 <= minute.number - start.number < minutes
          and status_of(state, name, minute) is :missing {
        is_listed(gaps, (start, name), minute)
      }
    }
  }
}

// The same, for the chosen period and each earlier one.
pub spec fn cover(gaps: Gaps, state: State, periods: Periods, minutes: Int) -> Bool {
  are_complete(gaps, state, periods.from, minutes) and every period in 0..periods.earlier {
    are_complete(gaps, state, periods.earlier_start(period), minutes)
  }
}

pub spec fn is_listed(gaps: Gaps, key: (Minute, Text), minute: Minute) -> Bool {
  gaps.get(key) is some(gap) and gap.spans(minute)
}

pub spec fn lists_all_of(gaps: Gaps, earlier: Gaps) -> Bool {
  every key: (Minute, Text) {
    every minute: Minute {
      if is_listed(earlier, key, minute) { is_listed(gaps, key, minute) }
    }
  }
}

// The roll calls of a chosen minute, and of the same minute in each earlier period.
pub data Rolls { now: List<Status>, earlier: List<List<Status>> }

pub spec fn Rolls.are_for(self, state: State, periods: Periods, offset: Int) -> Bool {
  @now == roll_call_in(state, periods.from.plus(offset))
    and @earlier.size == periods.earlier
    and every period, then in @earlier {
      then == roll_call_in(state, periods.earlier_start(period).plus(offset))
    }
}

// Calls the roll `offset` minutes into each period, and adds the missing reports to `gaps`.
pub fn call_rolls(
  state: State,
  fleet: [(Text, Server)],
  periods: Periods,
  offset: Int,
  edit gaps: Gaps,
) -> Rolls {
  proved require fleet == state.servers.entries() and are_real(gaps, state, offset)
  claim result.are_for(state, periods, offset) and are_real(gaps, state, offset)
  claim if cover(old gaps, state, periods, offset) { cover(gaps, state, periods, offset + 1) }

  now = call_roll(state, fleet, periods.from, offset, edit gaps)
  var earlier = List<List<Status>>()
  for period in 0..periods.earlier {
    invariant are_real(gaps, state, offset) and earlier.size == period
    invariant if cover(old gaps, state, periods, offset) {
      are_complete(gaps, state, periods.from, offset + 1) and every at in 0..periods.earlier {
        are_complete(
          gaps,
          state,
          periods.earlier_start(at),
          if at < period { offset + 1 } else { offset },
        )
      }
    }

    invariant every at, then in earlier {
      then == roll_call_in(state, periods.earlier_start(at).plus(offset))
    }

    earlier.push(call_roll(state, fleet, periods.earlier_start(period), offset, edit gaps))
  }

  Rolls { now, earlier }
}

// Returns each server's status in one minute of a period, and adds the missing reports to `gaps`.
fn call_roll(
  state: State,
  fleet: [(Text, Server)],
  start: Minute,
  offset: Int,
  edit gaps: Gaps,
) -> List<Status> {
  proved require fleet == state.servers.entries() and are_real(gaps, state, offset)
  claim is_roll_call(result, state, start.plus(offset))
  claim are_real(gaps, state, offset) and lists_all_of(gaps, old gaps)
  claim if are_complete(old gaps, state, start, offset) {
    are_complete(gaps, state, start, offset + 1)
  }

  minute = start.plus(offset)
  reported = Set.of(state.receipts.all().under(minute).keys().map(((_, name)) => name))
  prove every name: Text {
    reported.has(name) == (state.receipts.row((minute, name)) is not none)
  }

  var roll_call = List<Status>()
  for done, (name, server) in fleet {
    invariant roll_call.size == done
    invariant every at, status in roll_call { status == status_of(state, fleet[at].0, minute) }
    invariant are_real(gaps, state, offset) and lists_all_of(gaps, old gaps)
    invariant every at, status in roll_call {
      if status is :missing { is_listed(gaps, (start, fleet[at].0), minute) }
    }

    if not server.owes(minute) {
      roll_call.push(:out_of_service)
    } else if reported.has(name) {
      roll_call.push(:reported)
    } else {
      roll_call.push(:missing)
      edit gap = gaps.get_or_insert_by((start, name), () => Gap {
        server: name,
        minutes: 0,
        first: minute,
        last: minute,
      })

      gap.minutes += 1
      gap.last = minute
    }
  }

  roll_call
}
