// Finds out which servers have reported a minute, and keeps a list of the reports that are missing.
import json { Json }
import ./coverage { Status }
import ./minutes { Minute }
import ./state { Server, State }

// The reports that one server still owes for one period. They needn't be consecutive.
pub data Gap { server: Text, minutes: Int, first: Minute, last: Minute }
pub Gap is Json

pub type Gaps = Map<(Minute, Text), Gap>  // by the period's start, and the server

// This doesn't call `Server.owes`, or a mistake there would change the claims along with the code.
pub spec fn status_of(state: State, name: Str, minute: Minute) -> Status {
  server = state.servers.row(name) else return :out_of_service
  if minute.number < server.from.number { return :out_of_service }
  if server.until is some(end) and minute.number >= end.number { return :out_of_service }
  if state.receipts.row((minute, name)) is none { :missing } else { :reported }
}

pub spec fn is_roll_call(statuses: [Status], state: State, minute: Minute) -> Bool {
  fleet = state.servers.entries()
  statuses.size == fleet.size
    and every at, status in statuses { status == status_of(state, fleet[at].0, minute) }
}

pub spec fn roll_call_in(state: State, minute: Minute) -> [Status] {
  opaque

  claim is_roll_call(result, state, minute)
  claim every statuses: [Status] {
    if is_roll_call(statuses, state, minute) { statuses == result }
  }

  state.servers.entries().map(((name, _)) => status_of(state, name, minute))
}

pub spec fn Gap.spans(self, minute: Minute) -> Bool {
  @first.number <= minute.number <= @last.number
}

pub spec fn Gap.is_real(self, state: State) -> Bool {
  status_of(state, @server, @first) is :missing and status_of(state, @server, @last) is :missing
}

pub spec fn names_all_missing(gaps: [Gap], state: State, start: Minute, minutes: Int) -> Bool {
  every minute: Minute {
    every name: Text {
      if 0 <= minute.number - start.number < minutes
          and status_of(state, name, minute) is :missing {
        any gap in gaps { gap.server == name and gap.spans(minute) }
      }
    }
  }
}

// Each gap is real, and ends no more than `offset` minutes into its period.
pub spec fn are_real(gaps: Gaps, state: State, offset: Int) -> Bool {
  every (start, name), gap in gaps {
    gap.server == name
      and gap.is_real(state)
      and gap.first.number <= gap.last.number <= start.number + offset
  }
}

// Every report that's missing from a period's first `minutes` is in a gap.
pub spec fn are_complete(gaps: Gaps, state: State, start: Minute, minutes: Int) -> Bool {
  every minute: Minute {
    every name: Text {
      if 0 <= minute.number - start.number < minutes
          and status_of(state, name, minute) is :missing {
        is_listed(gaps, (start, name), minute)
      }
    }
  }
}

pub spec fn is_listed(gaps: Gaps, key: (Minute, Text), minute: Minute) -> Bool {
  gaps.get(key) is some(gap) and gap.spans(minute)
}

pub spec fn lists_all_of(gaps: Gaps, earlier: Gaps) -> Bool {
  every key: (Minute, Text) {
    every minute: Minute {
      if is_listed(earlier, key, minute) { is_listed(gaps, key, minute) }
    }
  }
}

// The roll calls of a chosen minute, and of the same minute in each earlier period.
pub data Rolls {
  minute: Minute,
  now: List<Status>,
  earlier_minutes: List<Minute>,
  earlier: List<List<Status>>,
}

pub spec fn Rolls.are_true_of(self, state: State) -> Bool {
  is_roll_call(@now, state, @minute)
    and @earlier.size == @earlier_minutes.size
    and every at, then in @earlier { is_roll_call(then, state, @earlier_minutes[at]) }
}

// Calls the roll `offset` minutes into each period, and adds the missing reports to `gaps`.
pub fn call_rolls(
  state: State,
  fleet: [(Text, Server)],
  from: Minute,
  earlier_starts: [Minute],
  offset: Int,
  edit gaps: Gaps,
) -> Rolls {
  proved require fleet == state.servers.entries() and are_real(gaps, state, offset)
  proved require are_complete(gaps, state, from, offset)
  proved require every start in earlier_starts { are_complete(gaps, state, start, offset) }
  claim result.are_true_of(state) and result.minute.number == from.number + offset
  claim result.earlier_minutes.size == earlier_starts.size
    and every at, minute in result.earlier_minutes {
      minute.number == earlier_starts[at].number + offset
    }

  claim are_real(gaps, state, offset) and are_complete(gaps, state, from, offset + 1)
  claim every start in earlier_starts { are_complete(gaps, state, start, offset + 1) }

  now = call_roll(state, fleet, from, offset, edit gaps)
  earlier_minutes = earlier_starts.map(start => start.plus(offset))
  var earlier = List<List<Status>>()
  for period, start in earlier_starts {
    invariant are_real(gaps, state, offset) and are_complete(gaps, state, from, offset + 1)
    invariant every at, each in earlier_starts {
      are_complete(gaps, state, each, if at < period { offset + 1 } else { offset })
    }

    invariant earlier.size == period
    invariant every at, then in earlier { is_roll_call(then, state, earlier_minutes[at]) }

    earlier.push(call_roll(state, fleet, start, offset, edit gaps))
  }

  Rolls { minute: from.plus(offset), now, earlier_minutes, earlier }
}

// Returns each server's status in one minute of a period, and adds the missing reports to `gaps`.
fn call_roll(
  state: State,
  fleet: [(Text, Server)],
  start: Minute,
  offset: Int,
  edit gaps: Gaps,
) -> List<Status> {
  proved require fleet == state.servers.entries() and are_real(gaps, state, offset)
  claim is_roll_call(result, state, start.plus(offset))
  claim are_real(gaps, state, offset) and lists_all_of(gaps, old gaps)
  claim if are_complete(old gaps, state, start, offset) {
    are_complete(gaps, state, start, offset + 1)
  }

  minute = start.plus(offset)
  reported = Set.of(state.receipts.all().under(minute).keys().map(((_, name)) => name))
  prove every name: Text {
    reported.has(name) == (state.receipts.row((minute, name)) is not none)
  }

  var roll_call = List<Status>()
  for done, (name, server) in fleet {
    invariant roll_call.size == done
    invariant every at, status in roll_call { status == status_of(state, fleet[at].0, minute) }
    invariant are_real(gaps, state, offset) and lists_all_of(gaps, old gaps)
    invariant every at, status in roll_call {
      if status is :missing { is_listed(gaps, (start, fleet[at].0), minute) }
    }

    if not server.owes(minute) {
      roll_call.push(:out_of_service)
    } else if reported.has(name) {
      roll_call.push(:reported)
    } else {
      roll_call.push(:missing)
      edit gap = gaps.get_or_insert_by((start, name), () => Gap {
        server: name,
        minutes: 0,
        first: minute,
        last: minute,
      })

      gap.minutes += 1
      gap.last = minute
    }
  }

  roll_call
}
