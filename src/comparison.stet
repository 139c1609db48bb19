// Adds up the stored reports for a chosen period, and for the earlier ones that match it.
import ./coverage
import ./minutes { Minute }
import ./roll_calls { are_complete, are_real, call_roll, Gap, Gaps, status_of }
import ./state { State }
import ./tallies { Reports, Scope, Tally }
import ./totals { Cell, count_scale }

// How far apart matching periods are.
pub table Step | minutes: Int {
  hour         | 60
  day          | 24 * 60
  week         | 7 * 24 * 60
}

pub type EarlierCount = Int where 1 <= it <= 8

// A mean of any number of earlier periods loses nothing.
claim every periods: EarlierCount { count_scale % periods == 0 }

pub data Periods { from: Minute, minutes: Int, step: Step, earlier: EarlierCount }

pub fn Periods.earlier_starts(self) -> List<Minute> {
  claim result.size == @earlier
  claim every at, start in result { @from.number - start.number == (at + 1) * @step.minutes }

  List.filled_by(@earlier, back => @from.plus(-(back + 1) * @step.minutes))
}

// `minutes_used` says how many minutes each earlier period gave to the baseline.
pub data Comparison {
  cells: List<Cell>,
  gaps: List<Gap>,
  minutes_compared: Int,
  minutes_used: List<Int>,
}

// Sets each minute against the mean of the earlier minutes that it can be compared with, and leaves
// it out if there are none.
pub fn compare(state: State, periods: Periods, scope: Scope) -> Comparison {
  // Every report that's missing from any of the periods is named, and no server is named wrongly.
  claim every start in [periods.from] + periods.earlier_starts() {
    names_all_missing(result.gaps, state, start, periods.minutes)
  }

  claim every gap in result.gaps { gap.is_real(state) }

  // A buyer's comparison has only their own labels.
  claim if state.is_filed_by_label() {
    every cell in result.cells { scope.has(cell.labels) }
  }

  starts = periods.earlier_starts()
  fleet = state.servers.all().to_list()
  var gaps = Gaps(), tally = Tally()
  var minutes_compared = 0, minutes_used = List.filled(periods.earlier, 0)

  for offset in 0..periods.minutes {
    invariant are_real(gaps, state, offset)
    invariant are_complete(gaps, state, periods.from, offset)
    invariant every start in starts { are_complete(gaps, state, start, offset) }
    invariant if state.is_filed_by_label() { tallies.is_within(tally, scope) }

    now = call_roll(state, fleet, periods.from, offset, edit gaps)
    var matches = List<Reports>()
    for period, start in starts {
      invariant are_real(gaps, state, offset)
      invariant are_complete(gaps, state, periods.from, offset + 1)
      invariant every at, each in starts {
        are_complete(gaps, state, each, if at < period { offset + 1 } else { offset })
      }

      earlier = call_roll(state, fleet, start, offset, edit gaps)
      servers = coverage.baseline_servers(now, earlier) else continue
      matches.push(Reports { minute: start.plus(offset), servers })
      minutes_used[period] += 1
    }

    if matches.is_empty() { continue }
    minutes_compared += 1

    chosen = Reports { minute: periods.from.plus(offset), servers: coverage.reporters(now) }
    tallies.add_minute(edit tally, state, fleet, scope, chosen, matches)
  }

  Comparison {
    cells: tallies.cells_of(tally),
    gaps: gaps.values().sorted_by(gap => (-gap.first.number, gap.server[..])),
    minutes_compared,
    minutes_used,
  }
}

spec fn names_all_missing(gaps: [Gap], state: State, start: Minute, minutes: Int) -> Bool {
  every minute: Minute {
    every name: Text {
      if 0 <= minute.number - start.number < minutes
          and status_of(state, name, minute) is :missing {
        any gap in gaps { gap.server == name and gap.spans(minute) }
      }
    }
  }
}
