// Adds up the stored reports for a chosen period, and for the earlier ones that match it.
import ./coverage
import ./minutes { Minute }
import ./roll_calls { are_complete, are_real, call_roll, Gap, Gaps, status_of }
import ./state { State }
import ./totals { Cell, Compared, count_scale, Totals }
import ./traffic { Labels, Row }

// How far apart matching periods are.
pub table Step | minutes: Int {
  hour         | 60
  day          | 24 * 60
  week         | 7 * 24 * 60
}

pub type EarlierCount = Int where 1 <= it <= 8

// A mean of any number of earlier periods loses nothing.
claim every periods: EarlierCount { count_scale % periods == 0 }

pub data Periods { from: Minute, minutes: Int, step: Step, earlier: EarlierCount }

pub fn Periods.earlier_starts(self) -> List<Minute> {
  claim result.size == @earlier
  claim every at, start in result { @from.number - start.number == (at + 1) * @step.minutes }

  List.filled_by(@earlier, back => @from.plus(-(back + 1) * @step.minutes))
}

// `minutes_used` says how many minutes each earlier period gave to the baseline.
pub data Comparison {
  cells: List<Cell>,
  gaps: List<Gap>,
  minutes_compared: Int,
  minutes_used: List<Int>,
}

// Sets each minute against the mean of the earlier minutes that it can be compared with, and leaves
// it out if there are none. `rows_of` returns the part of a server's report that's being looked
// into.
pub fn compare(
  state: State,
  periods: Periods,
  rows_of: fn(Minute, Str) -> List<Row>,
) -> Comparison {
  // Every report that's missing from any of the periods is named, and no server is named wrongly.
  claim every start in [periods.from] + periods.earlier_starts() {
    names_all_missing(result.gaps, state, start, periods.minutes)
  }

  claim every gap in result.gaps { gap.is_real(state) }

  starts = periods.earlier_starts()
  fleet = state.servers.all().to_list()
  var gaps = Gaps(), sums = Map<Labels, Compared>()
  var minutes_compared = 0, minutes_used = List.filled(periods.earlier, 0)

  for offset in 0..periods.minutes {
    invariant are_real(gaps, state, offset)
    invariant are_complete(gaps, state, periods.from, offset)
    invariant every start in starts { are_complete(gaps, state, start, offset) }

    now = call_roll(state, fleet, periods.from, offset, edit gaps)
    var matches = List<(Minute, List<Int>)>()
    for period, start in starts {
      invariant are_real(gaps, state, offset)
      invariant are_complete(gaps, state, periods.from, offset + 1)
      invariant every at, each in starts {
        are_complete(gaps, state, each, if at < period { offset + 1 } else { offset })
      }

      earlier = call_roll(state, fleet, start, offset, edit gaps)
      matches.push((start.plus(offset), coverage.baseline_servers(now, earlier) else continue))
      minutes_used[period] += 1
    }

    if matches.is_empty() { continue }
    minutes_compared += 1

    for server in coverage.reporters(now) {
      for row in rows_of(periods.from.plus(offset), fleet[server].0) {
        sums.get_or_insert(row.labels(), Compared {}).current.add(weighted(row, count_scale))
      }
    }

    weight = count_scale / matches.size
    for (minute, servers) in matches {
      for server in servers {
        for row in rows_of(minute, fleet[server].0) {
          sums.get_or_insert(row.labels(), Compared {}).baseline.add(weighted(row, weight))
        }
      }
    }
  }

  cells = sums.map((labels, sum) => Cell { labels, traffic: in_whole_micros(sum) })
  Comparison {
    cells,
    gaps: gaps.values().sorted_by(gap => (-gap.first.number, gap.server[..])),
    minutes_compared,
    minutes_used,
  }
}

spec fn names_all_missing(gaps: [Gap], state: State, start: Minute, minutes: Int) -> Bool {
  every minute: Minute {
    every name: Text {
      if 0 <= minute.number - start.number < minutes
          and status_of(state, name, minute) is :missing {
        any gap in gaps { gap.server == name and gap.spans(minute) }
      }
    }
  }
}

fn weighted(row: Row, weight: i128) -> Totals {
  Totals {
    requests: row.requests * weight,
    bids: row.bids * weight,
    wins: row.wins * weight,
    spend: row.spend_micros * weight,
  }
}

// Spending is rounded here, once for each cell, so that every sum of cells is exact.
fn in_whole_micros(sum: Compared) -> Compared {
  Compared {
    baseline: Totals { ..sum.baseline, spend: totals.unscaled(sum.baseline.spend) },
    current: Totals { ..sum.current, spend: totals.unscaled(sum.current.spend) },
  }
}
