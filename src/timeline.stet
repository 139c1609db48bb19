// Adds up each part's spending in intervals of the chosen period.
import json { Json }
import ./minutes { Minute }
import ./pairings { Side }
import ./parts { Amounts, Part }
import ./series { Point }

pub const max_intervals = 1440

pub type IntervalMinutes = Int where 1 <= it <= 10_080

pub data Spend { baseline_micros: Int, current_micros: Int }

// The parts are none if no minute was compared, since zeros would read as an outage.
pub data Interval {
  from: Minute,
  minutes_compared: Int,
  missing_reports: Int,
  total: Spend? = none,
  segments: List<Spend>? = none,
  remainder: Spend? = none,
}

pub Interval is Json { writes_null = true }

spec fn Spend.micros(self, side: Side) -> Int {
  if side is :baseline { @baseline_micros } else { @current_micros }
}

pub spec fn Interval.micros(self, side: Side, part: Part) -> Int {
  match part {
    :total => @total?.micros(side) else 0
    :segment(at) => (@segments else []).get(at)?.micros(side) else 0
    :remainder => @remainder?.micros(side) else 0
  }
}

// There are figures just when a minute was compared, and then the parts add up to the total.
pub spec fn Interval.adds_up(self) -> Bool {
  if @minutes_compared == 0 {
    return @total is none and @segments is none and @remainder is none
  }

  (some(total), some(segments), some(rest)) = (@total, @segments, @remainder) else return false
  every side: Side {
    segments.sum(spend => spend.micros(side)) + rest.micros(side) == total.micros(side)
  }
}

pub fn intervals(points: [Point], minutes: IntervalMinutes, segment_count: Size) -> List<Interval> {
  claim every interval in result { interval.adds_up() }
  claim every side: Side {
    every part: Part {
      result.sum(interval => interval.micros(side, part))
        == points.sum(point => point.micros(side, part))
    }
  }

  var timeline = List<Interval>(), from = 0
  while from < points.size {
    until = min(from + minutes, points.size)
    timeline.push(interval_of(points[from..until], segment_count))
    from = until
  }

  timeline
}

fn interval_of(points: [Point], segment_count: Size) -> Interval {
  claim result.adds_up()
  claim (result.total is none) == every point in points { point.spending is none }
  claim every side: Side {
    every part: Part {
      result.micros(side, part) == points.sum(point => point.micros(side, part))
    }
  }

  counts = Interval {
    from: points[0].minute,
    minutes_compared: points.count(point => point.spending is not none),
    missing_reports: points.sum(point => point.missing_reports),
  }

  if counts.minutes_compared == 0 { return counts }

  var baseline = Amounts.zero(segment_count), current = Amounts.zero(segment_count)
  for done, point in points {
    invariant every part: Part {
      baseline.micros(part) == points[..done].sum(each => each.micros(:baseline, part))
        and current.micros(part) == points[..done].sum(each => each.micros(:current, part))
    }

    spending = point.spending else continue
    baseline.add_all(spending.baseline)
    current.add_all(spending.current)
  }

  Interval {
    ..counts,
    total: spend_of(:total, baseline, current),
    segments: List.filled_by(segment_count, at => spend_of(:segment(at), baseline, current)),
    remainder: spend_of(:remainder, baseline, current),
  }
}

// These fit in 64 bits, since they're no more than the explanation's total.
fn spend_of(part: Part, baseline: Amounts, current: Amounts) -> Spend {
  Spend { baseline_micros: Int(baseline.in_part(part)), current_micros: Int(current.in_part(part)) }
}
