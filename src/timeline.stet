// Adds up each part's spending in intervals of the chosen period.
import json { Json }
import ./minutes { Minute }
import ./parts { Part }
import ./series { Point }

pub const max_intervals = 1440

pub type IntervalMinutes = Int where 1 <= it <= 10_080

pub data Spend { baseline_micros: Int, current_micros: Int }

// The parts are none if no minute was compared, since zeros would read as an outage.
pub data Interval {
  from: Minute,
  minutes_compared: Int,
  missing_reports: Int,
  total: Spend? = none,
  segments: List<Spend>? = none,
  remainder: Spend? = none,
}

pub Interval is Json { writes_null = true }

pub fn intervals(points: [Point], minutes: IntervalMinutes, segment_count: Size) -> List<Interval> {
  points.chunks(minutes).map(chunk => interval_of(chunk, segment_count))
}

fn interval_of(points: [Point], segment_count: Size) -> Interval {
  counts = Interval {
    from: points[0].minute,
    minutes_compared: points.count(point => point.spending is not none),
    missing_reports: points.sum(point => point.missing_reports),
  }

  if counts.minutes_compared == 0 { return counts }
  Interval {
    ..counts,
    total: spend_of(points, :total),
    segments: List.filled_by(segment_count, at => spend_of(points, :segment(at))),
    remainder: spend_of(points, :remainder),
  }
}

// These fit in 64 bits, since they're no more than the explanation's total.
fn spend_of(points: [Point], part: Part) -> Spend {
  var spend = Spend { baseline_micros: 0, current_micros: 0 }
  for point in points {
    spending = point.spending else continue
    spend.baseline_micros += Int(spending.baseline.in_part(part))
    spend.current_micros += Int(spending.current.in_part(part))
  }

  spend
}
