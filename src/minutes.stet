// Whole minutes, which are the unit of reports and periods.
import time

// The start of a minute, counted from 1970 in UTC. Its text is RFC 3339.
pub data Minute { number: Int where -5_000_000_000 <= it <= 5_000_000_000 }
pub Minute is Ordered

pub Minute is Shown {
  fn text(self) -> Text { "{time.Timestamp.of(@start())}" }
}

pub Minute is FromText {
  misfit = "must be the start of a minute, such as 2027-03-01T09:00:00Z"

  fn read(text: Str) -> Minute? {
    moment = try time.parse(text)
    minute = Minute.containing(moment)
    if minute.start() == moment { minute } else { none }
  }
}

pub fn Minute.containing(moment: Moment) -> Minute {
  Minute { number: moment.seconds().floor_div(60) }
}

pub fn Minute.start(self) -> Moment { Moment.from_seconds(@number * 60) }

pub fn Minute.plus(self, minutes: Int) -> Minute { Minute { number: @number + minutes } }

test "a minute is read in any offset, and written in UTC" {
  expect Minute.read("2027-03-01T10:30:00+01:00")?.text() == "2027-03-01T09:30:00Z"
}

test "a time inside a minute isn't one" {
  expect Minute.read(each("2027-03-01T09:00:01Z", "2027-03-01T09:00:00.5Z", "2027-03-01")) is none
}

test "the first and last years can be read" {
  expect Minute.read(each("0000-01-01T00:00:00Z", "9999-12-31T23:59:00Z")) is not none
}

test "an offset can't lead out of those years, since the minute couldn't be written" {
  expect Minute.read(each("0000-01-01T00:00:00+01:00", "9999-12-31T23:59:00-01:00")) is none
}
