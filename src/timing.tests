fn minute(number: Int) -> Minute { Minute { number } }

fn direction_at(current: i128, matches: [i128]) -> Direction? {
  judge(Sample { minute: minute(0), current, matches }).direction
}

test "an unusual minute is more than twice its matches' range from their mean" {
  for (current, direction) in [
    (919, some(Direction.low)),
    (920, none),
    (1080, none),
    (1081, :high),
  ] {
    expect direction_at(current, [1000, 1020, 980]) == direction
  }
}

test "it's also more than 5% from their mean" {
  for (current, direction) in [
    (949, some(Direction.low)),
    (950, none),
    (1050, none),
    (1051, :high),
  ] {
    expect direction_at(current, List.filled(each(3..=8), i128(1000))) == direction
  }
}

test "a minute is also low under half of its lowest match, however wide their range" {
  for (current, direction) in [(0, some(Direction.low)), (27, :low), (28, none), (200, none)] {
    expect direction_at(current, [100, each(55, 56), 1000]) == direction
  }

  expect direction_at(0, [100, 0, 100]) is none
}

test "the mean isn't rounded, and anything is unusual after nothing" {
  expect direction_at(3, [1, 1, 0]) == :high
  expect direction_at(8, [10, 10, 11]) == :low
  expect direction_at(0, [0, 0, 0]) is none
  expect direction_at(1, [0, 0, 0]) == :high
}

// A minute whose matches each spent 100.
table Kind   | current: Int | matches: Int | direction: Direction? {
  usual      | 101          | 3            | none
  low        | 70           | 3            | :low
  very_low   | 40           | 7            | :low
  high       | 130          | 4            | :high
  unjudged   | 900          | 2            | none
  uncompared | 0            | 0            | none
}

fn timing_for(kinds: [Kind]) -> Timing? {
  samples = List.filled_by(kinds.size, at => Sample {
    minute: minute(at),
    current: kinds[at].current,
    matches: List.filled(kinds[at].matches, i128(100)),
  })

  timing_of(samples.filter(sample => not sample.matches.is_empty()))
}

test "a minute that isn't judged neither counts in a spell nor breaks it" {
  gap = each(Kind.unjudged, Kind.uncompared)
  expect timing_for([:low, gap, :low]) is none
  expect timing_for([:usual, :low, gap, :low])?.spells == 0
  expect timing_for([:usual, :low, gap, :low, :low, gap, :usual])?.main == Spell {
    direction: :low,
    from: minute(1),
    until: minute(5),
    minutes: 3,
    start_seen: true,
    end_seen: false,
  }
}

test "the main spell has the largest change, and the earliest wins a tie" {
  expect timing_for([:high, :high, :high, :high, :low, :very_low, :very_low])?.main?.from
    == minute(4)
  expect timing_for([:high, :high, :high, :low, :low, :low])?.main?.from == minute(0)
}

// A slow model, which tries every pair of judged minutes as the ends of a spell.
fn expected_timing(kinds: [Kind]) -> Timing? {
  judged = List.filled_by(kinds.size, at => at).filter(at => kinds[at].matches >= 3)
  if judged.size < 3 { return none }

  directions = judged.map(at => kinds[at].direction)
  var spells = 0, main: Spell? = none, largest = 0
  for first in 0..judged.size {
    direction = directions[first] else continue
    if first > 0 and directions[first - 1] == direction { continue }
    for last in first + 2..judged.size {
      if directions[first..last + 1].any(other => other != direction) { continue }
      if last + 1 < judged.size and directions[last + 1] == direction { continue }

      spells += 1
      change = judged[first..last + 1].sum(at => kinds[at].current - 100).abs()
      if change <= largest { continue }
      largest = change
      main = Spell {
        direction,
        from: minute(judged[first]),
        until: minute(judged[last] + 1),
        minutes: last + 1 - first,
        start_seen: judged.has(judged[first] - 1),
        end_seen: judged.has(judged[last] + 1),
      }
    }
  }

  minutes_unusual = directions.count(direction => direction is not none)
  Timing { minutes_judged: judged.size, minutes_unusual, spells, main }
}

type Length = Int where 1 <= it <= 4
type Stretches = List<(Kind, Length)> where it.size <= 16

test "timing agrees with the model" (stretches: Stretches) {
  kinds = stretches.flat_map(((kind, length)) => List.filled(length, kind))
  expect timing_for(kinds) == expected_timing(kinds)
}
