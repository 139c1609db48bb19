// Says whether one part's spending was unusual, and when.
import json { Json }
import ./minutes { Minute }
import ./scaled { Scaled }

const min_matches = 3
const min_spell_minutes = 3

// An unusual minute is further from the mean than this many times the range of its matches, and
// than this much of the mean.
const ranges_allowed = 2
const percent_allowed = 5

// One quiet match can widen the range until it hides an outage. So a minute is also unusually low
// if it's under this much of its lowest match.
const percent_of_lowest = 50

// What a part spent in a compared minute, and in each of its matches, in micros.
pub data Sample { minute: Minute, current: i128, matches: List<i128> }

pub type Direction = low | high

pub data Spell {
  direction: Direction,
  from: Minute,
  until: Minute,
  minutes: Int,
  start_seen: Bool,
  end_seen: Bool,
}

pub data Timing { minutes_judged: Int, minutes_unusual: Int, spells: Int, main: Spell? }
pub Timing is Json { writes_null = true }

// A usual minute has no direction.
data Judged { minute: Minute, change: Scaled, direction: Direction? }

spec fn Sample.is_judged(self) -> Bool { @matches.size >= 3 }

// Both sides are multiplied by the number of matches, so that the mean is exact.
spec fn Sample.is_unusual(self, direction: Direction) -> Bool {
  rise = @current * @matches.size - @matches.sum()
  distance = if direction is :high { rise } else { -rise }
  range = (@matches.max() else 0) - (@matches.min() else 0)
  is_far = distance > 2 * range * @matches.size and 20 * distance > @matches.sum()
  is_under_half = direction is :low
    and rise < 0
    and every spent in @matches { 2 * @current < spent }
  @is_judged() and (is_far or is_under_half)
}

// The samples are in order. Returns none if too few can be judged for there to be a spell.
pub fn timing_of(samples: [Sample]) -> Timing? {
  claim (result is none) == (samples.count(sample => sample.is_judged()) < 3)

  // A spell never begins or ends on a minute that's missing, unjudged or usual.
  claim if result is some(timing) and timing.main is some(spell) {
    is_unusual_at(samples, spell.from.number, spell.direction)
      and is_unusual_at(samples, spell.until.number - 1, spell.direction)
  }

  judged = samples.filter(sample => sample.matches.size >= min_matches).map(judge)
  if judged.size < min_spell_minutes { return none }

  prove every each in judged {
    if each.direction is some(direction) { is_unusual_at(samples, each.minute.number, direction) }
  }

  spells = judged.chunks_by(each => each.direction).filter(is_spell)
  largest = spells.max_by(run => run.sum(each => each.change).abs())  // The first wins a tie.
  prove if largest is some(run) {
    directions = run.map(each => each.direction)
    judged.has(run[0])
      and judged.has(run[run.size - 1])
      and directions[run.size - 1] == directions[0]
  }

  Timing {
    minutes_judged: judged.size,
    minutes_unusual: judged.count(each => each.direction is not none),
    spells: spells.size,
    main: largest.map(run => spell_of(run, judged)),
  }
}

spec fn is_unusual_at(samples: [Sample], minute: Int, direction: Direction) -> Bool {
  any sample in samples {
    sample.minute.number == minute and sample.is_unusual(direction)
  }
}

fn judge(sample: Sample) -> Judged {
  require min_matches <= sample.matches.size <= 8
  claim result.minute == sample.minute
  claim every direction: Direction {
    (result.direction == direction) == sample.is_unusual(direction)
  } by {
    cases sample.matches.size
  }

  // However uneven the matches are, spending nothing isn't usual unless one of them did so too.
  claim if sample.current == 0 and every spent in sample.matches { spent > 0 } {
    result.direction == :low
  }

  Sample { minute, current, matches } = sample
  highest = matches.max() else panic("a judged minute has matches")
  lowest = matches.min() else panic("a judged minute has matches")
  mean = matches.sum() * scaled.weight_in_mean_of(matches.size)
  change = current * scaled.one - mean

  is_far = change.abs() > ranges_allowed * (highest - lowest) * scaled.one
    and 100 * change.abs() > percent_allowed * mean
  direction: Direction = if change < 0 { :low } else { :high }
  is_unusual = is_far or (direction is :low and 100 * current < percent_of_lowest * lowest)
  Judged { minute, change, direction: if is_unusual { direction } else { none } }
}

fn is_spell(run: [Judged]) -> Bool {
  run.size >= min_spell_minutes and run[0].direction is not none
}

fn spell_of(run: [Judged], judged: [Judged]) -> Spell {
  (from, until) = (run[0].minute, run[run.size - 1].minute.plus(1))
  Spell {
    direction: run[0].direction else panic("a spell's minutes are unusual"),
    from,
    until,
    minutes: run.size,
    start_seen: judged.any(each => each.minute.number == from.number - 1),
    end_seen: judged.any(each => each.minute == until),
  }
}
