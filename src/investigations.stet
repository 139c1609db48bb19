// The route by which an engineer or a buyer asks why revenue changed.
import error
import json { Json }
import server/http { Later, Request, SignedIn }
import server/verbs { Verbs }
import ./access
import ./comparison { Comparison }
import ./explanation { Explanation }
import ./minutes { Minute }
import ./pairings { Scope, Side }
import ./parts { Part }
import ./periods { EarlierCount, Periods, Step }
import ./queries
import ./roll_calls { Gap }
import ./segments { Segment }
import ./series
import ./server_changes { ServerChange }
import ./state { database, State }
import ./summary
import ./timeline { Interval, IntervalMinutes }
import ./traffic { Label }

pub fn add_routes(edit router: http.Router<Text>) {
  // A day of a large exchange is hundreds of millions of rows. On a busy server, reports go first.
  options = http.Options { time_limit: 5m, memory: 1 << 30, priority: :low }
  router.with(options, group => group.read("GET /explanation", investigate))
}

type Grouping = server

data Question is http.Query {
  from: Minute,
  until: Minute,
  step: Step = :week,
  periods: EarlierCount = 4,
  interval: IntervalMinutes??,  // so that an empty one can be refused
  by: Grouping??,               // likewise
  region: Label?,
  device: Label?,
  format: Label?,
  buyer: Label?,
}

data EarlierPeriod { from: Minute, minutes_used: Int }
data Coverage { minutes: Int, minutes_compared: Int, earlier_periods: List<EarlierPeriod> }

// There's no explanation if no traffic was compared, since zeros would say that all is well.
data Answer {
  summary: List<Text>,
  explanation: Explanation?,
  timeline: List<Interval>?,
  servers: List<ServerChange>?,
  missing_data: List<Gap>,
  coverage: Coverage,
}

Answer is Json { writes_null = true }

fn investigate(caller: SignedIn<Text>, request: Request, query: Later<Question>) -> Answer {
  question = queries.read_strictly(request, query)
  periods = periods_of(question, Clock.now())
  interval = interval_of(question, periods)
  by = question.by.map(given => error.check_field("by", given, "can't be empty"))
  Question { region, device, format, buyer, .. } = question
  wanted = Segment { region, device, format }

  database.read(request, state => {
    scope = Scope { viewer: access.viewer_for(state, caller, buyer), wanted }
    compared = comparison.compare(state, periods, scope)
    (explained, intervals) = analyze(state, scope, compared, interval)
    servers = list_servers(compared, by)

    Answer {
      summary: summary.caveats(compared, periods)
        + summary.conclusion(compared, explained, servers),
      explanation: explained,
      timeline: intervals,
      servers,
      missing_data: compared.gaps,
      coverage: coverage_of(periods, compared),
    }
  })
}

fn analyze(
  state: State,
  scope: Scope,
  compared: Comparison,
  interval: IntervalMinutes?,
) -> (Explanation?, List<Interval>?) {
  claim if succeeds { (result.0 is none) == compared.cells.is_empty() }
  claim if succeeds { (result.1 is none) == (result.0 is none or interval is none) }

  // The timeline adds up both ways.
  claim if succeeds and result.1 is some(intervals) {
    every each in intervals { each.adds_up() }
  }

  claim if succeeds
      and state.is_filed_by_label()
      and compared.is_sum_of_pairings(state, scope)
      and result is (some(explained), some(intervals)) {
    every side: Side {
      every part: Part {
        intervals.sum(each => each.micros(side, part)) == explained.micros(side, part)
      }
    }
  }

  if compared.cells.is_empty() { return (none, none) }

  var explained = explanation.explain(compared.cells)
  named = explained.segments.map(finding => finding.labels)
  prove every side: Side {
    every part: Part {
      explained.micros(side, part) == part.spend_in(compared.cells, named, side)
    }
  } by {
    explanation.spend_is_the_cells(explained, compared.cells, side, part)
  }

  points = series.follow(state, scope, compared, named)
  explained.add_timing(points)
  (explained, interval.map(minutes => timeline.intervals(points, minutes, named.size)))
}

fn list_servers(compared: Comparison, by: Grouping?) -> List<ServerChange>? {
  if by is none or compared.cells.is_empty() { return none }
  server_changes.ranked(compared.servers)
}

fn periods_of(question: Question, now: Moment) -> Periods {
  Question { from, until, step, .. } = question
  minutes = until.number - from.number
  error.check(from.number >= 0, "from can't be before 1970")
  error.check(minutes > 0, "until has to be after from")
  error.check(until <= Minute.containing(now), "That period hasn't ended.", code: "not_ended")
  error.check(
    minutes <= step.minutes,
    "The period is longer than one {step}, so it would overlap the one before.",
    code: "too_long",
  )
  Periods { from, minutes, step, earlier: question.periods }
}

fn interval_of(question: Question, periods: Periods) -> IntervalMinutes? {
  minutes = error.check_field("interval", try question.interval, "can't be empty")
  error.check(
    periods.minutes <= timeline.max_intervals * minutes,
    "The period would have more than {timeline.max_intervals} intervals.",
    code: "too_many_intervals",
  )
  minutes
}

fn coverage_of(periods: Periods, compared: Comparison) -> Coverage {
  starts = periods.earlier_starts()
  Coverage {
    minutes: periods.minutes,
    minutes_compared: compared.minutes_compared,
    earlier_periods: List.filled_by(starts.size, at => EarlierPeriod {
      from: starts[at],
      minutes_used: compared.minutes_used[at],
    }),
  }
}
