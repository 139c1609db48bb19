// When each part's spending was unusual, and what it was in each interval.
import json
import server/scenarios { Reply }
import /src/main { with_server }
import /src/timeline { Interval, Spend }
import /src/traffic { Row }
import ./helpers {
  Money, add_history, ask, change_in, eight_minutes, five_minutes, holder_of, in_micros, issue_key,
  micros, operator, past_nine, row, summary_of, timeline_in, went,
}

with scenarios

// What a row spent some weeks back, given what it spends now.
fn spend_in(back: Int, now: Money) -> Money { [now, 98, 100, 102][back] }

// The EU spends 40 from 09:03 until 09:07, and the US is steady.
fn dip(back: Int, offset: Int) -> List<Row> {
  [row(spend_in(back, if 3 <= offset < 7 { 40 } else { 100 })), row(spend_in(back, 100), "us")]
}

fn timing_at(answer: Reply, part: Str) -> Text { answer.json_at("explanation.{part}.timing") }

fn timing(judged: Int, unusual: Int, spells: Int = 0, main: Str = "null") -> Text {
  json.object()
    .put("minutes_judged", judged)
    .put("minutes_unusual", unusual)
    .put("spells", spells)
    .put("main", json.decode<json.RawJson>(main))
    .finish()
}

fn spell(direction: Str, from: Int, until: Int, minutes: Int, seen: (Bool, Bool)) -> Text {
  json.object()
    .put("direction", direction)
    .put("from", past_nine(from))
    .put("until", past_nine(until))
    .put("minutes", minutes)
    .put("start_seen", seen.0)
    .put("end_seen", seen.1)
    .finish()
}

// The dip, but 09:04 and 09:07 weren't reported in one of the weeks.
fn add_dip_with_gaps(weeks_back: Int) {
  add_history("a", eight_minutes, (back, offset) => {
    if back == weeks_back and offset is 4 | 7 { none } else { dip(back, offset) }
  })
}

fn add_steady_pair_until_one_is_silent() {
  add_history("a", eight_minutes, (back, _) => [row(spend_in(back, 100))])
  add_history("b", eight_minutes, (back, offset) => {
    if back == 0 and offset >= 4 { none } else { [row(spend_in(back, 100))] }
  })
}

// The EU falls at 09:02, and zed falls everywhere else at 09:05.
fn two_falls(back: Int, offset: Int) -> List<Row> {
  ["eu", "us", "apac"].flat_map(region => ["acme", "zed"].map(buyer => {
    elsewhere: Money = if buyer == "zed" and offset >= 5 { 40 } else { 100 }
    now: Money = if region == "eu" and offset >= 2 { 20 } else { elsewhere }
    row(spend_in(back, now), region, buyer)
  }))
}

fn first_segment(interval: Interval) -> Spend? { (try interval.segments)[0] }

test "a fall is given its start and its end, and the steady remainder is marked as usual" {
  with_server(() => {
    add_history("a", eight_minutes, dip)
    answer = operator().get(eight_minutes.ask())
    for part in ["total", "segments.0"] {
      expect timing_at(answer, part) == timing(8, 4, 1, spell("low", 3, 7, 4, seen: (true, true)))
    }

    when = "Unusually low from 2026-12-14T09:03:00Z until 2026-12-14T09:07:00Z."
    expect timing_at(answer, "remainder") == timing(8, 0)
    expect summary_of(answer) == [
      "Compared spending fell by 240: volume 0, win rate 0, price -240. {when}",
      "region=eu fell by 240: volume 0, win rate 0, price -240. {when}",
      "The remainder didn't change: volume 0, win rate 0, price 0. "
        + "No unusual spell: 0 of 8 judged minutes were unusual.",
    ]

    expect operator()
      .get(ask(from: 4, until: 7, periods: 3))
      .text_at("summary.1")
      .ends_with(
        ". Unusually low from 2026-12-14T09:04:00Z or earlier until 2026-12-14T09:07:00Z or later."
      )
  })
}

test "two matches, or two minutes, are too few to judge" {
  with_server(() => {
    add_history("a", eight_minutes, dip)
    for (question, fall) in [
      (ask(until: 8, periods: 2), 232),
      (ask(from: 3, until: 5, periods: 3), 120),
    ] {
      answer = operator().get(question)
      for part in ["total", "segments.0", "remainder"] { expect timing_at(answer, part) == "null" }
      expect not answer.contains("nusual")
      expect answer.text_at("summary.1")
        == "region=eu fell by {fall}: volume 0, win rate 0, price -{fall}."
    }
  })
}

test "a micro decides whether a minute is unusual" {
  with_server(() => {
    cases: List<(List<Money>, Money, Text?)> = [
      ([98, 100, 102], 92, none),
      ([98, 100, 102], 91.999999, "low"),
      ([100, 100, 100], 95, none),
      ([100, 100, 100], 105, none),
      ([100, 100, 100], 94.999999, "low"),
      ([100, 100, 100], 105.000001, "high"),
    ]
    for (earlier, now, direction) in cases {
      add_history("a", eight_minutes, (back, _) => [
        row(if back == 0 { now } else { earlier[back - 1] }),
      ])
      expect timing_at(operator().get(eight_minutes.ask()), "total") == match direction {
        some(name) => timing(8, 8, 1, spell(name, 0, 8, 8, seen: (false, false)))
        none => timing(8, 0)
      }
    }
  })
}

test "an outage is a low spell, though one earlier week was quiet" {
  with_server(() => {
    low = "Unusually low from 2026-12-14T09:00:00Z or earlier until 2026-12-14T09:05:00Z or later."
    no_spell = "No unusual spell: 0 of 5 judged minutes were unusual."
    (quiet, now, ending) = each<(Money, Money, Str)>(
      (55, 0, low),
      (55, 27, low),
      (55, 27.499999, low),
      (55, 27.5, no_spell),
      (0, 0, no_spell),
    )
    add_history("a", five_minutes, (back, _) => [row([now, 100, quiet, 100, 100][back])])
    expect operator().get(five_minutes.ask()).text_at("summary.0").ends_with(ending)
  })
}

test "a missing report doesn't break a spell or prolong it, but hides its end" {
  with_server(() => {
    add_dip_with_gaps(each(0, 1))
    expect timing_at(operator().get(eight_minutes.ask()), "segments.0")
      == timing(6, 3, 1, spell("low", 3, 7, 3, seen: (true, false)))
  })
}

test "spells that cancel are still found, and the largest or else the first is the main one" {
  with_server(() => {
    cases: List<(Money, Money, Text)> = [
      (200, 0, spell("high", 3, 6, 3, seen: (true, true))),
      (160, -120, spell("low", 0, 3, 3, seen: (false, true))),
    ]
    for (peak, change, main) in cases {
      add_history("a", eight_minutes, (back, offset) => [
        row(spend_in(back, if 3 <= offset < 6 { peak } else { 40 })),
      ])
      answer = operator().get(eight_minutes.ask())
      expect change_in(answer) == change
      expect timing_at(answer, "total") == timing(8, 8, 2, main)
      expect summary_of(answer).last() == "No segment stands out from the rest."
    }
  })
}

test "a server that goes silent makes no minute unusual" {
  with_server(() => {
    add_steady_pair_until_one_is_silent()
    expect timing_at(operator().get(eight_minutes.ask()), "total") == timing(8, 0)
  })
}

test "a segment is timed apart from an earlier one that it overlaps" {
  with_server(() => {
    add_history("a", eight_minutes, two_falls)
    expect summary_of(operator().get(eight_minutes.ask()))[1..3] == [
      "region=eu fell by 960: volume 0, win rate 0, price -960. "
        + "Unusually low from 2026-12-14T09:02:00Z until 2026-12-14T09:08:00Z or later.",
      "buyer=zed (apart from region=eu) fell by 360: volume 0, win rate 0, price -360. "
        + "Unusually low from 2026-12-14T09:05:00Z until 2026-12-14T09:08:00Z or later.",
    ]
  })
}

test "an interval adds a timeline, whose last entry may be shorter, and changes nothing else" {
  with_server(() => {
    add_history("a", eight_minutes, dip)
    answer = operator().get(eight_minutes.ask("&interval=3"))
    intervals = timeline_in(answer)
    expect intervals.map(it => it.from) == [0, 3, 6].map(past_nine)
    expect intervals.map(first_segment) == [went(300, 300), went(300, 120), went(200, 140)]
    expect intervals.map(it => it.total) == [went(600, 600), went(600, 420), went(400, 340)]
    expect answer.json_at("timeline.2")
      == `{"from":"2026-12-14T09:06:00Z","minutes_compared":2,"missing_reports":0,`
        + `"total":{"baseline_micros":400000000,"current_micros":340000000},`
        + `"segments":[{"baseline_micros":200000000,"current_micros":140000000}],`
        + `"remainder":{"baseline_micros":200000000,"current_micros":200000000}}`

    expect operator().get(eight_minutes.ask()).body
      == answer.body.replace(answer.json_at("timeline"), "null")
  })
}

test "an interval with no reports has no figures" {
  with_server(() => {
    add_dip_with_gaps(weeks_back: 0)
    answer = operator().get(eight_minutes.ask("&interval=1"))
    for at in [4, 7] {
      expect answer.json_at("timeline.{at}").ends_with(
        `"minutes_compared":0,"missing_reports":1,"total":null,"segments":null,"remainder":null}`
      )
    }
  })
}

test "an interval with a gap in an earlier week is compared with the other weeks" {
  with_server(() => {
    add_dip_with_gaps(weeks_back: 1)
    intervals = timeline_in(operator().get(eight_minutes.ask("&interval=1")))
    for at in [4, 7] {
      expect intervals[at].minutes_compared == 1 and intervals[at].missing_reports == 0
      expect first_segment(intervals[at])?.baseline_micros == in_micros(101)
    }
  })
}

test "a server that goes silent leaves both sides of an interval" {
  with_server(() => {
    add_steady_pair_until_one_is_silent()
    intervals = timeline_in(operator().get(eight_minutes.ask("&interval=4")))
    expect intervals.map(it => it.total) == [went(800, 800), went(400, 400)]
    expect intervals.map(it => it.missing_reports) == [0, 4]
  })
}

test "a baseline is rounded from the start of the period, for each combination by itself" {
  with_server(() => {
    regions = each(1, 2)
    add_history("a", eight_minutes, (back, _) => {
      List.filled_by(regions, at => row(if back == 1 { micros(1) } else { 0 }, "region-{at}"))
    })

    intervals = timeline_in(operator().get(ask("&interval=1", until: 3, periods: 3)))
    expect intervals.filter_map(it => it.total?.baseline_micros) == [0, regions, 0]
  })
}

test "a buyer's timing and timeline are their own" {
  with_server(() => {
    add_history(
      "a",
      eight_minutes,
      (back, offset) => two_falls(back, offset).filter(it => it.buyer == "acme"),
    )
    acme = holder_of(issue_key("buyer", "acme"))
    alone = acme.get(eight_minutes.ask("&interval=4"))
    expect alone.json_at("explanation.segments.0.labels") == `{"region":"eu"}`
    expect timeline_in(alone).map(first_segment) == [went(400, 240), went(400, 80)]

    add_history("a", eight_minutes, two_falls)
    expect acme.get(eight_minutes.ask("&interval=4")).body == alone.body
  })
}

test "an interval is 1 to 10,080 minutes, and a period has at most 1,440 of them" {
  with_server(() => {
    add_history("a", eight_minutes, dip)
    for value in ["0", "-1", "1.5", "x", "10081", "", "1e1", "1&interval=2"] {
      expect operator().get(eight_minutes.ask("&interval={value}")).status() == 400
    }

    for minutes in [60, 10_080] {
      expect operator().get(eight_minutes.ask("&interval={minutes}")).int_at("timeline.size") == 1
    }

    for minutes in [1, 2] {
      query = "&interval={minutes}"
      expect operator().get(ask(query, until: 1440 * minutes, periods: 3)).int_at("timeline.size")
        == 1440
      expect operator().get(ask(query, until: 1440 * minutes + 1, periods: 3)).status() == 400
    }
  })
}

test "there's no timeline without an explanation" {
  with_server(() => {
    add_history("a", eight_minutes, dip)
    answer = operator().get(eight_minutes.ask("&interval=1&region=mars"))
    expect answer.json_at("explanation") == "null" and answer.json_at("timeline") == "null"
  })
}
