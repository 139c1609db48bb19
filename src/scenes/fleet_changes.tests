// The warnings about servers that left or began service.
import json
import server/scenarios
import /src/main { with_server }
import /src/minutes { Minute }
import /src/traffic { Row }
import ./helpers {
  add_history, add_server, add_server_with, add_spender, ask, five_minutes, holder_of, issue_key,
  micros, minutes_used, nine, no_traffic, operator, past_nine, report, row, summary_of, two_minutes,
  utc, week_ago,
}

with scenarios

const unknown = "No minute has enough reports to be compared, so the change is unknown."

fn left_service(names: Str) -> Text {
  "Some of the baseline is from before {names} left service. That can look like a fall."
}

fn began_service(names: Str) -> Text {
  "Some of the baseline is from before {names} began service. That can look like a rise."
}

// One of the first two minutes of this week, or of the two before it.
data Tick { back: Int where 0 <= it <= 2, is_second: Bool }

fn Tick.minute(self) -> Minute { past_nine(Int(@is_second), @back) }

// A server's time in service runs from the earlier of two minutes until the later, or has no end.
data Career { one_end: Tick, other_end: Tick?, silent_in: Tick? }

fn Career.from(self) -> Minute { min(@one_end.minute(), (@other_end else @one_end).minute()) }

fn Career.until(self) -> Minute? { max(@one_end.minute(), (try @other_end).minute()) }

fn Career.rows_in(self, back: Int, offset: Int) -> List<Row>? {
  if @silent_in == Tick { back, is_second: offset == 1 } { none } else { [row(micros(1))] }
}

fn Career.covers(self, minute: Minute) -> Bool {
  @from() <= minute and minute < (@until() else past_nine(2))
}

test "a fall that reads as a rise, since servers were registered late, comes with a warning" {
  with_server(() => {
    add_spender("a", five_minutes, 70)
    for name in ["b", "c", "d"] {
      add_spender(name, five_minutes, 70, from: utc("2026-11-30T00:00:00Z"))
    }

    lines = summary_of(operator().get(five_minutes.ask()))
    expect lines[0] == began_service("b, c, d")
    expect lines[1].starts_with("Compared spending rose by 150:")
    expect summary_of(operator().get(ask(until: 5, periods: 2)))[0]
      .starts_with("Compared spending fell by 600:")
  })
}

test "a retired server's traffic reads as a fall only with a warning" {
  with_server(() => {
    silent = "Missing data from b. It's left out, and isn't counted as a fall."
    cases: List<(Minute, List<Text>, Text)> = [
      (past_nine(1), [silent, left_service("b")], "fell by 100"),
      (past_nine(0), [left_service("b")], "fell by 200"),
      (utc("2026-11-01T00:00:00Z"), [], "didn't change"),
    ]
    (retired, warnings, change) = each(cases)
    add_spender("a", five_minutes, 100)
    add_spender("b", five_minutes, none, until: retired)

    lines = summary_of(operator().get(ask(until: 2, periods: 4)))
    expect lines[..warnings.size] == warnings
    expect lines[warnings.size].starts_with("Compared spending {change}:")
  })
}

test "a replaced server gets both warnings, for every caller and filter" {
  with_server(() => {
    swap_day = utc("2026-12-10T00:00:00Z")
    add_spender("a", five_minutes, 100)
    add_spender("old", five_minutes, none, until: swap_day)
    add_spender("new", five_minutes, 100, from: swap_day)

    question = five_minutes.ask()
    warnings: List<Text> = [left_service("old"), began_service("new")]
    lines = summary_of(operator().get(question))
    expect lines[..2] == warnings and lines[2].starts_with("Compared spending didn't change:")
    expect summary_of(holder_of(issue_key("buyer", "acme")).get(question)) == lines
    expect summary_of(operator().get("{question}&region=mars")) == warnings + [no_traffic]
  })
}

test "whenever servers come, go or are silent, the summary names just those on one side of a match" (
  careers: [Career; 3],
) {
  with_server(() => {
    names = ["b", "c", "d"]
    add_spender("a", two_minutes, 100)
    for at, career in careers {
      add_history(
        names[at],
        two_minutes,
        (back, offset) => career.rows_in(back, offset),
        career.from(),
        career.until(),
      )
    }

    // A question about one minute says which of its matches are used.
    var matches = List<(Minute, Minute)>()
    for offset in 0..2 {
      answer = operator().get(ask(from: offset, until: offset + 1, periods: 2))
      for at, used in minutes_used(answer) {
        if used == 1 {
          matches.push((past_nine(offset), past_nine(offset, weeks_back: at + 1)))
        }
      }
    }

    var left = List<Str>(), began = List<Str>(), expected = List<Text>()
    for at, career in careers {
      sides = matches.map(((now, then)) => (career.covers(then), career.covers(now)))
      if sides.has((true, false)) { left.push(names[at]) }
      if sides.has((false, true)) { began.push(names[at]) }
    }

    if not left.is_empty() { expected.push(left_service(left.join(", "))) }
    if not began.is_empty() { expected.push(began_service(began.join(", "))) }

    lines = summary_of(operator().get(two_minutes.ask()))
    expect lines.filter(line => line.contains(" service.")) == expected
    if lines.find_where(line => line.starts_with("Compared spending")) is some(figures) {
      expect lines[..figures].last_items(expected.size) == expected
    }
  })
}

test "a new server that's silent leaves the change unknown" {
  with_server(() => {
    _ = add_server_with("a", [row(100)], [row(10)])
    _ = add_server("b", from: past_nine(-60))
    answer = operator().get(ask(periods: 1))
    expect answer.json_at("explanation") == "null"
    expect summary_of(answer)
      == ["Missing data from b. It's left out, and isn't counted as a fall.", unknown]
  })
}

test "a retired server that comes back owes reports for the time between" {
  with_server(() => {
    _ = add_server_with("a", [row(100)], [row(10)])
    b = add_server("b")
    expect b.post("/reports", report(past_nine(0, weeks_back: 3), [row(100)])).status() == 201
    _ = add_server("b", until: past_nine(0, weeks_back: 2))

    refusal = operator().put("/servers/b", json.object().put("from", nine).finish())
    expect refusal.status() == 409 and refusal.text_at("error") == "has_reports"

    _ = add_server("b", until: none)
    expect b.post("/reports", report(nine, [row(100)])).status() == 201
    expect summary_of(operator().get(ask(periods: 1)))
      == ["Earlier minutes with missing data from b are left out of the baseline.", unknown]

    expect b.post("/reports", report(week_ago, [])).status() == 201
    expect summary_of(operator().get(ask(periods: 1)))[0]
      .starts_with("Compared spending rose by 10:")
  })
}
