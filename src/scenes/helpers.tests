// What the scenes of several subjects share.
import json
import server/scenarios { Reply, TestClient, as_user }
import /src/main { operator_token }
import /src/minutes { Minute }
import /src/timeline { Interval, Spend }
import /src/traffic { Row }

// The calendar. Scenes are about the minutes after 09:00 on 2026-12-14, and the weeks before.

pub fn utc(text: Str) -> Minute { Minute.read(text) else panic("it's a minute") }

pub fn past_nine(minutes: Int, weeks_back: Int = 0) -> Minute {
  utc("2026-12-14T09:00:00Z").plus(minutes - weeks_back * 7 * 24 * 60)
}

pub const nine = past_nine(0)
pub const week_ago = past_nine(0, weeks_back: 1)
pub const long_ago = utc("2026-01-01T00:00:00Z")

// The simulated clock starts months after the minutes that are asked about.
pub fn present() -> Minute { Minute.containing(Clock.now()) }

// The first `minutes` past nine, and the same minutes of some earlier `weeks`.
pub data Span { minutes: Int, weeks: Int }

pub const two_minutes = Span { minutes: 2, weeks: 2 }
pub const five_minutes = Span { minutes: 5, weeks: 4 }
pub const eight_minutes = Span { minutes: 8, weeks: 3 }

// Money and traffic. Every helper takes money in whole units, as the summary shows it.

pub type Money = Decimal(6)

pub fn micros(count: Int) -> Money { Money.units(count) }

pub fn in_micros(amount: Money) -> Int { amount.units }

pub fn row(
  spend: Money,
  region: Str = "eu",
  buyer: Str = "acme",
  device: Str = "tv",
  format: Str = "video",
  requests: Int = 100,
  bids: Int = 100,
  wins: Int = 100,
) -> Row {
  Row { region, device, format, buyer, requests, bids, wins, spend_micros: in_micros(spend) }
}

pub const usual: List<Row> = [
  row(0.2, "eu", "acme", requests: 1000, bids: 200),
  row(0.2, "eu", "bolt", requests: 1000, bids: 200),
  row(0.2, "us", "acme", requests: 1000, bids: 200),
  row(0.2, "us", "bolt", requests: 1000, bids: 200),
]

// Acme stops winning everywhere, and prices in the EU halve.
pub const troubled: List<Row> = [
  row(0, "eu", "acme", requests: 1000, bids: 0, wins: 0),
  row(0.1, "eu", "bolt", requests: 1000, bids: 200),
  row(0, "us", "acme", requests: 1000, bids: 0, wins: 0),
  row(0.2, "us", "bolt", requests: 1000, bids: 200),
]

// From the first of these to the second, the change in volume doesn't fit in 64 bits.
pub const dearest = row(10_000_000, requests: 1, bids: 2, wins: 1)
pub const busiest = row(0.2, requests: 1_000_000_000)

// Callers.

pub fn operator() -> TestClient {
  as_user("olga").with_header("authorization", "Bearer {operator_token}")
}

pub fn issue_key(role: Str, name: Str) -> Reply {
  operator().post("/keys", json.object().put("role", role).put("name", name).finish())
}

pub fn holder_of(key: Reply) -> TestClient { as_user(key.text_at("name")).with_login(key) }

pub fn engineer() -> TestClient { holder_of(issue_key("engineer", "erin")) }

// Servers and their reports.

pub fn report(minute: Minute, rows: List<Row>) -> Text {
  json.object().put("minute", minute).put("rows", rows).finish()
}

// Puts a server in service, and returns its client.
pub fn add_server(name: Str, from: Minute = long_ago, until: Minute? = none) -> TestClient {
  service = json.object().put("from", from).put("until", until).finish()
  expect operator().put("/servers/{name}", service).status() == 200
  holder_of(issue_key("server", name))
}

// Reports nine and the same minute a week ago. The server is silent now if `now` is none.
pub fn add_server_with(name: Str, earlier: List<Row>, now: List<Row>?) -> TestClient {
  server = add_server(name)
  expect server.post("/reports", report(week_ago, earlier)).status() == 201
  if now is some(rows) {
    expect server.post("/reports", report(nine, rows)).status() == 201
  }

  server
}

// Acme in the EU and zed in the US, each the same in both weeks.
pub fn add_steady_server() {
  rows: List<Row> = [row(100), row(100, "us", "zed")]
  _ = add_server_with("a", rows, rows)
}

// Adds a server, or corrects one, with a report for each minute of the span that it's in service.
// `rows_in` is given how many weeks back and minutes past nine, and returns none for a missing one.
pub fn add_history(
  name: Str,
  span: Span,
  rows_in: fn(Int, Int) -> List<Row>?,
  from: Minute = long_ago,
  until: Minute? = none,
) {
  server = add_server(name, from, until)
  for back in 0..=span.weeks {
    for offset in 0..span.minutes {
      minute = past_nine(offset, back)
      if minute < from or (until is some(end) and minute >= end) { continue }
      rows = rows_in(back, offset) else continue
      expect server.put("/reports", report(minute, rows)).status() is 200 | 201
    }
  }
}

// The server spent 100 in each earlier minute of its service. It's silent now if `now` is none.
pub fn add_spender(
  name: Str,
  span: Span,
  now: Money?,
  from: Minute = long_ago,
  until: Minute? = none,
) {
  add_history(name, span, (back, _) => [row(if back == 0 { try now } else { 100 })], from, until)
}

// Questions.

// `from` and `until` are minutes past nine. Without `periods`, it's left to the server.
pub fn ask(query: Str = "", from: Int = 0, until: Int = 1, periods: Int? = none) -> Text {
  earlier = if periods is some(count) { "&periods={count}" } else { "" }
  "/explanation?from={past_nine(from)}&until={past_nine(until)}{earlier}{query}"
}

pub fn Span.ask(self, query: Str = "") -> Text { ask(query, until: @minutes, periods: @weeks) }

pub type Name = Text where 1 <= it.size <= 40

// Ways to add a parameter to a query. The last has it in place of the ones that are needed.
pub fn queries_with(name: Name, query: Str) -> List<Text> {
  sent = name.percent_encode()
  ["{query}&{sent}=b", "{sent}=b&{query}", "{query}&{sent}=", "{query}&{sent}", "{sent}={nine}"]
}

// Answers.

pub fn summary_of(answer: Reply) -> List<Text> {
  json.decode<List<Text>>(answer.json_at("summary"))
}

pub fn money_at(answer: Reply, path: Str) -> Money { micros(answer.int_at("explanation.{path}")) }

pub fn change_in(answer: Reply) -> Money { money_at(answer, "total.change_micros.total") }

pub fn change_seen_by(client: TestClient, query: Str = "") -> Money {
  change_in(client.get(ask(query)))
}

pub const no_traffic = "No compared traffic matches this question."

pub fn sees_no_traffic(client: TestClient, query: Str = "") -> Bool {
  answer = client.get(ask(query))
  answer.json_at("explanation") == "null" and summary_of(answer).last() == no_traffic
}

pub fn minutes_used(answer: Reply) -> List<Int> {
  periods = answer.int_at("coverage.earlier_periods.size")
  List.filled_by(periods, at => answer.int_at("coverage.earlier_periods.{at}.minutes_used"))
}

pub fn timeline_in(answer: Reply) -> List<Interval> {
  json.decode<List<Interval>>(answer.json_at("timeline"))
}

pub fn went(baseline: Money, current: Money) -> Spend? {
  Spend { baseline_micros: in_micros(baseline), current_micros: in_micros(current) }
}
