// These tests run the real server on a simulated network, disk and clock, which starts just after
// 2027-03-01T09:00:00Z.
import json
import tasks
import server/access_test { Customer }
import server/request_search
import server/scenarios { Reply, TestClient, anonymous, as_user, kill, power_loss, start }
import server/two_worlds
import ./minutes { Minute }
import ./server_changes { ServerChange }
import ./timeline { Interval, Spend }
import ./traffic { Row }

with scenarios

const operator_token = "a-long-token-for-the-tests"

fn with_server(scene: fn()) {
  scenarios.run(main, settings: ["OPERATOR_TOKENS=olga:{operator_token}"], scene)
}

fn operator() -> TestClient {
  as_user("olga").with_header("authorization", "Bearer {operator_token}")
}

fn issue_key(role: Str, name: Str) -> Reply {
  operator().post("/keys", json.object().put("role", role).put("name", name).finish())
}

fn holder_of(key: Reply) -> TestClient { as_user(key.text_at("name")).with_login(key) }

test "only an operator puts a server in service" {
  with_server(() => {
    service = `{"from":"2027-03-01T08:00:00Z"}`
    expect anonymous().put("/servers/a", service).status() == 401
    expect operator().put("/servers/a", service).body
      == `{"name":"a","from":"2027-03-01T08:00:00Z","until":null}`
  })
}

test "a server's service is whole minutes, in order" {
  with_server(() => {
    for service in [
      `{}`,
      `{"from":"2027-03-01T08:00:30Z"}`,
      `{"from":"2027-03-01T08:00:00Z","until":"2027-03-01T07:59:00Z"}`,
    ] {
      expect operator().put("/servers/a", service).status() == 400
    }
  })
}

test "a key signs in until it's revoked, and never as an operator" {
  with_server(() => {
    key = issue_key(each("engineer", "buyer"), "olga")
    kill()
    start([])
    expect holder_of(key).get("/keys").status() == 403

    listed = operator().get("/keys")
    expect listed.text_at("keys.0.id") == key.text_at("id")
    expect not listed.contains(key.text_at("token"))

    expect operator().delete("/keys/{key.text_at("id")}").status() == 204
    expect operator().delete("/keys/{key.text_at("id")}").status() == 404
    expect holder_of(key).get("/keys").status() == 401
  })
}

test "a server's key needs a server" {
  with_server(() => {
    expect issue_key("server", "a").text_at("error") == "unknown_server"
    _ = operator().put("/servers/a", `{"from":"2027-03-01T08:00:00Z"}`)
    expect operator().get("/servers").text_at("servers.0.name") == "a"
    expect issue_key("server", "a").status() == 201
  })
}

// Puts a server in service for the last eight weeks, and returns its client.
fn add_server(name: Str) -> TestClient {
  expect operator().put("/servers/{name}", `{"from":"2027-01-04T00:00:00Z"}`).status() == 200
  holder_of(issue_key("server", name))
}

const eight = "2027-03-01T08:00:00Z"

fn row(region: Str, buyer: Str, requests: Int = 1000, wins: Int = 100, price: Int = 2000) -> Row {
  Row {
    region,
    device: "phone",
    format: "video",
    buyer,
    requests,
    bids: wins * 2,
    wins,
    spend_micros: wins * price,
  }
}

fn report(minute: Str, rows: List<Row>) -> Text {
  json.object().put("minute", minute).put("rows", rows).finish()
}

test "a report can be repeated in any order, but only PUT changes it" {
  with_server(() => {
    server = add_server("a")
    (eu, us) = (row("eu", "acme"), row("us", "bolt"))
    expect server.post("/reports", report(eight, [eu, us])).status() == 201
    expect server.post("/reports", report(eight, [us, eu])).status() == 200
    expect server.post("/reports", report(eight, [eu])).text_at("error") == "already_reported"
    expect server.put("/reports", report(eight, [eu])).status() == 200
    expect server.post("/reports", report(eight, [eu])).status() == 200
  })
}

test "only a server reports, whatever another key is named" {
  with_server(() => {
    _ = add_server("a")
    for client in [
      operator(),
      holder_of(issue_key("buyer", "a")),
      holder_of(issue_key("engineer", "a")),
    ] {
      expect client.post("/reports", report(eight, [])).status() == 403
    }
  })
}

test "impossible totals are refused" {
  with_server(() => {
    server = add_server("a")
    good = report(eight, [row("eu", "acme"), row("us", "acme")])
    for (right, wrong) in [
      (`"requests":1000`, `"requests":0`),
      (`"requests":1000`, `"requests":-1`),
      (`"requests":1000`, `"requests":1000000001`),
      (`"wins":100`, `"wins":201`),
      (`"wins":100`, `"wins":0`),
      (`"eu"`, `""`),
      (`"eu"`, `"e\nu"`),
      (`"eu"`, `"us"`),
      ("08:00", "09:00"),
    ] {
      expect server.post("/reports", good.replace(right, wrong)).status() == 400
    }

    expect server.post("/reports", good).status() == 201
  })
}

test "a server's reports stay inside its time in service" {
  with_server(() => {
    server = add_server("a")
    _ = server.post("/reports", report(eight, []))
    for service in [
      `{"from":"2027-03-01T08:01:00Z"}`,
      `{"from":"2027-03-01T07:00:00Z","until":"2027-03-01T08:00:00Z"}`,
    ] {
      expect operator().put("/servers/a", service).text_at("error") == "has_reports"
    }

    one_minute = `{"from":"2027-03-01T08:00:00Z","until":"2027-03-01T08:01:00Z"}`
    expect operator().put("/servers/a", one_minute).status() == 200
    for minute in ["2027-03-01T07:59:00Z", "2027-03-01T08:01:00Z"] {
      expect server.post("/reports", report(minute, [])).text_at("error") == "not_in_service"
    }
  })
}

test "of two different reports that race for a minute, one is saved" {
  with_server(() => {
    server = add_server("a")
    statuses = simulate(only: [], () => tasks.map_index(2, i => {
      server.post("/reports", report(eight, [row("eu", "buyer-{i}")])).status()
    }))

    expect statuses.sorted() == [201, 409]
  })
}

test "whatever fails, a report is kept whole if it was acknowledged, and otherwise can be sent again" {
  set_time_limit(5m)
  with_server(() => {
    senders = [add_server("a"), add_server("b")]
    body = report(eight, [row("eu", "acme"), row("us", "bolt")])
    replies = simulate(() => tasks.map_index(2, i => senders[i].post("/reports", body)))
    for i, reply in replies {
      repeat = senders[i].post("/reports", body).status()
      if reply.end is :status(201) { expect repeat == 200 } else { expect repeat is 200 | 201 }
    }
  })
}

const week_ago = "2027-02-22T08:00:00Z"
const why = "/explanation?from=2027-03-01T08:00:00Z&until=2027-03-01T08:01:00Z"

const usual: List<Row> = [
  row("eu", "acme"),
  row("eu", "bolt"),
  row("us", "acme"),
  row("us", "bolt"),
]

// Acme stops winning everywhere, and prices in the EU halve.
const troubled: List<Row> = [
  row("eu", "acme", wins: 0),
  row("eu", "bolt", price: 1000),
  row("us", "acme", wins: 0),
  row("us", "bolt"),
]

fn engineer() -> TestClient { holder_of(issue_key("engineer", "erin")) }

fn add_server_with(name: Str, earlier: List<Row>, now: List<Row>?) -> TestClient {
  server = add_server(name)
  expect server.post("/reports", report(week_ago, earlier)).status() == 201
  if now is some(rows) {
    expect server.post("/reports", report(eight, rows)).status() == 201
  }

  server
}

test "two overlapping faults are explained, each once, however often they're reported" {
  with_server(() => {
    server = add_server_with("a", usual, troubled)
    expect server.call(each("POST", "PUT"), "/reports", report(eight, troubled)).status() == 200
    kill()
    start([])

    answer = engineer().get(why)
    for (path, expected) in [
      ("total.change_micros.total", "-500000"),
      ("segments.0.labels", `{"buyer":"acme"}`),
      ("segments.0.change_micros", `{"total":-400000,"volume":0,"win_rate":-400000,"price":0}`),
      ("segments.0.baseline", `{"requests":2000,"bids":400,"wins":200,"spend_micros":400000}`),
      ("segments.1.labels", `{"region":"eu"}`),
      ("segments.1.excluding", `[{"buyer":"acme"}]`),
      ("segments.1.change_micros", `{"total":-100000,"volume":0,"win_rate":0,"price":-100000}`),
      ("segments.1.current", `{"requests":1000,"bids":200,"wins":100,"spend_micros":100000}`),
      ("remainder.change_micros.total", "0"),
    ] {
      expect answer.json_at("explanation.{path}") == expected
    }

    expect answer.int_at("explanation.segments.size") == 2
    expect summary_of(answer) == [
      "Earlier minutes with missing data from a are left out of the baseline.",
      "Compared spending fell by 0.5: volume 0, win rate -0.4, price -0.1.",
      "buyer=acme fell by 0.4: volume 0, win rate -0.4, price 0.",
      "region=eu (apart from buyer=acme) fell by 0.1: volume 0, win rate 0, price -0.1.",
      "The remainder didn't change: volume 0, win rate 0, price 0.",
    ]
  })
}

test "a region's large fall is named, though five small buyers came or went" {
  with_server(() => {
    small = List.filled_by(5, i => row("us", "small-{i}", price: 30))
    (came, went) = each((small, List<Row>()), (List<Row>(), small))
    steady = row("us", "acme", price: 34_000)
    _ = add_server_with(
      "a",
      went + [steady, row("eu", "acme", price: 17_000)],
      came + [steady, row("eu", "acme", price: 16_150)],
    )

    expect engineer().get(why).contains("region=eu fell by 0.085:")
  })
}

// A row whose spending is in whole units.
fn video(requests: Int, bids: Int, wins: Int, spend: Int) -> Row {
  Row { ..row("eu", "acme"), device: "tv", requests, bids, wins, spend_micros: spend * 1_000_000 }
}

fn banner(requests: Int, bids: Int, wins: Int, spend: Int) -> Row {
  Row { ..video(requests, bids, wins, spend), format: "banner" }
}

fn summary_of(answer: Reply) -> List<Text> { json.decode<List<Text>>(answer.json_at("summary")) }

const dear_video = video(1000, 500, 100, 800)
const cheap_banners = banner(9000, 4500, 900, 900)

test "losing cheap requests is volume, though the mean price rises" {
  with_server(() => {
    _ = add_server_with("a", [dear_video, cheap_banners], [dear_video, banner(1000, 500, 100, 100)])
    expect summary_of(engineer().get("{why}&periods=1")) == [
      "Compared spending fell by 800: volume -800, win rate 0, price 0.",
      "format=banner fell by 800: volume -800, win rate 0, price 0.",
      "The remainder didn't change: volume 0, win rate 0, price 0.",
    ]
  })
}

test "losing dear wins is win rate, though the mean price falls" {
  with_server(() => {
    _ = add_server_with(
      "a",
      [dear_video, cheap_banners],
      [video(1000, 250, 50, 450), cheap_banners],
    )
    expect summary_of(engineer().get("{why}&periods=1")) == [
      "Compared spending fell by 350: volume 0, win rate -400, price +50.",
      "format=video fell by 350: volume 0, win rate -400, price +50.",
      "The remainder didn't change: volume 0, win rate 0, price 0.",
    ]
  })
}

fn change_seen_by(client: TestClient, query: Str = "") -> Int {
  client.get("{why}{query}").int_at("explanation.total.change_micros.total")
}

const no_traffic = "No compared traffic matches this question."

fn sees_no_traffic(client: TestClient, query: Str = "") -> Bool {
  answer = client.get("{why}{query}")
  answer.json_at("explanation") == "null" and summary_of(answer).last() == no_traffic
}

test "an investigation can be narrowed by any label" {
  with_server(() => {
    _ = add_server_with("a", usual, troubled)
    client = if each(true, false) { engineer() } else { operator() }
    expect change_seen_by(client, "&region=eu&device=phone&format=video") == -300_000
    expect change_seen_by(client, "&buyer=bolt") == -100_000
    expect sees_no_traffic(client, "&device=tv")
    expect sees_no_traffic(client, "&format=banner")
  })
}

test "the baseline is the mean of the matching minutes" {
  with_server(() => {
    server = add_server("a")
    for (minute, price) in [
      (eight, 1),
      ("2027-03-01T08:01:00Z", 5000),
      ("2027-03-01T07:00:00Z", 2),
      ("2027-02-28T08:00:00Z", 3),
      (week_ago, 11),
      ("2027-02-15T08:00:00Z", 31),
    ] {
      _ = server.post("/reports", report(minute, [row("eu", "acme", price: price)]))
    }

    client = engineer()
    expect change_seen_by(client, "&step=hour") == -100
    expect change_seen_by(client, "&step=day") == -200
    expect change_seen_by(client, "&periods=1") == -1000
    expect change_seen_by(client) == -2000
  })
}

test "a silent server is missing data, until it reports that it had no traffic" {
  with_server(() => {
    _ = add_server_with("a", usual, usual)
    silent = add_server_with("b", usual, none)
    client = engineer()
    expect change_seen_by(client) == 0
    expect client.get("{why}&periods=1").json_at("missing_data")
      == `[{"server":"b","minutes":1,"first":"2027-03-01T08:00:00Z","last":"2027-03-01T08:00:00Z"}]`

    _ = silent.post("/reports", report(eight, []))
    answer = client.get("{why}&periods=1")
    expect answer.json_at("missing_data") == "[]"
    expect answer.int_at("explanation.total.change_micros.volume") == -800_000
  })
}

// If b is now carrying 150, demand hasn't fallen at all. Only its report can settle that.
test "traffic that moves to a silent server reads as a fall, until that server reports" {
  with_server(() => {
    hundred: List<Row> = [row("eu", "acme", price: 1_000_000)]
    _ = add_server_with("a", hundred, [row("eu", "acme", 500, 50, 1_000_000)])
    silent = add_server_with("b", hundred, none)
    client = engineer()
    answer = client.get("{why}&periods=1")
    expect answer.text_at("summary.0").starts_with("Missing data from b.")
    expect answer.text_at("summary.1").starts_with("Compared spending fell by 50:")

    _ = silent.post("/reports", report(eight, [row("eu", "acme", 1500, 150, 1_000_000)]))
    expect change_seen_by(client) == 0
  })
}

const two_weeks_ago = "2027-02-15T08:00:00Z"

// Reports one row, with as many requests, bids and wins as units spent.
fn report_spend(server: TestClient, minute: Str, spend: Int) {
  expect server.post("/reports", report(minute, [video(spend, spend, spend, spend)])).status()
    == 201
}

fn minutes_used(answer: Reply) -> List<Int> {
  periods = answer.int_at("coverage.earlier_periods.size")
  List.filled_by(periods, at => answer.int_at("coverage.earlier_periods.{at}.minutes_used"))
}

test "one long silence doesn't hide the others' fall, and a complete week is still preferred" {
  with_server(() => {
    (a, b, client) = (add_server("a"), add_server("b"), engineer())
    for (minute, spend) in [(two_weeks_ago, 80), (week_ago, 120), (eight, 10)] {
      report_spend(a, minute, spend)
    }

    var answer = client.get("{why}&periods=2")
    expect summary_of(answer) == [
      "Missing data from b. It's left out, and isn't counted as a fall.",
      "Some minutes were compared with b silent on both sides.",
      "Compared spending fell by 90: volume -90, win rate 0, price 0.",
      "No segment stands out from the rest.",
    ]
    expect answer.int_at("coverage.minutes_compared") == 1 and minutes_used(answer) == [1, 1]
    expect answer.int_at("missing_data.size") == 3
    for at in 0..3 { expect answer.text_at("missing_data.{at}.server") == "b" }

    report_spend(b, two_weeks_ago, 80)
    answer = client.get("{why}&periods=2")
    expect summary_of(answer) == [
      "Missing data from b. It's left out, and isn't counted as a fall.",
      "Earlier minutes with missing data from b are left out of the baseline.",
      "Compared spending fell by 70: volume -70, win rate 0, price 0.",
      "No segment stands out from the rest.",
    ]
    expect minutes_used(answer) == [0, 1]

    // Now b was silent last week, but isn't in the chosen minute.
    report_spend(b, eight, 110)
    answer = client.get("{why}&periods=1")
    expect answer.json_at("explanation") == "null"
    expect summary_of(answer) == [
      "Earlier minutes with missing data from b are left out of the baseline.",
      "No minute has enough reports to be compared, so the change is unknown.",
    ]
  })
}

test "whoever is silent, the summary names just those in the earlier minutes that it used or didn't" (
  is_silent: [[Bool; 3]; 3],
) {
  with_server(() => {
    names = ["a", "b", "c"]
    senders = names.map(name => add_server(name))
    for back, minute in [eight, week_ago, two_weeks_ago] {
      for at, sender in senders {
        if not is_silent[back][at] { report_spend(sender, minute, 1) }
      }
    }

    answer = engineer().get("{why}&periods=2")
    used = minutes_used(answer)
    for (minutes, opening, ending) in [
      (0, "Earlier minutes with missing data from", "are left out of the baseline."),
      (1, "Some minutes were compared with", "silent on both sides."),
    ] {
      periods = [0, 1].filter(period => used[period] == minutes)
      silent = [0, 1, 2].filter(at => periods.any(period => is_silent[period + 1][at]))
      said = summary_of(answer).filter(line => line.starts_with(opening))
      if silent.is_empty() {
        expect said == []
      } else {
        expect said == ["{opening} {silent.map(at => names[at]).join(", ")} {ending}"]
      }
    }
  })
}

test "an answer counts scattered gaps, and the minutes that each earlier period gave" {
  with_server(() => {
    server = add_server("a")
    for time in ["06:01", "07:01", "07:03", "08:01", "08:03"] {
      expect server.post("/reports", report("2027-03-01T{time}:00Z", usual)).status() == 201
    }

    answer =
      engineer().get("/explanation?from={eight}&until=2027-03-01T08:05:00Z&step=hour&periods=2")
    expect answer.json_at("missing_data.0")
      == `{"server":"a","minutes":3,"first":"2027-03-01T08:00:00Z","last":"2027-03-01T08:04:00Z"}`
    for (path, expected) in [
      ("minutes", "5"),
      ("minutes_compared", "2"),
      ("earlier_periods.0", `{"from":"2027-03-01T07:00:00Z","minutes_used":2}`),
      ("earlier_periods.1", `{"from":"2027-03-01T06:00:00Z","minutes_used":1}`),
    ] {
      expect answer.json_at("coverage.{path}") == expected
    }
  })
}

test "there's no explanation when nobody has reported" {
  with_server(() => {
    _ = add_server_with("a", usual, none)
    answer = engineer().get(why)
    expect answer.json_at("explanation") == "null"
    expect answer.int_at("coverage.minutes_compared") == 0
    expect answer.text_at("missing_data.0.first") == eight
  })
}

test "a buyer investigates only their own traffic, and a server none" {
  with_server(() => {
    server = add_server_with("a", usual, troubled)
    bolt = holder_of(issue_key("buyer", "bolt"))
    expect change_seen_by(bolt, each("", "&buyer=bolt", "&buyer=")) == -100_000
    expect bolt.get("{why}&buyer=acme").status() == 403
    expect bolt.get("{why}&buyer=nobody").status() == 403
    expect sees_no_traffic(holder_of(issue_key("buyer", "acm")))
    expect server.get(why).status() == 403
    expect anonymous().get(why).status() == 401

    // Nothing in the answer depends on another buyer.
    before = bolt.get(why).body
    without_acme = troubled.filter(row => row.buyer != "acme")
    expect server.put("/reports", report(eight, without_acme + [row("asia", "core")])).status()
      == 200
    expect bolt.get(why).body == before
  })
}

test "buyers with similar labels each get all of their own rows, however those were mixed" {
  with_server(() => {
    buyers = ["acme", "Acme", "acm", "acme ", "acme/x", "acmé"]
    var rows = List<Row>()
    for region in ["us", "eu", "asia"] {
      for at, buyer in buyers { rows.push(row(region, buyer, wins: 1, price: 10.pow(at))) }
    }

    _ = add_server_with("a", [], rows)
    for at, buyer in buyers {
      client = as_user("buyer-{at}").with_login(issue_key("buyer", buyer))
      expect change_seen_by(client) == 3 * 10.pow(at)
    }

    expect change_seen_by(engineer()) == 333_333
  })
}

test "a period has to have ended, and can't overlap the earlier ones" {
  with_server(() => {
    client = engineer()
    for (rest, status) in [
      ("until=2027-03-01T08:00:00Z&step=hour&periods=8", 200),
      ("until=2027-03-01T08:01:00Z&step=hour", 400),
      ("until=2027-03-01T09:00:00Z", 200),
      ("until=2027-03-01T09:01:00Z", 400),
      ("until=2027-03-01T07:00:00Z", 400),
      ("until=2027-03-01T08:00:00Z&periods=0", 400),
      ("until=2027-03-01T08:00:00Z&periods=9", 400),
    ] {
      expect client.get("/explanation?from=2027-03-01T07:00:00Z&{rest}").status() == status
    }
  })
}

test "a figure that's too large to send is refused, and not wrapped" {
  with_server(() => {
    dear = row("eu", "acme", requests: 1, wins: 1, price: 10_000_000_000_000)
    _ = add_server_with("a", [dear], [row("eu", "acme", requests: 1_000_000_000)])
    expect engineer().get(why).text_at("error") == "too_large"
  })
}

test "a period from before 1970 is refused, since its earlier ones might have no date" {
  with_server(() => {
    expect engineer()
        .get("/explanation?from=0000-01-01T00:00:00Z&until=0000-01-01T00:01:00Z")
        .status()
      == 400
  })
}

test "an answer that races with a correction sees all of it or none" {
  with_server(() => {
    server = add_server_with("a", usual, usual)
    client = engineer()
    replies = simulate(only: [], () => tasks.map_index(3, i => {
      if i == 0 { server.put("/reports", report(eight, troubled)) } else { client.get(why) }
    }))

    for answer in replies[1..] {
      expect answer.int_at("explanation.total.change_micros.total") is 0 | -500_000
    }

    expect change_seen_by(client) == -500_000
  })
}

// A customer is a buyer. Operators, engineers and auction servers serve them all.
fn set_up_buyer(name: Str) -> Customer {
  rows: List<Row> = [row("{name}-east", name), row("{name}-west", name)]
  server = add_server_with("server-{name.size}", rows, copy rows[..1])

  // Every buyer is told of a server's gaps, so the other buyer's answers would change if it had
  // any.
  for day in ["01", "08", "15"] {
    expect server.post("/reports", report("2027-02-{day}T08:00:00Z", rows)).status() == 201
  }

  buyer = holder_of(issue_key("buyer", name))
  expect change_seen_by(buyer) == -200_000
  expect change_seen_by(buyer, "&buyer={name}") == -200_000

  Customer {
    people: [buyer],
    staff: [operator(), engineer(), server],
    staff_only: ["/servers/*", "/keys/*", "/reports"],
  }
}

test "each route keeps buyers apart" {
  set_time_limit(5m)
  access_test.run(with_server, set_up_buyer)
}

// The search sends its requests as `people`, and only staff can write.
fn set_up_everyone(name: Str) -> Customer {
  customer = set_up_buyer(name)
  Customer { people: customer.staff + customer.people }
}

test "no sequence of requests breaks a rule" (seed: request_search.Seed) {
  request_search.run(with_server, seed, set_up_everyone)
}

test "a buyer can't tell that another's traffic changed" {
  two_worlds.run(with_server, worlds => {
    server = add_server_with("a", usual, troubled)
    bolt = holder_of(issue_key("buyer", "bolt"))
    _ = worlds.secretly(
      owner: holder_of(issue_key("buyer", "acme")),
      outsiders: [bolt, anonymous()],
      () => server.put("/reports", report(eight, troubled + [row("asia", "acme")])),
    )
    worlds.also_get([
      why,
      "{why}&buyer=acme",
      "{why}&region=asia",
      "{why}&interval=1",
      "{why}&by=server",
    ])
  })
}

test "a buyer can't tell whether another has any traffic, even if it's too large to explain" {
  two_worlds.run(with_server, worlds => {
    (earlier, now) =
      (usual.filter(it => it.buyer == "bolt"), troubled.filter(it => it.buyer == "bolt"))
    server = add_server_with("a", earlier, now)
    bolt = holder_of(issue_key("buyer", "bolt"))
    dear = row("eu", "acme", requests: 1, wins: 1, price: 10_000_000_000_000)
    flood = row("eu", "acme", requests: 1_000_000_000)
    _ = worlds.secretly(
      owner: holder_of(issue_key("buyer", "acme")),
      outsiders: [bolt, anonymous()],
      () => {
        expect server.put("/reports", report(week_ago, earlier + [dear])).status() == 200
        server.put("/reports", report(eight, now + [flood]))
      },
    )
    worlds.also_get([
      why,
      "{why}&buyer=acme",
      "{why}&buyer=bolt",
      "{why}&region=eu",
      "{why}&by=server",
    ])
  })
}

test "a revoked key can't investigate or report" {
  with_server(() => {
    _ = add_server("a")
    (buyer, server) = (issue_key("buyer", "acme"), issue_key("server", "a"))
    expect holder_of(buyer).get(why).status() == 200
    expect holder_of(server).put("/reports", report(eight, usual)).status() == 201

    for key in [buyer, server] { _ = operator().delete("/keys/{key.text_at("id")}") }
    expect holder_of(buyer).get(why).status() == 401
    expect holder_of(server).put("/reports", report(eight, usual)).status() == 401
  })
}

test "an operator removes old reports, which are then missing data" {
  with_server(() => {
    server = add_server_with("a", usual, troubled)
    expect server.delete("/reports?before={eight}").status() == 403
    expect operator().delete("/reports?before=").status() == 400
    expect operator().delete("/reports?before={eight}").body == `{"reports":1}`

    answer = engineer().get("{why}&periods=1")
    expect answer.json_at("explanation") == "null"
    expect answer.int_at("missing_data.size") == 1
    expect answer.text_at("missing_data.0.first") == week_ago
    expect server.post("/reports", report(eight, troubled)).status() == 200
  })
}

// Acme in the EU and zed in the US, each the same in both weeks.
fn add_steady_server() {
  acme = video(100, 100, 100, 100)
  rows: List<Row> = [acme, Row { ..acme, region: "us", buyer: "zed" }]
  _ = add_server_with("a", rows, rows)
}

// Returns the refusal, once it's sure that nothing was removed.
fn refused_cleanup(query: Str) -> Reply {
  answer = operator().get(why).body
  reply = operator().delete("/reports?{query}")
  expect reply.status() == 400
  expect operator().get(why).body == answer
  reply
}

test "a cleanup with a mistyped year removes nothing" {
  with_server(() => {
    add_steady_server()
    _ = refused_cleanup("before=2062-12-01T00:00:00Z")
  })
}

test "a cleanup that's meant for one server doesn't remove every server's reports" {
  with_server(() => {
    add_steady_server()
    expect refused_cleanup("before={eight}&server=b").text_at("message").starts_with("server: ")
  })
}

test "a cleanup's cutoff may be the present minute, and no later" (distance: u16) {
  with_server(() => {
    add_steady_server()
    present = Minute.containing(Clock.now())
    for minutes in [1, 1 + Int(distance)] { _ = refused_cleanup("before={present.plus(minutes)}") }
    expect operator().delete("/reports?before={present}").int_at("reports") == 2
  })
}

type Name = Text where 1 <= it.size <= 40

// Ways to add a parameter to a query. The last has it in place of the ones that are needed.
fn queries_with(name: Name, query: Str) -> List<Text> {
  sent = name.percent_encode()
  ["{query}&{sent}=b", "{sent}=b&{query}", "{query}&{sent}=", "{query}&{sent}", "{sent}={eight}"]
}

test "a cleanup with any other parameter is refused by its name" (name: Name) {
  if name == "before" { return }
  with_server(() => {
    add_steady_server()
    for query in queries_with(name, "before={eight}") {
      expect refused_cleanup(query).text_at("message").starts_with("{name}: ")
    }
  })
}

test "a mistyped label matches no traffic, and nor does another buyer's" {
  with_server(() => {
    add_steady_server()
    expect operator()
      .get("{why}&periods=1&region=eu")
      .text_at("summary.0")
      .contains("didn't change")

    answer = operator().get("{why}&periods=1&region=EU")
    expect answer.status() == 200 and summary_of(answer) == [no_traffic]
    expect answer.json_at("explanation") == "null"
    expect answer.int_at("coverage.minutes_compared") == 1

    acme = holder_of(issue_key("buyer", "acme"))
    for region in ["us", "mars"] {
      expect acme.get("{why}&periods=1&region={region}").body == answer.body
    }
  })
}

test "a question with a mistyped parameter is refused" {
  with_server(() => {
    add_steady_server()
    reply = operator().get("{why}&periods=1&regoin=eu")
    expect reply.status() == 400 and reply.text_at("message") == "regoin: isn't a known parameter"
  })
}

test "a question with any unknown parameter is refused by its name" (name: Name) {
  if name is "from" | "until" | "step" | "periods" | "interval" | "by" { return }
  if name is "region" | "device" | "format" | "buyer" { return }

  with_server(() => {
    for query in queries_with(name, why.trim_prefix("/explanation?")) {
      reply = operator().get("/explanation?{query}")
      expect reply.status() == 400 and reply.text_at("message").starts_with("{name}: ")
    }
  })
}

test "a known parameter still narrows the traffic if its name is escaped" {
  with_server(() => {
    _ = add_server_with("a", usual, troubled)
    expect change_seen_by(engineer(), "&%62uyer=bolt&") == -100_000
  })
}

type Presence = absent | all_zeros | busy

test "a question is explained just when a compared row matches it, on either side" {
  with_server(() => {
    (earlier, now) = (each(Presence.all), each(Presence.all))
    rare = Row { ..row("rare", "rare"), device: "rare", format: "rare" }
    rows = [earlier, now].map(presence => match presence {
      :absent => usual
      :all_zeros => usual + [Row { ..rare, requests: 0, bids: 0, wins: 0, spend_micros: 0 }]
      :busy => usual + [rare]
    })

    _ = add_server_with("a", rows[0], rows[1])
    _ = add_server_with("silent", [rare], none)  // Its row matches, but isn't compared.
    whole = operator().get(why)
    for label in ["region", "device", "format", "buyer"] {
      answer = operator().get("{why}&{label}=rare")
      for field in ["missing_data", "coverage"] {
        expect answer.json_at(field) == whole.json_at(field)
      }

      if earlier is :absent and now is :absent {
        expect answer.json_at("explanation") == "null"
        expect summary_of(answer) == [
          "Missing data from silent. It's left out, and isn't counted as a fall.",
          "Earlier minutes with missing data from a, silent are left out of the baseline.",
          no_traffic,
        ]
      } else {
        expect answer.json_at("explanation") != "null" and not answer.contains(no_traffic)
      }
    }
  })
}

test "a buyer with no traffic gets the same answer, whether or not anyone else has some" {
  with_server(() => {
    server = add_server_with("a", [], [])
    idle = engineer().get(why)
    expect summary_of(idle).last() == no_traffic

    core = holder_of(issue_key("buyer", "core"))
    expect core.get(why).body == idle.body
    expect server.put("/reports", report(each(week_ago, eight), usual)).status() == 200
    expect core.get(why).body == idle.body
  })
}

test "a region with a control character above U+007E is refused, and its minute stays missing" {
  with_server(() => {
    server = add_server("a")
    for region in ["e\u{7f}", "e\u{80}", "e\u{9f}"] {
      expect server.post("/reports", report(eight, [row(region, "acme")])).status() == 400
    }

    for at, region in ["e~", "e\u{a0}", "eé"] {
      minute = "2027-03-01T07:0{at}:00Z"
      expect server.post("/reports", report(minute, [row(region, "acme")])).status() == 201
    }

    expect engineer().get(why).text_at("missing_data.0.first") == eight
  })
}

test "in any label of a report or a correction, just the control characters are refused, all alike" {
  with_server(() => {
    server = add_server("a")
    (method, label) = (each("POST", "PUT"), each("us", "tv", "banner", "bolt"))
    rows: List<Row> = [row("eu", "acme"), Row { ..cheap_banners, region: "us", buyer: "bolt" }]
    newline = server.call(method, "/reports", report(eight, rows).replace(label, `e\nu`))

    // Many of those after U+009F have a byte from 0x80 to 0x9F in their UTF-8.
    for code in 0..0x120 {
      character = Char.of(u32(code)) else panic("it's below the surrogates")
      minute = Minute.containing(Clock.now() - 24h).plus(code)
      body = report("{minute}", rows).replace(json.quote(label), json.quote("e{character}u"))
      reply = server.call(method, "/reports", body)
      if code is 0..=0x1f | 0x7f..=0x9f {
        expect reply.status() == 400 and reply.body == newline.body
      } else {
        expect reply.status() == 201
      }
    }
  })
}

// A plain model of the stored reports: two servers, in the chosen minute and a week before it.
type Host = a | b
data Slot { host: Host, is_now: Bool }
data Spends { acme: u8?, bolt: u8? }
type Action = post(Slot, Spends) | put(Slot, Spends) | repeat(Slot) | remove_old | crash
type Actions = List<Action> where it.size <= 8

fn Spends.body(self, slot: Slot) -> Text {
  rows = [("bolt", @bolt), ("acme", @acme)].filter_map(
    ((buyer, spend)) => row("eu", buyer, wins: 1, price: try spend)
  )
  report(if slot.is_now { eight } else { week_ago }, rows)
}

fn expect_answer(client: TestClient, model: Map<Slot, Spends>, visible: fn(Spends) -> List<u8?>) {
  answer = client.get("{why}&periods=1")
  expect answer.int_at("missing_data.size") == 4 - model.size

  hosts = Host.all.filter(host => model.has(Slot { host, is_now: true }))
  if hosts.is_empty() or hosts.any(host => not model.has(Slot { host, is_now: false })) {
    expect answer.json_at("explanation") == "null"
    return
  }

  sides = [false, true].map(is_now => {
    hosts.flat_map(host => visible(model[Slot { host, is_now }])).filter_map(spend => spend)
  })

  if sides.all(spends => spends.is_empty()) {
    expect sees_no_traffic(client, "&periods=1")
    return
  }

  for at, side in ["baseline", "current"] {
    expect answer.int_at("explanation.total.{side}.spend_micros")
      == sides[at].sum(spend => Int(spend))
  }
}

test "after any reports, corrections, removals and crashes, each saved report counts once" (
  actions: Actions,
) {
  set_time_limit(5m)
  with_server(() => {
    senders = Host.all.map(host => add_server(host.name))
    (erin, bolt) = (engineer(), holder_of(issue_key("buyer", "bolt")))
    first_reports = [
      Slot { host: :a, is_now: false },
      Slot { host: :b, is_now: false },
      Slot { host: :a, is_now: true },
    ].map(slot => Action.post(slot, Spends { acme: 100, bolt: 7 }))

    var model = Map<Slot, Spends>()
    for action in first_reports + actions {
      match action {
        :post(slot, spends) => {
          expected = if not model.has(slot) {
            201
          } else if model[slot] == spends {
            200
          } else {
            409
          }

          expect senders[Int(slot.host)].post("/reports", spends.body(slot)).status() == expected
          if expected == 201 { model[slot] = spends }
        }
        :put(slot, spends) => {
          expected = if model.has(slot) { 200 } else { 201 }
          expect senders[Int(slot.host)].put("/reports", spends.body(slot)).status() == expected
          model[slot] = spends
        }
        :repeat(slot) => if model.get(slot) is some(spends) {
          expect senders[Int(slot.host)].post("/reports", spends.body(slot)).status() == 200
        }
        :remove_old => {
          expect operator().delete("/reports?before={eight}").int_at("reports")
            == model.count((slot, _) => not slot.is_now)
          model.retain((slot, _) => slot.is_now)
        }
        :crash => {
          power_loss()
          start([])
        }
      }

      expect_answer(erin, model, spends => [spends.acme, spends.bolt])
      expect_answer(bolt, model, spends => [spends.bolt])
    }
  })
}

// The scenes from here on are about the first minutes after 09:00 on 2026-12-14.
fn past_nine(minutes: Int) -> Minute {
  (Minute.read("2026-12-14T09:00:00Z") else panic("it's a minute")).plus(minutes)
}

const week = 7 * 24 * 60

fn spent(micros: Int, region: Str = "eu", buyer: Str = "acme") -> Row {
  Row { ..video(100, 100, 100, 0), region, buyer, spend_micros: micros }
}

fn units(count: Int) -> Int { count * 1_000_000 }

// What a row spent some weeks back, given what it spends now.
fn units_in(back: Int, now: Int) -> Int { units([now, 98, 100, 102][back]) }

// Reports eight minutes of this week and of three before it. `rows_in` is given how many weeks back
// and how many minutes past nine, and returns none for a report that's missing.
fn add_history(name: Str, rows_in: fn(Int, Int) -> List<Row>?) {
  expect operator().put("/servers/{name}", `{"from":"2026-01-01T00:00:00Z"}`).status() == 200
  server = holder_of(issue_key("server", name))
  for back in 0..=3 {
    for offset in 0..8 {
      rows = rows_in(back, offset) else continue
      body = report("{past_nine(offset - back * week)}", rows)
      expect server.put("/reports", body).status() is 200 | 201
    }
  }
}

fn ask(query: Str = "", from: Int = 0, until: Int = 8, periods: Int = 3) -> Text {
  "/explanation?from={past_nine(from)}&until={past_nine(until)}&periods={periods}{query}"
}

// The EU spends 40 from 09:03 until 09:07, and the US is steady.
fn dip(back: Int, offset: Int) -> List<Row> {
  [spent(units_in(back, if 3 <= offset < 7 { 40 } else { 100 })), spent(units_in(back, 100), "us")]
}

fn timing_at(answer: Reply, part: Str) -> Text { answer.json_at("explanation.{part}.timing") }

fn timing(judged: Int, unusual: Int, spells: Int = 0, main: Str = "null") -> Text {
  json.object()
    .put("minutes_judged", judged)
    .put("minutes_unusual", unusual)
    .put("spells", spells)
    .put("main", json.decode<json.RawJson>(main))
    .finish()
}

fn spell(direction: Str, from: Int, until: Int, minutes: Int, seen: (Bool, Bool)) -> Text {
  json.object()
    .put("direction", direction)
    .put("from", past_nine(from))
    .put("until", past_nine(until))
    .put("minutes", minutes)
    .put("start_seen", seen.0)
    .put("end_seen", seen.1)
    .finish()
}

test "a fall is given its start and its end, and the steady remainder is marked as usual" {
  with_server(() => {
    add_history("a", (back, offset) => dip(back, offset))
    answer = operator().get(ask())
    for part in ["total", "segments.0"] {
      expect timing_at(answer, part) == timing(8, 4, 1, spell("low", 3, 7, 4, seen: (true, true)))
    }

    when = "Unusually low from 2026-12-14T09:03:00Z until 2026-12-14T09:07:00Z."
    expect timing_at(answer, "remainder") == timing(8, 0)
    expect summary_of(answer) == [
      "Compared spending fell by 240: volume 0, win rate 0, price -240. {when}",
      "region=eu fell by 240: volume 0, win rate 0, price -240. {when}",
      "The remainder didn't change: volume 0, win rate 0, price 0. "
        + "No unusual spell: 0 of 8 judged minutes were unusual.",
    ]

    expect operator()
      .get(ask(from: 4, until: 7))
      .text_at("summary.1")
      .ends_with(
        ". Unusually low from 2026-12-14T09:04:00Z or earlier until 2026-12-14T09:07:00Z or later."
      )
  })
}

test "two matches, or two minutes, are too few to judge" {
  with_server(() => {
    add_history("a", (back, offset) => dip(back, offset))
    for (question, fall) in [(ask(periods: 2), 232), (ask(from: 3, until: 5), 120)] {
      answer = operator().get(question)
      for part in ["total", "segments.0", "remainder"] { expect timing_at(answer, part) == "null" }
      expect not answer.contains("nusual")
      expect answer.text_at("summary.1")
        == "region=eu fell by {fall}: volume 0, win rate 0, price -{fall}."
    }
  })
}

test "a micro decides whether a minute is unusual" {
  with_server(() => {
    for (earlier, micros, direction) in [
      ([98, 100, 102], 92_000_000, none),
      ([98, 100, 102], 91_999_999, some("low")),
      ([100, 100, 100], 95_000_000, none),
      ([100, 100, 100], 105_000_000, none),
      ([100, 100, 100], 94_999_999, some("low")),
      ([100, 100, 100], 105_000_001, some("high")),
    ] {
      add_history("a", (back, _) => [
        spent(if back == 0 { micros } else { units(earlier[back - 1]) }),
      ])
      expect timing_at(operator().get(ask()), "total") == match direction {
        some(name) => timing(8, 8, 1, spell(name, 0, 8, 8, seen: (false, false)))
        none => timing(8, 0)
      }
    }
  })
}

// The dip, but 09:04 and 09:07 weren't reported in one of the weeks.
fn add_dip_with_gaps(weeks_back: Int) {
  add_history("a", (back, offset) => {
    if back == weeks_back and offset is 4 | 7 { none } else { dip(back, offset) }
  })
}

test "a missing report doesn't break a spell or prolong it, but hides its end" {
  with_server(() => {
    add_dip_with_gaps(each(0, 1))
    expect timing_at(operator().get(ask()), "segments.0")
      == timing(6, 3, 1, spell("low", 3, 7, 3, seen: (true, false)))
  })
}

test "spells that cancel are still found, and the largest or else the first is the main one" {
  with_server(() => {
    for (peak, change, main) in [
      (200, 0, spell("high", 3, 6, 3, seen: (true, true))),
      (160, -120, spell("low", 0, 3, 3, seen: (false, true))),
    ] {
      add_history("a", (back, offset) => [
        spent(units_in(back, if 3 <= offset < 6 { peak } else { 40 })),
      ])
      answer = operator().get(ask())
      expect answer.int_at("explanation.total.change_micros.total") == units(change)
      expect timing_at(answer, "total") == timing(8, 8, 2, main)
      expect summary_of(answer).last() == "No segment stands out from the rest."
    }
  })
}

fn add_steady_pair_until_one_is_silent() {
  add_history("a", (back, _) => [spent(units_in(back, 100))])
  add_history("b", (back, offset) => {
    if back == 0 and offset >= 4 { none } else { [spent(units_in(back, 100))] }
  })
}

test "a server that goes silent makes no minute unusual" {
  with_server(() => {
    add_steady_pair_until_one_is_silent()
    expect timing_at(operator().get(ask()), "total") == timing(8, 0)
  })
}

// The EU falls at 09:02, and zed falls everywhere else at 09:05.
fn two_falls(back: Int, offset: Int) -> List<Row> {
  ["eu", "us", "apac"].flat_map(region => ["acme", "zed"].map(buyer => {
    elsewhere = if buyer == "zed" and offset >= 5 { 40 } else { 100 }
    spent(
      units_in(back, if region == "eu" and offset >= 2 { 20 } else { elsewhere }),
      region,
      buyer,
    )
  }))
}

test "a segment is timed apart from an earlier one that it overlaps" {
  with_server(() => {
    add_history("a", (back, offset) => two_falls(back, offset))
    expect summary_of(operator().get(ask()))[1..3] == [
      "region=eu fell by 960: volume 0, win rate 0, price -960. "
        + "Unusually low from 2026-12-14T09:02:00Z until 2026-12-14T09:08:00Z or later.",
      "buyer=zed (apart from region=eu) fell by 360: volume 0, win rate 0, price -360. "
        + "Unusually low from 2026-12-14T09:05:00Z until 2026-12-14T09:08:00Z or later.",
    ]
  })
}

fn timeline_in(answer: Reply) -> List<Interval> {
  json.decode<List<Interval>>(answer.json_at("timeline"))
}

fn first_segment(interval: Interval) -> Spend? { (try interval.segments)[0] }

fn went(baseline: Int, current: Int) -> Spend? {
  Spend { baseline_micros: units(baseline), current_micros: units(current) }
}

test "an interval adds a timeline, whose last entry may be shorter, and changes nothing else" {
  with_server(() => {
    add_history("a", (back, offset) => dip(back, offset))
    answer = operator().get(ask("&interval=3"))
    intervals = timeline_in(answer)
    expect intervals.map(it => it.from) == [0, 3, 6].map(past_nine)
    expect intervals.map(first_segment) == [went(300, 300), went(300, 120), went(200, 140)]
    expect intervals.map(it => it.total) == [went(600, 600), went(600, 420), went(400, 340)]
    expect answer.json_at("timeline.2")
      == `{"from":"2026-12-14T09:06:00Z","minutes_compared":2,"missing_reports":0,`
        + `"total":{"baseline_micros":400000000,"current_micros":340000000},`
        + `"segments":[{"baseline_micros":200000000,"current_micros":140000000}],`
        + `"remainder":{"baseline_micros":200000000,"current_micros":200000000}}`

    expect operator().get(ask()).body == answer.body.replace(answer.json_at("timeline"), "null")
  })
}

test "an interval with no reports has no figures" {
  with_server(() => {
    add_dip_with_gaps(weeks_back: 0)
    answer = operator().get(ask("&interval=1"))
    for at in [4, 7] {
      expect answer.json_at("timeline.{at}").ends_with(
        `"minutes_compared":0,"missing_reports":1,"total":null,"segments":null,"remainder":null}`
      )
    }
  })
}

test "an interval with a gap in an earlier week is compared with the other weeks" {
  with_server(() => {
    add_dip_with_gaps(weeks_back: 1)
    intervals = timeline_in(operator().get(ask("&interval=1")))
    for at in [4, 7] {
      expect intervals[at].minutes_compared == 1 and intervals[at].missing_reports == 0
      expect first_segment(intervals[at])?.baseline_micros == units(101)
    }
  })
}

test "a server that goes silent leaves both sides of an interval" {
  with_server(() => {
    add_steady_pair_until_one_is_silent()
    intervals = timeline_in(operator().get(ask("&interval=4")))
    expect intervals.map(it => it.total) == [went(800, 800), went(400, 400)]
    expect intervals.map(it => it.missing_reports) == [0, 4]
  })
}

test "a baseline is rounded from the start of the period, for each combination by itself" {
  with_server(() => {
    regions = each(1, 2)
    add_history("a", (back, _) => {
      List.filled_by(regions, at => spent(if back == 1 { 1 } else { 0 }, "region-{at}"))
    })

    intervals = timeline_in(operator().get(ask("&interval=1", until: 3)))
    expect intervals.filter_map(it => it.total?.baseline_micros) == [0, regions, 0]
  })
}

test "a buyer's timing and timeline are their own" {
  with_server(() => {
    add_history("a", (back, offset) => two_falls(back, offset).filter(it => it.buyer == "acme"))
    acme = holder_of(issue_key("buyer", "acme"))
    alone = acme.get(ask("&interval=4"))
    expect alone.json_at("explanation.segments.0.labels") == `{"region":"eu"}`
    expect timeline_in(alone).map(first_segment) == [went(400, 240), went(400, 80)]

    add_history("a", (back, offset) => two_falls(back, offset))
    expect acme.get(ask("&interval=4")).body == alone.body
  })
}

test "an interval is 1 to 10,080 minutes, and a period has at most 1,440 of them" {
  with_server(() => {
    add_history("a", (back, offset) => dip(back, offset))
    for value in ["0", "-1", "1.5", "x", "10081", "", "1e1", "1&interval=2"] {
      expect operator().get(ask("&interval={value}")).status() == 400
    }

    for minutes in [60, 10_080] {
      expect operator().get(ask("&interval={minutes}")).int_at("timeline.size") == 1
    }

    for minutes in [1, 2] {
      query = "&interval={minutes}"
      expect operator().get(ask(query, until: 1440 * minutes)).int_at("timeline.size") == 1440
      expect operator().get(ask(query, until: 1440 * minutes + 1)).status() == 400
    }
  })
}

test "there's no timeline without an explanation" {
  with_server(() => {
    add_history("a", (back, offset) => dip(back, offset))
    answer = operator().get(ask("&interval=1&region=mars"))
    expect answer.json_at("explanation") == "null" and answer.json_at("timeline") == "null"
  })
}

test "a timeline that races with a correction is of the same reports as its explanation" {
  with_server(() => {
    server = add_server_with("a", usual, usual)
    (client, question) = (engineer(), "{why}&interval=1")
    before = client.get(question).body
    correction = report(eight, troubled + [row("asia", "core")])
    replies = simulate(only: [], () => tasks.map_index(3, i => {
      if i == 0 { server.put("/reports", correction) } else { client.get(question) }
    }))

    after = client.get(question).body
    for answer in replies[1..] { expect answer.body == before or answer.body == after }
  })
}

// Reports two minutes of this week and of two before it, as far as the server is in service.
// `rows_in` is as for `add_history`.
fn add_server_between(name: Str, from: Str, until: Text?, rows_in: fn(Int, Int) -> List<Row>?) {
  service = json.object().put("from", from).put("until", until).finish()
  expect operator().put("/servers/{name}", service).status() == 200
  server = holder_of(issue_key("server", name))
  for back in 0..=2 {
    for offset in 0..2 {
      minute = "{past_nine(offset - back * week)}"
      if minute < from or (until is some(end) and minute >= end) { continue }
      rows = rows_in(back, offset) else continue
      expect server.put("/reports", report(minute, rows)).status() is 200 | 201
    }
  }
}

const long_ago = "2026-01-01T00:00:00Z"

// Each server spent 100 in every earlier minute, and is given what it spends now.
fn add_fleet(fleet: [(Str, Int)]) {
  for (name, now) in fleet {
    add_server_between(name, long_ago, none, (back, _) => [
      spent(units(if back == 0 { now } else { 100 })),
    ])
  }
}

fn ask_briefly(query: Str = "") -> Text { ask(query, until: 2, periods: 2) }

fn ask_by_server(query: Str = "") -> Text { ask_briefly("&by=server{query}") }

fn servers_in(answer: Reply) -> List<ServerChange> {
  json.decode<List<ServerChange>>(answer.json_at("servers"))
}

fn moved(server: Str, baseline: Int, current: Int, change: Int) -> ServerChange {
  ServerChange {
    server,
    baseline_micros: units(baseline),
    current_micros: units(current),
    change_micros: units(change),
  }
}

// The answer's body, as it should be without `by`.
fn without_servers(answer: Reply) -> Text {
  lines = summary_of(answer)
  answer.body
    .replace(answer.json_at("servers"), "null")
    .replace(answer.json_at("summary"), json.encode(copy lines[..lines.size - 1]))
}

test "servers are listed from the largest fall to the largest rise, and nothing else changes" {
  with_server(() => {
    add_fleet([("a", 100), ("b", 110), ("c", 40)])
    query = each("", "&interval=1")
    answer = operator().get(ask_by_server(query))
    expect servers_in(answer)
      == [moved("c", 200, 80, -120), moved("a", 200, 200, 0), moved("b", 200, 220, 20)]
    expect answer.json_at("servers.0")
      == `{"server":"c","current_micros":80000000,"baseline_micros":200000000,"change_micros":-120000000}`
    expect summary_of(answer).last_items(2)
      == ["No segment stands out from the rest.", "Server c fell most, from 200 to 80."]

    plain = operator().get(ask_briefly(query))
    expect plain.json_at("servers") == "null" and plain.body == without_servers(answer)
  })
}

test "servers that changed alike are listed by name" {
  with_server(() => {
    add_fleet([("c", 70), ("b", 100), ("a", 70)])
    var answer = operator().get(ask_by_server())
    expect servers_in(answer).map(it => it.server) == ["a", "c", "b"]
    expect summary_of(answer).last() == "Server a fell most, from 200 to 140."

    add_fleet([("c", 100), ("a", 100)])
    answer = operator().get(ask_by_server())
    expect servers_in(answer).map(it => it.server) == ["a", "b", "c"]
    expect summary_of(answer).last() == "No server fell."
  })
}

test "a server spends nothing while it's out of service, and isn't listed if it always was" {
  with_server(() => {
    (began, baseline) = each((long_ago, 200), ("2026-12-01T00:00:00Z", 100))
    swap_day = "2026-12-10T00:00:00Z"
    add_fleet([("a", 100)])
    add_server_between("old", began, swap_day, (_, _) => [spent(units(100))])
    add_server_between("new", swap_day, none, (_, _) => [spent(units(100))])
    add_server_between("gone", long_ago, "2026-11-01T00:00:00Z", (_, _) => none)

    answer = operator().get(ask_by_server())
    expect answer.int_at("explanation.total.change_micros.total") == units(200 - baseline)
    expect servers_in(answer)
      == [moved("old", baseline, 0, -baseline), moved("a", 200, 200, 0), moved("new", 0, 200, 200)]
    expect summary_of(answer).last() == "Server old fell most, from {baseline} to 0."
  })
}

// Acme buys in the EU, and zed in the US. Each is given what it spends now.
fn add_server_with_buyers(name: Str, acme: Int, zed: Int) {
  add_server_between(name, long_ago, none, (back, _) => {
    spends = if back == 0 { (acme, zed) } else { (100, 100) }
    [spent(units(spends.0)), spent(units(spends.1), "us", "zed")]
  })
}

test "a filter or a buyer's key narrows the servers' figures" {
  with_server(() => {
    add_server_with_buyers("a", acme: 100, zed: 10)
    add_server_with_buyers("b", acme: 70, zed: 100)
    expect servers_in(operator().get(ask_by_server()))
      == [moved("a", 400, 220, -180), moved("b", 400, 340, -60)]

    acme = holder_of(issue_key("buyer", "acme"))
    for answer in [operator().get(ask_by_server("&region=eu")), acme.get(ask_by_server())] {
      expect servers_in(answer) == [moved("b", 200, 140, -60), moved("a", 200, 200, 0)]
    }

    nowhere = operator().get(ask_by_server("&region=mars"))
    expect nowhere.json_at("servers") == "null" and summary_of(nowhere).last() == no_traffic
  })
}

test "each server's baseline is rounded by itself, with a half going to the even micro" {
  with_server(() => {
    (micros, each_baseline, line) =
      each((3, 2, "Server a fell most, from 0.000002 to 0."), (1, 0, "No server fell."))
    for name in ["a", "b"] {
      add_server_between(name, long_ago, none, (back, _) => [
        spent(if back == 1 { micros } else { 0 }),
      ])
    }

    answer = operator().get(ask("&by=server", until: 1, periods: 2))
    expect servers_in(answer).map(it => it.baseline_micros) == [each_baseline, each_baseline]
    expect answer.int_at("explanation.total.baseline.spend_micros") == micros
    expect summary_of(answer).last() == line

    // Two minutes' halves are added up before they're rounded.
    expect servers_in(operator().get(ask_by_server())).map(it => it.baseline_micros)
      == [micros, micros]
  })
}

test "a server's silent minutes are left out of both of its figures, so they aren't a fall" {
  with_server(() => {
    reported = each(0, 1)
    add_fleet([("a", 100)])
    add_server_between("b", long_ago, none, (back, offset) => {
      if back == 0 and offset >= reported { none } else { [spent(units(100))] }
    })

    answer = operator().get(ask_by_server())
    expect servers_in(answer)
      == [moved("a", 200, 200, 0), moved("b", 100 * reported, 100 * reported, 0)]
    expect answer.text_at("summary.0").starts_with("Missing data from b.")
    expect summary_of(answer).last() == "No server fell."
  })
}

test "there's no list of servers if no minute was compared" {
  with_server(() => {
    add_server_between("a", long_ago, none, (back, _) => if back == 0 { none } else { usual })
    answer = operator().get(ask_by_server())
    expect answer.json_at("servers") == "null" and answer.body == operator().get(ask_briefly()).body
  })
}

test "by has to be server" {
  with_server(() => {
    add_fleet([("a", 100), ("b", 110), ("c", 40)])
    for query in [
      "by=region", "by=Server", "by=", "by", "by=server%20", "by=0", "by=server&by=region",
      "by=&by=server",
    ] {
      reply = operator().get(ask_briefly("&{query}"))
      expect reply.status() == 400 and reply.text_at("message").starts_with("by: ")
    }
  })
}

test "a buyer's list is their own, and doesn't show which servers carry other buyers' traffic" {
  with_server(() => {
    add_fleet([("a", 70)])
    add_server_between("b", long_ago, none, (_, _) => [])
    acme = holder_of(issue_key("buyer", "acme"))
    alone = acme.get(ask_by_server())
    expect servers_in(alone) == [moved("a", 200, 140, -60), moved("b", 0, 0, 0)]

    add_server_with_buyers("a", acme: 70, zed: 10)
    add_server_between("b", long_ago, none, (back, _) => [spent(units(back), "eu", "zed")])
    expect acme.get(ask_by_server()).body == alone.body
  })
}

// What acme and zed spent on each of two servers, in each of three weeks.
type Spent = [[[u8; 2]; 3]; 2]

test "whatever was reported, the servers add up to the total, and by changes nothing else" (
  micros: Spent,
  unreported: List<u8>,
) {
  with_server(() => {
    for at, name in ["a", "b"] {
      add_server_between(name, long_ago, none, (back, offset) => {
        if unreported.any(slot => slot % 12 == at * 6 + back * 2 + offset) { return none }
        [acme, zed] = micros[at][back]
        [spent(acme), spent(zed, "us", "zed")]
      })
    }

    for query in ["", "&interval=1", "&region=eu", "&buyer=zed"] {
      (answer, plain) = (operator().get(ask_by_server(query)), operator().get(ask_briefly(query)))
      if plain.json_at("explanation") == "null" {
        expect answer.body == plain.body
      } else {
        expect without_servers(answer) == plain.body
        expect servers_in(answer).sum(it => it.current_micros)
          == answer.int_at("explanation.total.current.spend_micros")
      }
    }
  })
}

test "a list of servers that races with a correction is of the same reports as its explanation" {
  with_server(() => {
    server = add_server_with("a", usual, usual)
    (client, question) = (engineer(), "{why}&by=server")
    before = client.get(question).body
    replies = simulate(only: [], () => tasks.map_index(3, i => {
      if i == 0 { server.put("/reports", report(eight, troubled)) } else { client.get(question) }
    }))

    after = client.get(question).body
    for answer in replies[1..] { expect answer.body == before or answer.body == after }
  })
}

// Reports five minutes of this week and of four before it, as far as the server is in service.
// `rows_in` is given how many weeks back, and returns none for a report that's missing.
fn add_five_weeks(name: Str, from: Str, until: Text?, rows_in: fn(Int) -> List<Row>?) {
  service = json.object().put("from", from).put("until", until).finish()
  expect operator().put("/servers/{name}", service).status() == 200
  server = holder_of(issue_key("server", name))
  for back in 0..=4 {
    for offset in 0..5 {
      minute = "{past_nine(offset - back * week)}"
      if minute < from or (until is some(end) and minute >= end) { continue }
      rows = rows_in(back) else continue
      expect server.put("/reports", report(minute, rows)).status() is 200 | 201
    }
  }
}

// The server spent 100 in each earlier minute of its service. It's silent now if `now` is none.
fn add_spender(name: Str, now: Int?, from: Str = long_ago, until: Text? = none) {
  add_five_weeks(name, from, until, back => [spent(units(if back == 0 { try now } else { 100 }))])
}

fn left_service(names: Str) -> Text {
  "Some of the baseline is from before {names} left service. That can look like a fall."
}

fn began_service(names: Str) -> Text {
  "Some of the baseline is from before {names} began service. That can look like a rise."
}

test "a fall that reads as a rise, since servers were registered late, comes with a warning" {
  with_server(() => {
    add_spender("a", 70)
    for name in ["b", "c", "d"] { add_spender(name, 70, from: "2026-11-30T00:00:00Z") }

    lines = summary_of(operator().get(ask(until: 5, periods: 4)))
    expect lines[0] == began_service("b, c, d")
    expect lines[1].starts_with("Compared spending rose by 150:")
    expect summary_of(operator().get(ask(until: 5, periods: 2)))[0]
      .starts_with("Compared spending fell by 600:")
  })
}

test "a retired server's traffic reads as a fall only with a warning" {
  with_server(() => {
    silent = "Missing data from b. It's left out, and isn't counted as a fall."
    cases: List<(Text, List<Text>, Text)> = [
      ("2026-12-14T09:01:00Z", [silent, left_service("b")], "fell by 100"),
      ("2026-12-14T09:00:00Z", [left_service("b")], "fell by 200"),
      ("2026-11-01T00:00:00Z", [], "didn't change"),
    ]
    (retired, warnings, change) = each(cases)
    add_spender("a", 100)
    add_spender("b", none, until: retired)

    lines = summary_of(operator().get(ask(until: 2, periods: 4)))
    expect lines[..warnings.size] == warnings
    expect lines[warnings.size].starts_with("Compared spending {change}:")
  })
}

test "a replaced server gets both warnings, for every caller and filter" {
  with_server(() => {
    swap_day = "2026-12-10T00:00:00Z"
    add_spender("a", 100)
    add_spender("old", none, until: swap_day)
    add_spender("new", 100, from: swap_day)

    question = ask(until: 5, periods: 4)
    warnings: List<Text> = [left_service("old"), began_service("new")]
    lines = summary_of(operator().get(question))
    expect lines[..2] == warnings and lines[2].starts_with("Compared spending didn't change:")
    expect summary_of(holder_of(issue_key("buyer", "acme")).get(question)) == lines
    expect summary_of(operator().get("{question}&region=mars")) == warnings + [no_traffic]
  })
}

// One of the first two minutes of this week, or of the two before it.
data Tick { back: Int where 0 <= it <= 2, is_second: Bool }

fn Tick.minute(self) -> Minute { past_nine(Int(@is_second) - @back * week) }

// A server's time in service runs from the earlier of two minutes until the later, or has no end.
data Career { one_end: Tick, other_end: Tick?, silent_in: Tick? }

fn Career.from(self) -> Minute { min(@one_end.minute(), (@other_end else @one_end).minute()) }

fn Career.until(self) -> Minute? { max(@one_end.minute(), (try @other_end).minute()) }

fn Career.covers(self, minute: Minute) -> Bool {
  @from() <= minute and minute < (@until() else past_nine(2))
}

test "whenever servers come, go or are silent, the summary names just those on one side of a match" (
  careers: [Career; 3],
) {
  with_server(() => {
    names = ["b", "c", "d"]
    add_fleet([("a", 100)])
    for at, career in careers {
      until = career.until().map(end => "{end}")
      add_server_between(names[at], "{career.from()}", until, (back, offset) => {
        if career.silent_in == Tick { back, is_second: offset == 1 } { none } else { [spent(1)] }
      })
    }

    // A question about one minute says which of its matches are used.
    var matches = List<(Minute, Minute)>()
    for offset in 0..2 {
      answer = operator().get(ask(from: offset, until: offset + 1, periods: 2))
      for at, used in minutes_used(answer) {
        if used == 1 {
          matches.push((past_nine(offset), past_nine(offset - (at + 1) * week)))
        }
      }
    }

    var left = List<Str>(), began = List<Str>(), expected = List<Text>()
    for at, career in careers {
      sides = matches.map(((now, then)) => (career.covers(then), career.covers(now)))
      if sides.has((true, false)) { left.push(names[at]) }
      if sides.has((false, true)) { began.push(names[at]) }
    }

    if not left.is_empty() { expected.push(left_service(left.join(", "))) }
    if not began.is_empty() { expected.push(began_service(began.join(", "))) }

    lines = summary_of(operator().get(ask_briefly()))
    expect lines.filter(line => line.contains(" service.")) == expected
    if lines.find_where(line => line.starts_with("Compared spending")) is some(figures) {
      expect lines[..figures].last_items(expected.size) == expected
    }
  })
}

// A row's labels, and what it spent in each earlier minute and spends now.
data Shift { labels: Row, before: Int, now: Int }

fn shift(region: Str, before: Int, now: Int, buyer: Str = "acme") -> Shift {
  Shift { labels: spent(0, region, buyer), before, now }
}

fn add_shifts(shifts: [Shift]) {
  add_five_weeks("a", long_ago, none, back => shifts.map(it => {
    Row { ..it.labels, spend_micros: units(if back == 0 { it.now } else { it.before }) }
  }))
}

test "a large fall is named after a smaller, sharper rise" {
  with_server(() => {
    idle = Shift { labels: Row { ..spent(0, "ap"), bids: 0, wins: 0 }, before: 0, now: 0 }
    var shifts: List<Shift> = [
      shift("eu", 10_000, 9000),
      shift("us", 100, 300, each("acme", "zed")),
    ]
    if each(false, true) { shifts.push(idle) }
    add_shifts(shifts)
    expect summary_of(operator().get(ask(until: 1, periods: 4))) == [
      "Compared spending fell by 800: volume 0, win rate 0, price -800.",
      "region=us rose by 200: volume 0, win rate 0, price +200.",
      "region=eu fell by 1000: volume 0, win rate 0, price -1000.",
      "The remainder didn't change: volume 0, win rate 0, price 0.",
    ]
  })
}

test "the remainder isn't named if it's no larger, has no one label, or is all that there is" {
  with_server(() => {
    rise = shift("us", 100, 300)
    us = "region=us rose by 200"
    cases: List<(List<Shift>, List<Text>)> = [
      ([shift("eu", 10_000, 9800), rise], [us, "The remainder fell by 200"]),
      (
        [shift("eu", 5000, 4500), shift("ap", 5000, 4500), rise],
        [us, "The remainder fell by 1000"],
      ),
      ([shift("eu", 10_000, 9000), shift("us", 100, 90)], ["No segment stands out from the rest."]),
    ]
    (shifts, expected) = each(cases)
    add_shifts(shifts)
    lines = summary_of(operator().get(ask(until: 1, periods: 4)))
    expect lines[1..].map(line => copy line.cut(':').0) == expected
  })
}

test "the segment that names the remainder has its overlaps, timing and timeline" {
  with_server(() => {
    add_shifts([
      shift("eu", 10_000, 9000),
      shift("eu", 50, 150, "zed"),
      shift("us", 50, 150, "zed"),
    ])

    answer = operator().get(ask("&interval=3", until: 5, periods: 4))
    expect answer.text_at("summary.2")
      == "region=eu (apart from buyer=zed) fell by 5000: volume 0, win rate 0, price -5000. "
        + "Unusually low from 2026-12-14T09:00:00Z or earlier until 2026-12-14T09:05:00Z or later."
    expect timeline_in(answer).map(interval => some((try interval.segments)[1]))
      == [went(30_000, 27_000), went(20_000, 18_000)]
  })
}

test "an outage is a low spell, though one earlier week was quiet" {
  with_server(() => {
    low = "Unusually low from 2026-12-14T09:00:00Z or earlier until 2026-12-14T09:05:00Z or later."
    no_spell = "No unusual spell: 0 of 5 judged minutes were unusual."
    (quiet, now, ending) = each(
      (units(55), 0, low),
      (units(55), units(27), low),
      (units(55), 27_499_999, low),
      (units(55), 27_500_000, no_spell),
      (0, 0, no_spell),
    )
    add_five_weeks("a", long_ago, none, back => [
      spent([now, units(100), quiet, units(100), units(100)][back]),
    ])
    expect operator().get(ask(until: 5, periods: 4)).text_at("summary.0").ends_with(ending)
  })
}
