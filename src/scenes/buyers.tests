// A buyer sees their own traffic, and learns nothing of another's.
import server/access_test { Customer }
import server/request_search
import server/scenarios { anonymous, as_user }
import server/two_worlds
import /src/main { with_server }
import /src/traffic { Row }
import ./helpers {
  add_server, add_server_with, ask, busiest, change_seen_by, dearest, engineer, holder_of,
  issue_key, long_ago, micros, nine, no_traffic, operator, past_nine, report, row, sees_no_traffic,
  summary_of, troubled, usual, week_ago,
}

with scenarios

// A customer is a buyer. Operators, engineers and auction servers serve them all.
fn set_up_buyer(name: Str) -> Customer {
  rows: List<Row> = [row(0.2, "{name}-east", name), row(0.2, "{name}-west", name)]
  server = add_server_with("server-{name.size}", rows, copy rows[..1])

  // Every buyer is told of a server's gaps, so the other buyer's answers would change if it had
  // any.
  for back in 2..=4 {
    expect server.post("/reports", report(past_nine(0, back), rows)).status() == 201
  }

  buyer = holder_of(issue_key("buyer", name))
  expect change_seen_by(buyer) == -0.2
  expect change_seen_by(buyer, "&buyer={name}") == -0.2

  Customer {
    people: [buyer],
    staff: [operator(), engineer(), server],
    staff_only: ["/servers/*", "/keys/*", "/reports"],
  }
}

// The search sends its requests as `people`, and only staff can write.
fn set_up_everyone(name: Str) -> Customer {
  customer = set_up_buyer(name)

  // The search seldom finds a cutoff that removes anything by itself.
  retired = long_ago.plus(1)
  server = add_server("old", until: retired)
  expect server.post("/reports", report(long_ago, usual)).status() == 201
  expect operator().delete("/reports?before={retired}").int_at("reports") == 1

  Customer { people: customer.staff + customer.people }
}

test "a buyer investigates only their own traffic, and a server none" {
  with_server(() => {
    server = add_server_with("a", usual, troubled)
    bolt = holder_of(issue_key("buyer", "bolt"))
    expect change_seen_by(bolt, each("", "&buyer=bolt", "&buyer=")) == -0.1
    expect bolt.get(ask("&buyer=acme")).status() == 403
    expect bolt.get(ask("&buyer=nobody")).status() == 403
    expect sees_no_traffic(holder_of(issue_key("buyer", "acm")))
    expect server.get(ask()).status() == 403
    expect anonymous().get(ask()).status() == 401

    // Nothing in the answer depends on another buyer.
    before = bolt.get(ask()).body
    without_acme = troubled.filter(row => row.buyer != "acme")
    expect server.put("/reports", report(nine, without_acme + [row(0.2, "asia", "core")])).status()
      == 200
    expect bolt.get(ask()).body == before
  })
}

test "buyers with similar labels each get all of their own rows, however those were mixed" {
  with_server(() => {
    buyers = ["acme", "Acme", "acm", "acme ", "acme/x", "acmé"]
    var rows = List<Row>()
    for region in ["us", "eu", "asia"] {
      for at, buyer in buyers { rows.push(row(micros(10.pow(at)), region, buyer)) }
    }

    _ = add_server_with("a", [], rows)
    for at, buyer in buyers {
      client = as_user("buyer-{at}").with_login(issue_key("buyer", buyer))
      expect change_seen_by(client) == micros(3 * 10.pow(at))
    }

    expect change_seen_by(engineer()) == 0.333333
  })
}

test "a buyer with no traffic gets the same answer, whether or not anyone else has some" {
  with_server(() => {
    server = add_server_with("a", [], [])
    idle = engineer().get(ask())
    expect summary_of(idle).last() == no_traffic

    core = holder_of(issue_key("buyer", "core"))
    expect core.get(ask()).body == idle.body
    expect server.put("/reports", report(each(week_ago, nine), usual)).status() == 200
    expect core.get(ask()).body == idle.body
  })
}

test "a buyer can't tell that another's traffic changed" {
  two_worlds.run(with_server, worlds => {
    server = add_server_with("a", usual, troubled)
    bolt = holder_of(issue_key("buyer", "bolt"))
    _ = worlds.secretly(
      owner: holder_of(issue_key("buyer", "acme")),
      outsiders: [bolt, anonymous()],
      () => server.put("/reports", report(nine, troubled + [row(0.2, "asia", "acme")])),
    )
    worlds.also_get([
      ask(),
      ask("&buyer=acme"),
      ask("&region=asia"),
      ask("&interval=1"),
      ask("&by=server"),
    ])
  })
}

test "a buyer can't tell whether another has any traffic, even if it's too large to explain" {
  two_worlds.run(with_server, worlds => {
    (earlier, now) =
      (usual.filter(it => it.buyer == "bolt"), troubled.filter(it => it.buyer == "bolt"))
    server = add_server_with("a", earlier, now)
    bolt = holder_of(issue_key("buyer", "bolt"))
    _ = worlds.secretly(
      owner: holder_of(issue_key("buyer", "acme")),
      outsiders: [bolt, anonymous()],
      () => {
        expect server.put("/reports", report(week_ago, earlier + [dearest])).status() == 200
        server.put("/reports", report(nine, now + [busiest]))
      },
    )
    worlds.also_get([
      ask(),
      ask("&buyer=acme"),
      ask("&buyer=bolt"),
      ask("&region=eu"),
      ask("&by=server"),
    ])
  })
}

test "each route keeps buyers apart" {
  set_time_limit(5m)
  access_test.run(with_server, set_up_buyer)
}

test "no sequence of requests breaks a rule" (seed: request_search.Seed) {
  request_search.run(with_server, seed, set_up_everyone)
}
