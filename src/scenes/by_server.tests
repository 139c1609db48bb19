// The change, server by server.
import json
import server/scenarios { Reply }
import /src/main { with_server }
import /src/minutes { Minute }
import /src/server_changes { ServerChange }
import ./helpers {
  Money, add_history, add_spender, ask, change_in, holder_of, in_micros, issue_key, long_ago,
  micros, no_traffic, operator, row, summary_of, two_minutes, usual, utc,
}

with scenarios

fn ask_by_server(query: Str = "") -> Text { two_minutes.ask("&by=server{query}") }

fn servers_in(answer: Reply) -> List<ServerChange> {
  json.decode<List<ServerChange>>(answer.json_at("servers"))
}

fn moved(server: Str, baseline: Money, current: Money, change: Money) -> ServerChange {
  ServerChange {
    server,
    baseline_micros: in_micros(baseline),
    current_micros: in_micros(current),
    change_micros: in_micros(change),
  }
}

// The answer's body, as it should be without `by`.
fn without_servers(answer: Reply) -> Text {
  lines = summary_of(answer)
  answer.body
    .replace(answer.json_at("servers"), "null")
    .replace(answer.json_at("summary"), json.encode(copy lines[..lines.size - 1]))
}

// Acme buys in the EU, and zed in the US. Each is given what it spends now.
fn add_server_with_buyers(name: Str, acme: Money, zed: Money) {
  add_history(name, two_minutes, (back, _) => {
    [row(if back == 0 { acme } else { 100 }), row(if back == 0 { zed } else { 100 }, "us", "zed")]
  })
}

// The micros that acme and zed spent on each of two servers, in each of three weeks.
type Spent = [[[u8; 2]; 3]; 2]

test "servers are listed from the largest fall to the largest rise, and nothing else changes" {
  with_server(() => {
    add_spender("a", two_minutes, 100)
    add_spender("b", two_minutes, 110)
    add_spender("c", two_minutes, 40)
    query = each("", "&interval=1")
    answer = operator().get(ask_by_server(query))
    expect servers_in(answer)
      == [moved("c", 200, 80, -120), moved("a", 200, 200, 0), moved("b", 200, 220, 20)]
    expect answer.json_at("servers.0")
      == `{"server":"c","current_micros":80000000,"baseline_micros":200000000,"change_micros":-120000000}`
    expect summary_of(answer).last_items(2)
      == ["No segment stands out from the rest.", "Server c fell most, from 200 to 80."]

    plain = operator().get(two_minutes.ask(query))
    expect plain.json_at("servers") == "null" and plain.body == without_servers(answer)
  })
}

test "servers that changed alike are listed by name" {
  with_server(() => {
    add_spender("c", two_minutes, 70)
    add_spender("b", two_minutes, 100)
    add_spender("a", two_minutes, 70)
    var answer = operator().get(ask_by_server())
    expect servers_in(answer).map(it => it.server) == ["a", "c", "b"]
    expect summary_of(answer).last() == "Server a fell most, from 200 to 140."

    add_spender("c", two_minutes, 100)
    add_spender("a", two_minutes, 100)
    answer = operator().get(ask_by_server())
    expect servers_in(answer).map(it => it.server) == ["a", "b", "c"]
    expect summary_of(answer).last() == "No server fell."
  })
}

test "a server spends nothing while it's out of service, and isn't listed if it always was" {
  with_server(() => {
    (began, baseline) = each<(Minute, Money)>((long_ago, 200), (utc("2026-12-01T00:00:00Z"), 100))
    swap_day = utc("2026-12-10T00:00:00Z")
    add_spender("a", two_minutes, 100)
    add_spender("old", two_minutes, 100, from: began, until: swap_day)
    add_spender("new", two_minutes, 100, from: swap_day)
    add_spender("gone", two_minutes, none, until: utc("2026-11-01T00:00:00Z"))

    answer = operator().get(ask_by_server())
    expect change_in(answer) == 200 - baseline
    expect servers_in(answer)
      == [moved("old", baseline, 0, -baseline), moved("a", 200, 200, 0), moved("new", 0, 200, 200)]
    expect summary_of(answer).last()
      == "Server old fell most, from {baseline.text().without_trailing_zeros()} to 0."
  })
}

test "a filter or a buyer's key narrows the servers' figures" {
  with_server(() => {
    add_server_with_buyers("a", acme: 100, zed: 10)
    add_server_with_buyers("b", acme: 70, zed: 100)
    expect servers_in(operator().get(ask_by_server()))
      == [moved("a", 400, 220, -180), moved("b", 400, 340, -60)]

    acme = holder_of(issue_key("buyer", "acme"))
    for answer in [operator().get(ask_by_server("&region=eu")), acme.get(ask_by_server())] {
      expect servers_in(answer) == [moved("b", 200, 140, -60), moved("a", 200, 200, 0)]
    }

    nowhere = operator().get(ask_by_server("&region=mars"))
    expect nowhere.json_at("servers") == "null" and summary_of(nowhere).last() == no_traffic
  })
}

test "each server's baseline is rounded by itself, with a half going to the even micro" {
  with_server(() => {
    (spent, each_baseline, line) =
      each((3, 2, "Server a fell most, from 0.000002 to 0."), (1, 0, "No server fell."))
    for name in ["a", "b"] {
      add_history(name, two_minutes, (back, _) => [row(if back == 1 { micros(spent) } else { 0 })])
    }

    answer = operator().get(ask("&by=server", periods: 2))
    expect servers_in(answer).map(it => it.baseline_micros) == [each_baseline, each_baseline]
    expect answer.int_at("explanation.total.baseline.spend_micros") == spent
    expect summary_of(answer).last() == line

    // Two minutes' halves are added up before they're rounded.
    expect servers_in(operator().get(ask_by_server())).map(it => it.baseline_micros)
      == [spent, spent]
  })
}

test "a server's silent minutes are left out of both of its figures, so they aren't a fall" {
  with_server(() => {
    reported = each(0, 1)
    add_spender("a", two_minutes, 100)
    add_history("b", two_minutes, (back, offset) => {
      if back == 0 and offset >= reported { none } else { [row(100)] }
    })

    answer = operator().get(ask_by_server())
    expect servers_in(answer)
      == [moved("a", 200, 200, 0), moved("b", Money(100) * reported, Money(100) * reported, 0)]
    expect answer.text_at("summary.0").starts_with("Missing data from b.")
    expect summary_of(answer).last() == "No server fell."
  })
}

test "there's no list of servers if no minute was compared" {
  with_server(() => {
    add_history("a", two_minutes, (back, _) => if back == 0 { none } else { usual })
    answer = operator().get(ask_by_server())
    expect answer.json_at("servers") == "null"
      and answer.body == operator().get(two_minutes.ask()).body
  })
}

test "by has to be server" {
  with_server(() => {
    add_spender("a", two_minutes, 100)
    add_spender("b", two_minutes, 110)
    add_spender("c", two_minutes, 40)
    for query in [
      "by=region", "by=Server", "by=", "by", "by=server%20", "by=0", "by=server&by=region",
      "by=&by=server",
    ] {
      reply = operator().get(two_minutes.ask("&{query}"))
      expect reply.status() == 400 and reply.text_at("message").starts_with("by: ")
    }
  })
}

test "a buyer's list is their own, and doesn't show which servers carry other buyers' traffic" {
  with_server(() => {
    add_spender("a", two_minutes, 70)
    add_history("b", two_minutes, (_, _) => [])
    acme = holder_of(issue_key("buyer", "acme"))
    alone = acme.get(ask_by_server())
    expect servers_in(alone) == [moved("a", 200, 140, -60), moved("b", 0, 0, 0)]

    add_server_with_buyers("a", acme: 70, zed: 10)
    add_history("b", two_minutes, (back, _) => [row(Money(1) * back, "eu", "zed")])
    expect acme.get(ask_by_server()).body == alone.body
  })
}

test "whatever was reported, the servers add up to the total, and by changes nothing else" (
  spent: Spent,
  unreported: List<u8>,
) {
  with_server(() => {
    for at, name in ["a", "b"] {
      add_history(name, two_minutes, (back, offset) => {
        if unreported.any(slot => slot % 12 == at * 6 + back * 2 + offset) { return none }
        [acme, zed] = spent[at][back]
        [row(micros(acme)), row(micros(zed), "us", "zed")]
      })
    }

    for query in ["", "&interval=1", "&region=eu", "&buyer=zed"] {
      (answer, plain) =
        (operator().get(ask_by_server(query)), operator().get(two_minutes.ask(query)))
      if plain.json_at("explanation") == "null" {
        expect answer.body == plain.body
      } else {
        expect without_servers(answer) == plain.body
        expect servers_in(answer).sum(it => it.current_micros)
          == answer.int_at("explanation.total.current.spend_micros")
      }
    }
  })
}
