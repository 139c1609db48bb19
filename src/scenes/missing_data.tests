// What's compared, and what's said, when reports are missing.
import server/scenarios { TestClient }
import /src/main { with_server }
import /src/minutes { Minute }
import /src/traffic { Row }
import ./helpers {
  Money, add_server, add_server_with, ask, change_seen_by, engineer, minutes_used, money_at, nine,
  past_nine, report, row, summary_of, usual, utc, week_ago,
}

with scenarios

const two_weeks_ago = past_nine(0, weeks_back: 2)

// A row whose requests are each won for 1, so that any change in it is volume.
fn won(count: Int) -> Row {
  row(Money(1) * count, requests: count, bids: count, wins: count)
}

fn report_wins(server: TestClient, minute: Minute, count: Int) {
  expect server.post("/reports", report(minute, [won(count)])).status() == 201
}

test "there's no explanation when nobody has reported" {
  with_server(() => {
    _ = add_server_with("a", usual, none)
    answer = engineer().get(ask())
    expect answer.json_at("explanation") == "null"
    expect answer.int_at("coverage.minutes_compared") == 0
    expect answer.text_at("missing_data.0.first") == "{nine}"
  })
}

test "a silent server is missing data, until it reports that it had no traffic" {
  with_server(() => {
    _ = add_server_with("a", usual, usual)
    silent = add_server_with("b", usual, none)
    client = engineer()
    expect change_seen_by(client) == 0
    expect client.get(ask(periods: 1)).json_at("missing_data")
      == `[{"server":"b","minutes":1,"first":"2026-12-14T09:00:00Z","last":"2026-12-14T09:00:00Z"}]`

    _ = silent.post("/reports", report(nine, []))
    answer = client.get(ask(periods: 1))
    expect answer.json_at("missing_data") == "[]"
    expect money_at(answer, "total.change_micros.volume") == -0.8
  })
}

// If b is now carrying 150, demand hasn't fallen at all. Only its report can settle that.
test "traffic that moves to a silent server reads as a fall, until that server reports" {
  with_server(() => {
    _ = add_server_with("a", [won(100)], [won(50)])
    silent = add_server_with("b", [won(100)], none)
    client = engineer()
    answer = client.get(ask(periods: 1))
    expect answer.text_at("summary.0").starts_with("Missing data from b.")
    expect answer.text_at("summary.1").starts_with("Compared spending fell by 50:")

    _ = silent.post("/reports", report(nine, [won(150)]))
    expect change_seen_by(client) == 0
  })
}

test "one long silence doesn't hide the others' fall, and a complete week is still preferred" {
  with_server(() => {
    (a, b, client) = (add_server("a"), add_server("b"), engineer())
    for (minute, count) in [(two_weeks_ago, 80), (week_ago, 120), (nine, 10)] {
      report_wins(a, minute, count)
    }

    var answer = client.get(ask(periods: 2))
    expect summary_of(answer) == [
      "Missing data from b. It's left out, and isn't counted as a fall.",
      "Some minutes were compared with b silent on both sides.",
      "Compared spending fell by 90: volume -90, win rate 0, price 0.",
      "No segment stands out from the rest.",
    ]
    expect answer.int_at("coverage.minutes_compared") == 1 and minutes_used(answer) == [1, 1]
    expect answer.int_at("missing_data.size") == 3
    for at in 0..3 { expect answer.text_at("missing_data.{at}.server") == "b" }

    report_wins(b, two_weeks_ago, 80)
    answer = client.get(ask(periods: 2))
    expect summary_of(answer) == [
      "Missing data from b. It's left out, and isn't counted as a fall.",
      "Earlier minutes with missing data from b are left out of the baseline.",
      "Compared spending fell by 70: volume -70, win rate 0, price 0.",
      "No segment stands out from the rest.",
    ]
    expect minutes_used(answer) == [0, 1]

    // Now b was silent last week, but isn't in the chosen minute.
    report_wins(b, nine, 110)
    answer = client.get(ask(periods: 1))
    expect answer.json_at("explanation") == "null"
    expect summary_of(answer) == [
      "Earlier minutes with missing data from b are left out of the baseline.",
      "No minute has enough reports to be compared, so the change is unknown.",
    ]
  })
}

test "whoever is silent, the summary names just those in the earlier minutes that it used or didn't" (
  is_silent: [[Bool; 3]; 3],
) {
  with_server(() => {
    names = ["a", "b", "c"]
    senders = names.map(name => add_server(name))
    for back, minute in [nine, week_ago, two_weeks_ago] {
      for at, sender in senders {
        if not is_silent[back][at] { report_wins(sender, minute, 1) }
      }
    }

    answer = engineer().get(ask(periods: 2))
    used = minutes_used(answer)
    for (minutes, opening, ending) in [
      (0, "Earlier minutes with missing data from", "are left out of the baseline."),
      (1, "Some minutes were compared with", "silent on both sides."),
    ] {
      periods = [0, 1].filter(period => used[period] == minutes)
      silent = [0, 1, 2].filter(at => periods.any(period => is_silent[period + 1][at]))
      said = summary_of(answer).filter(line => line.starts_with(opening))
      if silent.is_empty() {
        expect said == []
      } else {
        expect said == ["{opening} {silent.map(at => names[at]).join(", ")} {ending}"]
      }
    }
  })
}

test "an answer counts scattered gaps, and the minutes that each earlier period gave" {
  with_server(() => {
    server = add_server("a")
    for time in ["07:01", "08:01", "08:03", "09:01", "09:03"] {
      expect server.post("/reports", report(utc("2026-12-14T{time}:00Z"), usual)).status() == 201
    }

    answer = engineer().get(ask("&step=hour", until: 5, periods: 2))
    expect answer.json_at("missing_data.0")
      == `{"server":"a","minutes":3,"first":"2026-12-14T09:00:00Z","last":"2026-12-14T09:04:00Z"}`
    for (path, expected) in [
      ("minutes", "5"),
      ("minutes_compared", "2"),
      ("earlier_periods.0", `{"from":"2026-12-14T08:00:00Z","minutes_used":2}`),
      ("earlier_periods.1", `{"from":"2026-12-14T07:00:00Z","minutes_used":1}`),
    ] {
      expect answer.json_at("coverage.{path}") == expected
    }
  })
}
