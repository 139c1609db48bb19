// The segments that are named, and their figures.
import server/scenarios { Reply, kill, start }
import /src/main { with_server }
import /src/traffic { Row }
import ./helpers {
  Money, add_history, add_server_with, ask, busiest, dearest, engineer, five_minutes, in_micros,
  nine, operator, report, row, summary_of, timeline_in, troubled, usual, went,
}

with scenarios

const dear_video = row(800, requests: 1000, bids: 500)
const cheap_banners = row(900, format: "banner", requests: 9000, bids: 4500, wins: 900)

// A row's labels, and what it spent in each earlier minute and spends now.
data Shift { labels: Row, before: Money, now: Money }

fn shift(region: Str, before: Money, now: Money, buyer: Str = "acme") -> Shift {
  Shift { labels: row(0, region, buyer), before, now }
}

fn add_shifts(shifts: [Shift]) {
  add_history("a", five_minutes, (back, _) => shifts.map(it => {
    Row { ..it.labels, spend_micros: in_micros(if back == 0 { it.now } else { it.before }) }
  }))
}

// The summary, without each line's split and timing.
fn changes_in(answer: Reply) -> List<Text> { summary_of(answer).map(line => copy line.cut(':').0) }

test "two overlapping faults are explained, each once, however often they're reported" {
  with_server(() => {
    server = add_server_with("a", usual, troubled)
    expect server.call(each("POST", "PUT"), "/reports", report(nine, troubled)).status() == 200
    kill()
    start([])

    answer = engineer().get(ask())
    for (path, expected) in [
      ("total.change_micros.total", "-500000"),
      ("segments.0.labels", `{"buyer":"acme"}`),
      ("segments.0.change_micros", `{"total":-400000,"volume":0,"win_rate":-400000,"price":0}`),
      ("segments.0.baseline", `{"requests":2000,"bids":400,"wins":200,"spend_micros":400000}`),
      ("segments.1.labels", `{"region":"eu"}`),
      ("segments.1.excluding", `[{"buyer":"acme"}]`),
      ("segments.1.change_micros", `{"total":-100000,"volume":0,"win_rate":0,"price":-100000}`),
      ("segments.1.current", `{"requests":1000,"bids":200,"wins":100,"spend_micros":100000}`),
      ("remainder.change_micros.total", "0"),
    ] {
      expect answer.json_at("explanation.{path}") == expected
    }

    expect answer.int_at("explanation.segments.size") == 2
    expect summary_of(answer) == [
      "Earlier minutes with missing data from a are left out of the baseline.",
      "Compared spending fell by 0.5: volume 0, win rate -0.4, price -0.1.",
      "buyer=acme fell by 0.4: volume 0, win rate -0.4, price 0.",
      "region=eu (apart from buyer=acme) fell by 0.1: volume 0, win rate 0, price -0.1.",
      "The remainder didn't change: volume 0, win rate 0, price 0.",
    ]
  })
}

test "a region's large fall is named, though five small buyers came or went" {
  with_server(() => {
    small = List.filled_by(5, i => row(0.003, "us", "small-{i}"))
    (came, left) = each((small, List<Row>()), (List<Row>(), small))
    steady = row(3.4, "us")
    _ = add_server_with("a", left + [steady, row(1.7)], came + [steady, row(1.615)])

    expect engineer().get(ask()).contains("region=eu fell by 0.085:")
  })
}

test "losing cheap requests is volume, though the mean price rises" {
  with_server(() => {
    fewer = row(100, format: "banner", requests: 1000, bids: 500)
    _ = add_server_with("a", [dear_video, cheap_banners], [dear_video, fewer])
    expect summary_of(engineer().get(ask(periods: 1))) == [
      "Compared spending fell by 800: volume -800, win rate 0, price 0.",
      "format=banner fell by 800: volume -800, win rate 0, price 0.",
      "The remainder didn't change: volume 0, win rate 0, price 0.",
    ]
  })
}

test "losing dear wins is win rate, though the mean price falls" {
  with_server(() => {
    fewer = row(450, requests: 1000, bids: 250, wins: 50)
    _ = add_server_with("a", [dear_video, cheap_banners], [fewer, cheap_banners])
    expect summary_of(engineer().get(ask(periods: 1))) == [
      "Compared spending fell by 350: volume 0, win rate -400, price +50.",
      "format=video fell by 350: volume 0, win rate -400, price +50.",
      "The remainder didn't change: volume 0, win rate 0, price 0.",
    ]
  })
}

test "a figure that's too large to send is refused, and not wrapped" {
  with_server(() => {
    _ = add_server_with("a", [dearest], [busiest])
    expect engineer().get(ask()).text_at("error") == "too_large"
  })
}

test "a large fall is named after a smaller, sharper rise" {
  with_server(() => {
    idle = Shift { labels: row(0, "ap", bids: 0, wins: 0), before: 0, now: 0 }
    var shifts: List<Shift> = [
      shift("eu", 10_000, 9000),
      shift("us", 100, 300, each("acme", "zed")),
    ]
    if each(false, true) { shifts.push(idle) }
    add_shifts(shifts)
    expect summary_of(operator().get(ask(periods: 4))) == [
      "Compared spending fell by 800: volume 0, win rate 0, price -800.",
      "region=us rose by 200: volume 0, win rate 0, price +200.",
      "region=eu fell by 1000: volume 0, win rate 0, price -1000.",
      "The remainder didn't change: volume 0, win rate 0, price 0.",
    ]
  })
}

test "the remainder isn't named if it's no larger, has no one label, or is all that there is" {
  with_server(() => {
    rise = shift("us", 100, 300)
    us = "region=us rose by 200"
    cases: List<(List<Shift>, List<Text>)> = [
      ([shift("eu", 10_000, 9800), rise], [us, "The remainder fell by 200"]),
      (
        [shift("eu", 5000, 4500), shift("ap", 5000, 4500), rise],
        [us, "The remainder fell by 1000"],
      ),
      ([shift("eu", 10_000, 9000), shift("us", 100, 90)], ["No segment stands out from the rest."]),
    ]
    (shifts, expected) = each(cases)
    add_shifts(shifts)
    expect changes_in(operator().get(ask(periods: 4)))[1..] == expected
  })
}

test "the segment that names the remainder has its overlaps, timing and timeline" {
  with_server(() => {
    add_shifts([
      shift("eu", 10_000, 9000),
      shift("eu", 50, 150, "zed"),
      shift("us", 50, 150, "zed"),
    ])

    answer = operator().get(five_minutes.ask("&interval=3"))
    expect answer.text_at("summary.2")
      == "region=eu (apart from buyer=zed) fell by 5000: volume 0, win rate 0, price -5000. "
        + "Unusually low from 2026-12-14T09:00:00Z or earlier until 2026-12-14T09:05:00Z or later."
    expect timeline_in(answer).map(interval => some((try interval.segments)[1]))
      == [went(30_000, 27_000), went(20_000, 18_000)]
  })
}

test "where wins are rare, a fall in price reads as win rate" {
  with_server(() => {
    _ = add_server_with(
      "a",
      [row(10, "eu", bids: 1, wins: 1), row(0, "us", bids: 0, wins: 0)],
      [row(0, "eu", bids: 0, wins: 0), row(5, "us", bids: 1, wins: 1)],
    )
    expect summary_of(operator().get(ask(periods: 1)))[0]
      == "Compared spending fell by 5: volume 0, win rate -5, price 0."
  })
}

test "a renamed label takes two segments, and hides a smaller fault" {
  with_server(() => {
    _ = add_server_with(
      "a",
      [row(1000, "eu"), row(1000, "us"), row(90, "us", "zed")],
      [row(1000, "eu-west"), row(1000, "us"), row(0, "us", "zed", bids: 0, wins: 0)],
    )
    expect changes_in(operator().get(ask(periods: 1))) == [
      "Compared spending fell by 90",
      "region=eu-west rose by 1000",
      "region=eu fell by 1000",
      "The remainder fell by 90",
    ]
  })
}

test "an outage across 50 equal buyers names five of them, and one across 51 names none" {
  with_server(() => {
    stopped = each(50, 51)
    before = List.filled_by(500, at => row(100, buyer: at.zero_pad(3)))
    now = List.filled_by(500, at => {
      if at < stopped { row(0, buyer: at.zero_pad(3), bids: 0, wins: 0) } else { before[at] }
    })

    _ = add_server_with("a", before, now)
    changes = changes_in(operator().get(ask(periods: 1)))
    if stopped == 50 {
      expect changes[0] == "Compared spending fell by 5000"
      expect changes[1..6] == List.filled_by(5, at => "buyer=00{at} fell by 100")
      expect changes[6..] == ["The remainder fell by 4500"]
    } else {
      expect changes == ["Compared spending fell by 5100", "No segment stands out from the rest."]
    }
  })
}
