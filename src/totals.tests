import ./scaled { scale }

fn totals(requests: i128, wins: i128, price: i128) -> Totals {
  Totals {
    requests: Scaled(requests),
    bids: Scaled(wins),
    wins: Scaled(wins),
    spend_micros: wins * price,
  }
}

fn split_of(baseline: Totals, current: Totals) -> Split { Compared { baseline, current }.split() }

const usual = totals(1000, 100, 20)

test "volume moves first, then win rate, then price" {
  expect split_of(usual, totals(500, 25, 30)) == Split { volume: -1000, win_rate: -500, price: 250 }
}

test "traffic that appears or vanishes is volume" {
  expect split_of(Totals {}, usual) == Split { volume: 2000 }
  expect split_of(usual, Totals {}) == Split { volume: -2000 }
  expect split_of(Totals {}, Totals {}) == Split {}
}

test "wins that start or stop are win rate" {
  expect split_of(totals(1000, 0, 0), usual) == Split { win_rate: 2000 }
  expect split_of(usual, totals(1000, 0, 0)) == Split { win_rate: -2000 }
}

type Factor = Int where 1 <= it <= 10_000

test "when just one thing changes, it gets all of the blame" (
  wins: Factor,
  price: Factor,
  times: Factor,
) {
  requests = wins * 10_000
  before = totals(requests, wins, price)
  gain = wins * price * (times - 1)
  for (after, expected) in [
    (totals(requests * times, wins * times, price), Split { volume: gain }),
    (totals(requests, wins * times, price), Split { win_rate: gain }),
    (totals(requests, wins, price * times), Split { price: gain }),
  ] {
    expect split_of(before, after) == expected
    expect split_of(after, before)
      == Split { volume: -expected.volume, win_rate: -expected.win_rate, price: -expected.price }
  }
}

test "a trillion of the largest rows can be split" {
  rows: i128 = 1_000_000_000_000
  dear = totals(rows * scale, rows * scale, 1_000_000_000_000_000 / scale)
  flood = totals(rows * 1_000_000_000 * scale, 0, 0)
  expect split_of(dear, flood).win_rate == -dear.spend_micros * 1_000_000_000
}
