import server/private_rows { Private }
import ./reports
import ./state { Receipt }
import ./traffic { Row }

const minutes_stored = 16

// One server's reports, each with `buyers` shares of `rows` rows.
fn state_with(buyers: Int, rows: Int) -> State {
  var state = State {}
  for number in 0..minutes_stored { state.receipts.put((Minute { number }, "a"), Receipt {}) }
  for buyer in List.filled_by(buyers, at => "{at}") {
    share = Private(buyer, List.filled_by(rows, at => Row {
      region: "{at}",
      device: "tv",
      format: "video",
      buyer,
      requests: 1,
      bids: 1,
      wins: 1,
      spend_micros: 1,
    }))

    for number in 0..minutes_stored { state.traffic.put((Minute { number }, "a", buyer), share) }
  }

  state
}

// New reports wait for a batch, which takes about a second for each million rows.
test "however rows are shared among buyers, batches are small, and remove just the old reports" {
  buyers = each(0, 1, 5, 100, reports.max_rows)
  rows = each(1, reports.max_rows / max(buyers, 1))
  var state = state_with(buyers, rows)
  newest = Minute { number: minutes_stored - 1 }

  loop {
    (receipts, shares) = (state.receipts.size(), state.traffic.size())
    removed = remove_oldest(edit state, newest)
    expect removed == receipts - state.receipts.size()
    expect shares - state.traffic.size() <= 15_000
    expect (shares - state.traffic.size()) * rows <= 100_000
    if removed == 0 { break }
  }

  expect state.receipts.all().keys() == [(newest, "a")]
  expect state.traffic.size() == buyers and state.traffic.count_under(newest) == buyers
}
