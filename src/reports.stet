// The routes by which an auction server sends its totals for a minute.
import error
import json { Json }
import server/http { Request, Response, SignedIn }
import server/private_rows { Private }
import server/verbs { Verbs }
import ./access
import ./minutes { Minute }
import ./state { database, has_only_owners_rows, Receipt, rows_in, Share, State }
import ./traffic { Row }

pub const max_rows = 10_000
const clock_allowance = 10s  // how far a server's clock may run ahead of ours

pub fn add_routes(edit router: http.Router<Text>) {
  router.with(http.Options { max_body: 8 << 20, cpu: 1s }, group => {
    // allow(mass-assignment): the reporting server sets every field of a Row.
    group.write("POST /reports", submit)

    // allow(mass-assignment): the reporting server sets every field of a Row.
    group.write("PUT /reports", correct)
  })
}

type Rows = List<Row> where it.size <= max_rows

// All of a server's traffic in one minute. With no rows, it says that there was none.
data Report is Json { minute: Minute, rows: Rows }
data ReportReply is Json { server: Text, minute: Minute, rows: Int }

// A repeat is harmless, but a different report for the same minute is refused. If it replaced the
// first, a server that sent a minute in two halves would seem to have lost half of its traffic.
fn submit(caller: SignedIn<Text>, request: Request, report: Report) -> Response {
  receive(caller, request, report, may_replace: false)
}

fn correct(caller: SignedIn<Text>, request: Request, report: Report) -> Response {
  receive(caller, request, report, may_replace: true)
}

fn receive(
  caller: SignedIn<Text>,
  request: Request,
  report: Report,
  may_replace: Bool,
) -> Response {
  minute = report.minute
  check_labels(report.rows)
  error.check(
    not repeats_labels(report.rows),
    "Two rows have the same labels.",
    code: "repeated_row",
  )
  shares = shares_by_buyer(report.rows)

  database.write(request, caller, (state, tx) => {
    server = access.reporting_server(state, tx)
    check_is_due(state, server, minute, tx.now)

    is_new = not state.receipts.has((minute, server))
    if is_new or may_replace {
      save(edit state, server, minute, shares)
    } else if state.traffic.all().under((minute, server)).values() != shares.list {
      fail error.conflict(
        "That minute has other totals. Use PUT to correct them.",
        code: "already_reported",
      )
    }

    http.json_of(if is_new { 201 } else { 200 }, ReportReply {
      server,
      minute,
      rows: report.rows.size,
    })
  })
}

// Refuses the control characters that a Label admits, in the words that it has for the others.
fn check_labels(rows: [Row]) {
  for at, row in rows {
    labels: [(Str, Str); 4] = [
      ("region", row.region),
      ("device", row.device),
      ("format", row.format),
      ("buyer", row.buyer),
    ]
    for (name, label) in labels {
      if label.has_controls() {
        refusal = error.bad_request("must be 1 to 64 bytes, with no control characters")
        fail error.with_field(refusal, "rows[{at}].{name}")
      }
    }
  }
}

fn repeats_labels(rows: [Row]) -> Bool { Set.of(rows.map(row => row.labels())).size < rows.size }

fn check_is_due(state: State, name: Str, minute: Minute, now: Moment) {
  // The totals for part of a minute would look like a fall.
  has_ended = minute < Minute.containing(now + clock_allowance)
  error.check(has_ended, "That minute hasn't ended.", code: "not_ended")

  server = state.servers.get(name) else panic("a server's key names a server")
  if not server.owes(minute) {
    fail error.conflict("This server isn't in service in that minute.", code: "not_in_service")
  }
}

// A report's rows, ready to be saved.
type Shares { list: List<Share> }
  claim every share in @list { has_only_owners_rows(share) }
  claim @list.all_distinct(share => share.owner)  // A second one would be saved over the first.

// The rows are sorted, so that a repeat in another order is still the same report.
fn shares_by_buyer(rows: [Row]) -> Shares {
  // No row is lost or repeated.
  claim is_permutation(result.list.flat_map(share => rows_in(share)), rows)

  sorted = rows.sorted_by(row => (row.buyer[..], row.region[..], row.device[..], row.format[..]))
  runs = sorted.chunks_by(row => row.buyer)
  list = runs.map(run => Private(run[0].buyer, copy run))
  proof one_run_for_each_buyer(sorted)
  prove list.flat_map(share => rows_in(share)) == sorted by {
    flat_map_same(list, share => rows_in(share), runs, run => run)
  }

  Shares { list }
}

proof fn one_run_for_each_buyer(sorted: [Row]) {
  require every j in 0..sorted.size {
    every i in 0..j { sorted[i].buyer <= sorted[j].buyer }
  }

  decreases sorted.size

  spec runs = sorted.chunks_by(row => row.buyer)
  claim runs.all_distinct(run => run[0].buyer)
  claim every run in runs { sorted[0].buyer <= run[0].buyer }

  if runs.size > 1 {
    rest = sorted[runs[0].size..]
    prove sorted[0].buyer < rest[0].buyer  // So the first run's buyer never comes back.
    one_run_for_each_buyer(rest)
  }
}

// Replaces whatever the server had reported for this minute.
fn save(edit state: State, server: Str, minute: Minute, shares: Shares) {
  claim state.receipts.row((minute, server)) is not none
  claim every share in shares.list { state.traffic.row((minute, server, share.owner)) == share }

  // Nothing is left of an earlier version, and no other report is touched.
  claim every key: (Minute, Text, Text) {
    if key.0 == minute and key.1 == server {
      if state.traffic.row(key) is some(share) { shares.list.has(share) and share.owner == key.2 }
    } else {
      state.traffic.row(key) == (old state).traffic.row(key)
    }
  }

  _ = state.traffic.remove_range(:under((minute, server)))
  for share in shares.list { state.traffic.put((minute, server, share.owner), share) }
  state.receipts.put((minute, server), Receipt {})
}
