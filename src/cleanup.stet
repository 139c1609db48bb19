// The route by which an operator removes old reports, which would otherwise fill the disk.
import error
import json { Json }
import server/http { Later, Request, Staff }
import server/verbs { Verbs }
import ./minutes { Minute }
import ./queries
import ./state { database, State }

const time_limit = 10m

// A change reads every row that it removes, and one buyer's share may have all of a report's rows.
const reports_per_change = 10
const shares_per_change = 5_000

pub fn add_routes(edit router: http.Router<Text>) {
  // A write may compute for 40 times its `cpu` in all, whatever its time limit is.
  options = http.Options { time_limit, cpu: time_limit / 40 }
  router.with(options, group => group.write("DELETE /reports", remove_old))
}

data Cutoff is http.Query { before: Minute }
data Removed is Json { reports: Int }

// This makes many small changes, so that new reports don't wait for it. If it's cut short, the same
// request finishes the job.
fn remove_old(caller: Staff<Text>, request: Request, query: Later<Cutoff>) -> Removed {
  cutoff = queries.read_strictly(request, query)
  error.check(cutoff.before.start() <= Clock.now(), "before can't be in the future")

  var reports = 0
  loop {
    removed = database.change(caller, (state, _) => remove_oldest(edit state, cutoff.before))
    if removed == 0 { return Removed { reports } }
    reports += removed
  }
}

// Removes a batch of whole reports, and returns how many.
fn remove_oldest(edit state: State, before: Minute) -> Int {
  var reports = 0, shares = 0
  for report in state.receipts.all().before(before).limit(reports_per_change).keys() {
    state.receipts.remove(report)
    shares += state.traffic.remove_range(:under(report)).size
    reports += 1
    if shares >= shares_per_change { break }
  }

  reports
}
