# Bid Drop Explainer

An HTTP service that searches an ad exchange's auction totals for the few traffic segments that best
explain a sudden change in revenue.

Auction servers post their totals for each minute. Ask about a period, and it's compared with the same
minutes of earlier weeks. The answer names up to five segments, splits each one's change into volume,
win rate and price, says whether it's unusual and when it began, and lists any servers that haven't
reported. It can also show the change server by server.

## Running it

    stet build
    OPERATOR=$(od -An -N16 -tx1 /dev/urandom | tr -d ' \n')
    OPERATOR_TOKENS=olga:$OPERATOR tmp/main &

`OPERATOR_TOKENS` is a list of `name:token`, with commas. `HOST` and `PORT` default to 127.0.0.1 and
8080, and `DATA`, the folder for its data, to `data`. Set `HOSTS` to the names that it's called by.

This puts a server in service, reports a minute in each of two weeks, and asks what changed:

    api() { curl -s -H "authorization: Bearer $1" "127.0.0.1:8080$2" "${@:3}"; }
    api $OPERATOR /servers/ams-1 -X PUT --json '{"from": "2026-11-01T00:00:00Z"}'
    SERVER=$(api $OPERATOR /keys --json '{"role": "server", "name": "ams-1"}' | sed 's/.*"token":"\([^"]*\).*/\1/')
    api $SERVER /reports --json '{"minute": "2026-12-07T09:00:00Z", "rows": [
      {"region": "eu", "device": "phone", "format": "video", "buyer": "acme",
       "requests": 90000, "bids": 40000, "wins": 20000, "spend_micros": 80000000},
      {"region": "us", "device": "phone", "format": "video", "buyer": "acme",
       "requests": 50000, "bids": 20000, "wins": 10000, "spend_micros": 50000000}]}'
    api $SERVER /reports --json '{"minute": "2026-12-14T09:00:00Z", "rows": [
      {"region": "eu", "device": "phone", "format": "video", "buyer": "acme",
       "requests": 81000, "bids": 12000, "wins": 6000, "spend_micros": 27000000},
      {"region": "us", "device": "phone", "format": "video", "buyer": "acme",
       "requests": 50000, "bids": 20000, "wins": 10000, "spend_micros": 50500000}]}'
    api $OPERATOR '/explanation?from=2026-12-14T09:00:00Z&until=2026-12-14T09:01:00Z&periods=1'

The answer's summary is:

> Compared spending fell by 52.5: volume -8, win rate -48, price +3.5.
> region=eu fell by 53: volume -8, win rate -48, price +3.
> The remainder rose by 0.5: volume 0, win rate 0, price +0.5.

With three earlier weeks, it also says when. Here the EU usually spends about 100 a minute, and spends 40
from 10:03 until 10:07:

    report() { api $SERVER /reports --json '{"minute": "'$1'", "rows": [
      {"region": "eu", "device": "tv", "format": "video", "buyer": "acme",
       "requests": 100, "bids": 100, "wins": 100, "spend_micros": '$2'000000}]}'; }
    for m in 0 1 2 3 4 5 6 7; do
      report 2026-11-23T10:0$m:00Z 102
      report 2026-11-30T10:0$m:00Z 100
      report 2026-12-07T10:0$m:00Z 98
      report 2026-12-14T10:0$m:00Z $((m >= 3 && m < 7 ? 40 : 100))
    done
    api $OPERATOR '/explanation?from=2026-12-14T10:00:00Z&until=2026-12-14T10:08:00Z&periods=3&interval=3'

> Compared spending fell by 240: volume 0, win rate 0, price -240. Unusually low from
> 2026-12-14T10:03:00Z until 2026-12-14T10:07:00Z.
> No segment stands out from the rest.

The total's `timing`, and the second of the `timeline`'s three intervals, are:

    {"minutes_judged": 8, "minutes_unusual": 4, "spells": 1,
     "main": {"direction": "low", "from": "2026-12-14T10:03:00Z", "until": "2026-12-14T10:07:00Z",
              "minutes": 4, "start_seen": true, "end_seen": true}}

    {"from": "2026-12-14T10:03:00Z", "minutes_compared": 3, "missing_reports": 0,
     "total": {"baseline_micros": 300000000, "current_micros": 120000000}, "segments": [],
     "remainder": {"baseline_micros": 300000000, "current_micros": 120000000}}

To find a bad server, add `by=server`. Here two more are put in service, and one of them spends 40 where
it spent 100:

    SERVERS=(ams-2 ams-3) NOW=(110 40)
    report 2026-12-07T11:00:00Z 100
    report 2026-12-14T11:00:00Z 100
    for i in 0 1; do
      api $OPERATOR /servers/${SERVERS[i]} -X PUT --json '{"from": "2026-12-07T11:00:00Z"}'
      SERVER=$(api $OPERATOR /keys --json '{"role": "server", "name": "'${SERVERS[i]}'"}' | sed 's/.*"token":"\([^"]*\).*/\1/')
      report 2026-12-07T11:00:00Z 100
      report 2026-12-14T11:00:00Z ${NOW[i]}
    done
    api $OPERATOR '/explanation?from=2026-12-14T11:00:00Z&until=2026-12-14T11:01:00Z&periods=1&by=server'

> Compared spending fell by 50: volume 0, win rate 0, price -50.
> No segment stands out from the rest.
> Server ams-3 fell most, from 100 to 40.

Its `servers` are:

    [{"server": "ams-3", "current_micros": 40000000, "baseline_micros": 100000000, "change_micros": -60000000},
     {"server": "ams-1", "current_micros": 100000000, "baseline_micros": 100000000, "change_micros": 0},
     {"server": "ams-2", "current_micros": 110000000, "baseline_micros": 100000000, "change_micros": 10000000}]

## The API

Send a token as a bearer. Times are whole minutes in RFC 3339, and `until` isn't included. Money is in
micros, which are millionths of one currency's unit, except in the summary. An error is
`{"error", "message"}`.

| Route | Who | What it does |
|-|-|-|
| `PUT /servers/:name` | operator | Sets the time `{from, until?}` in which a server owes a report each minute. Give `until` to retire it |
| `POST /keys` | operator | Issues a key for `{role, name}`, and shows its token once. The role is `server`, `engineer` or `buyer`, and a buyer's name is their label |
| `GET /servers`, `GET /keys`, `DELETE /keys/:id` | operator | Lists them, or revokes a key |
| `POST /reports` | server | Saves `{minute, rows}`, once the minute has ended. Send no rows for a minute with no traffic. A repeat gets 200, and different totals get 409 |
| `PUT /reports` | server | The same, but replaces what was reported |
| `DELETE /reports?before=` | operator | Removes old reports, which nothing else does. A cutoff later than the present, or any other parameter, gets 400. It stops after ten minutes, and a repeat carries on |
| `GET /explanation` | operator, engineer, buyer | Explains a period. A buyer gets only their own traffic |
| `GET /healthz` | anyone | Says that it's up |

`GET /explanation` takes `from` and `until`. The baseline is the mean of `periods` earlier ones (1 to
8, or 4 if left out), each one `step` apart (`hour`, `day`, or by default `week`). `region`, `device`,
`format` and `buyer` narrow the traffic. `interval` asks for a timeline, and `by=server` for a list of
servers. Any other parameter, or value of `by`, gets 400. It answers with:

- `summary`: the rest of the answer, in a few sentences.
- `explanation`: the `total`, the `segments` and the `remainder`. Each has `baseline` and `current` totals,
  `timing`, and `change_micros`, with its `total`, `volume`, `win_rate` and `price`. A segment has its
  `labels`, and is `excluding` any earlier ones that it overlaps. The explanation is null if no minute could
  be compared. It's also null if neither side has a row that the caller may see and the question matches,
  and the summary then ends "No compared traffic matches this question."
- `timeline`: each part's spending in each interval. It's null without `interval` or an explanation.
- `servers`: each server's spending. It's null without `by` or an explanation.
- `missing_data`: for each `server` and period with gaps, how many `minutes`, and the `first` and `last`.
- `coverage`: how many minutes were compared, and how many each earlier period gave to the baseline.

Each combination of four labels is split by itself, and any volume, win rate or price that's shown is the
sum over its combinations. So a shift toward cheaper traffic isn't price, and a split can't be worked out
from the totals shown.

A report may have 10,000 rows in 8 MiB of JSON, a label 64 bytes, and a row 10⁹ of each count and 10¹³
micros. A key may have 16 requests under way.

An investigation gets five minutes and 1 GiB, which is enough for a million combinations of labels, even
if every label is 64 bytes and none repeats. Past that, it may get 507 `over_memory`. As measured, there's
room for 1.2 million with labels of 64 bytes, 1.4 million with 36, and 2 million with 8, and in each case
not for another 100,000.

One of an hour and four earlier ones, on 20 servers with 2,000 rows a minute each, took 10 seconds, or 0.8
for one buyer. One that takes over ten seconds may get 503 while the store compacts its files, so ask again.

## Timing and the timeline

A *part* is the total, a segment apart from earlier ones, or the remainder. Each of its minutes uses just
the matches, servers and traffic that the explanation does.

A compared minute is *judged* if it has at least three matches. It's *unusual* for a part, low or high, if
the part's spending differs from the matches' mean by more than twice their range, and by more than 5% of
that mean. It's also unusually low if the part spent less than half of what it did in its lowest match.

**"Unusual" is a rule of thumb,** and not a test of significance. An incident in an earlier period widens
the range, and so can still hide a rise at the same time of day, or a fall that leaves at least half of the
lowest match. After 100, 55, 100 and 100, anything from 27.5 to 178.75 is usual. And if the part spent
nothing in one of its matches, even a total outage is usual.

A *spell* is a whole run of three or more judged minutes, all low or all high. Minutes that aren't judged
neither count nor break it. A part's `timing` is null if fewer than three minutes were judged. Otherwise
it has `minutes_judged`, `minutes_unusual`, the number of `spells`, and the `main` one or null. That's the
one with the largest change in spending, and the earliest wins a tie. Its `minutes` counts the judged ones.
`start_seen` and `end_seen` say whether the minute before `from`, and the minute `until`, are judged minutes
of the chosen period. If not, the summary adds "or earlier" or "or later". With no spell, the part's line
ends like this: "No unusual spell: 1 of 30 judged minutes were unusual."

`interval` is 1 to 10,080 minutes. It cuts the period into intervals, starting at `from`, and the last may
be shorter. More than 1,440 of them gets 400. Each has its `from`, its `minutes_compared`, and the
`missing_reports` that are owed for its chosen minutes. Its `total`, `segments` and `remainder` are null if
no minute was compared. Each combination's baseline is rounded from the start of the period to the end of
each interval, and an interval gets the difference. So the intervals add up exactly to the explanation.

## Server by server

`servers` has every server that's in service in any minute of the chosen period or an earlier one, from
the largest fall to the largest rise. Ties go by name, in byte order. A server's `current_micros` is what
it spent in the compared minutes, and its `baseline_micros` is the mean of what it spent in each one's
matches, added up. `change_micros` is the difference. Filters and a buyer's key narrow them as they do the
rest. The summary gains a last line, which names the first server if it fell, and is otherwise "No server
fell."

A server spends nothing while it's out of service. A minute in which it's silent is left out of both of its
figures, so one that's silent throughout has zeros, and is in `missing_data`.

The servers' current spending adds up exactly to the total's. But **rounding can make their baselines
differ from the total's by a few micros.** Each server's is rounded once, with a half going to the even
micro, while the total's is rounded for each combination of labels. That's at most half a micro for each
server and each combination.

## When servers come and go

A minute may be compared with an earlier one that had other servers in service. The reports can't tell
whether traffic moved, so the figures are left alone, and the summary warns:

> Some of the baseline is from before old left service. That can look like a fall.
> Some of the baseline is from before new began service. That can look like a rise.

The first names each server that's in service in a match that was used, but not in that match's chosen
minute, and the second each one for which it's the other way round. They follow the other warnings, for
every caller and filter, and each names five servers and counts the rest.

## A limit while a server is silent

A silent server's traffic is left out of both sides, and the others are compared with their own past.
So steady demand never looks like a fall as long as each server keeps its share of it. But if load
moves to the silent one, it does. Say that two servers each spent 100, and now one reports 50 while the
other is silent and carries 150. The answer names the silent server, and says "fell by 50". The reports
can't tell that from a real fall, so when an answer has missing data, check how the load is being
shared. The answer is put right once the missing reports arrive.

The same goes for a server that's silent on both sides, which is allowed when a minute has no complete
earlier match. If it was down then, and has since taken its load back without reporting, the others seem
to have fallen. The summary names it as silent on both sides.

A gap also changes what's compared. If two earlier weeks spent 50 and 150, then 100 is no change. But
with a report missing from the first, the baseline is the second alone, and 100 is "fell by 50". The
summary then says that earlier minutes were left out.

## What's proved, and what isn't

The proofs are about calls that finish, and take the store's word for reading and writing rows. They
stop short of HTTP: signing in, handing each step's result to the next, the JSON and the summary are
only tested. So is which reports and questions are accepted, and when no traffic is said to match.

**The explanation.** Proved, for any traffic that has been added up for comparison:

- The segments and the remainder add up exactly to the total, in spending, volume, win rate and price.
- A segment's change, and its baseline and current requests, bids, wins and spending, are those of the
  traffic that has its labels and is in no earlier segment. So overlaps count once. The remainder's are
  those of the traffic in no segment, and the total's of all of it. Counts are rounded to the nearest.
- Each change's volume, win rate and price add up to it exactly, and are the sums over its combinations.
  To the nearest micro, a combination's volume is the change in requests at the old spending per request,
  and its price is what the wins cost beyond the old price. The split of one with no earlier wins adds up
  too, but which part gets its change is only tested.
- If no combination's spending per win has changed, every price figure is 0. But each one's baseline spending
  is first rounded to a micro, which can itself change its price. A combination can then show a price of up
  to (1 + wins now ÷ wins then) ÷ 2 micros. That bound is only tested.
- There are at most five segments, of one to three labels.

That they're good segments is only tested, on made-up exchanges with planted faults, whose cells are
alike in size or differ by thousands, and at the edge of each threshold in NOTES.md. A fault that's
small beside the noise of the largest traffic can be missed. The search is also tested against a slow
model, as is the last segment that may name a large remainder. `excluding` is only tested.

Memory and time are only tested. test/ has the million combinations that take the most memory, and checks
that 49 faults take at most three times as long as one. slow/widest_outage.py checks that on a million,
where each took about 8 seconds, and slow/sizes_that_fit.py tries the sizes that are said to fit.

**Missing data.** Proved, from the stored servers and reports to the traffic that's added up:

- Each report that's owed for the chosen period or an earlier one, and hasn't come, is within a listed
  gap of its server. Each gap's first and last minutes really are missing. Its count is only tested.
- A missing report is never used on either side, so it can't count as zero.
- A combination of labels shows a fall only if there's evidence, in some chosen minute and an earlier match:
  - A server reported less for it now than then, and any server that was silent then is silent now too.
  - Or a server that had that traffic then has been retired, and nobody is silent in either minute.

Proved of the step that chooses a minute's matches, while the use of its choice is only tested:

- While a server is silent in a chosen minute, just the same servers are on both sides of it.
- If an earlier minute had the same servers in service, and they all reported, then no earlier minute with
  a gap is used.

These don't say how large a fall is, or that a real one is shown. The sums of requests, bids, wins and
spending, and the counts of compared minutes, are only tested, against a slow model. So is the choice of
minutes when every earlier one has a gap or other servers.

**Servers that come and go.** Proved: every server that's in service on just one side of a match that was
used is among those that the comparison says have left, or begun. That no others are, and the warnings
that are made from those names, are only tested.

**Timing and the timeline.** Proved:

- In baseline and in current spending, each part's intervals add up exactly to its figure in the
  explanation, and each interval's segments and remainder add up exactly to its total.
- An interval's parts are null, and not zero, just when it has no compared minute.
- Given what a part spent in each compared minute and its matches, the main spell's first and last minutes
  are judged, and unusual in its direction. Timing is null just when fewer than three minutes are judged.
- A judged minute in which a part spent nothing is unusually low, if it spent something in every match.
- Adding timing changes nothing else in an explanation.

Only tested, against slow models: what each part spent in a single minute, match or interval, where the
intervals are cut, all the counts, that every spell is found, which is the main one, and whether its ends
were seen. slow/longest_timeline.py asks for 1,440 intervals of a million combinations, and takes about a minute.

**Servers.** Proved:

- The servers' current spending adds up exactly to the total's.
- Just the servers that are in service in some minute of the periods are listed, once each.
- A server that owes a report for every chosen minute, and has sent none, has zeros, so it isn't shown as
  a fall. That doesn't cover one that's retired before the period ends. It spends nothing from then on, so
  it can be named both as missing data and as the server that fell most.
- Each change is current less baseline, and no server fell further than the first.

Only tested: what each server spent, against a slow model, and so what's left out for one that's silent
for part of the period. So are the order of the rest of the list, when it's null, and that `by` changes
nothing else in the answer.

**Buyers.** Proved:

- A report is stored buyer by buyer, with no row lost or repeated. Saving it changes no other report's rows.
- Every route keeps each row stored under the buyer on its label. The proofs about what's read rest on
  this, and nothing checks it of data that's already on disk.
- A buyer's key reads all of a report's rows that have their label, and no others. So only their labels are
  in what's explained. No route reads traffic except through the code that checks this.

That a buyer's whole answer, with its timing, timeline and servers, or their refusal, is the same whatever
other buyers do is only tested. How long it takes does depend on them.

**Stored reports.** Proved for every route, and also checked on every change:

- A report is saved only for a minute in service, and its rows only along with the record that the server
  has reported.
- A report is removed whole, so a removal can't make a minute read as having had no traffic.
- Short of removing a report, only the server that sent it can take rows out of it. Telling which server a
  key belongs to is only tested. So is the rule that a correction needs `PUT`.

Checked on every change, but not proved: only an operator changes servers and keys or removes reports,
only a server itself writes its reports, and a server's time in service covers all that it has sent.

Only tested: reports survive crashes and count once however often they're sent, revoked keys stop
working, a refused cleanup removes nothing, and any other removes just the old reports, in small batches.
slow/largest_cleanup.py tries that on 28 million rows. It takes a few minutes, so `stet test --scripts` doesn't
run it.
