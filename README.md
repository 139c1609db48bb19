# Bid Drop Explainer

When an ad exchange's revenue suddenly changes, this HTTP service finds the few segments of its traffic
that best explain the change, so that engineers don't have to try filters by hand.

Auction servers report their requests, bids, wins and spending each minute. Each row of a report is for
one *combination* of four labels: a region, a device, a format and a buyer. You ask about a period, and
it's compared with a *baseline*, which is the mean of the same minutes in earlier weeks. Those earlier
minutes are a minute's *matches*.

The answer names up to five *segments*, each of which is all the traffic with one, two or three given
labels. The rest of the traffic is the *remainder*. Each change is split into volume, win rate and price.
The answer also says when the change began, and which servers haven't reported. A buyer can ask only about
their own traffic.

## Running it

These commands are for bash. They build the service, and start it on an empty store:

    stet build
    OPERATOR=$(od -An -N16 -tx1 /dev/urandom | tr -d ' \n')
    DATA=$(mktemp -d) OPERATOR_TOKENS=olga:$OPERATOR tmp/main &
    curl -s --retry 10 --retry-connrefused 127.0.0.1:8080/healthz

`OPERATOR_TOKENS` is a list of `name:token`, with commas. `DATA` is the folder for the stored data, which is
`data` by default. `HOST` and `PORT` default to 127.0.0.1 and 8080. When you deploy the service, set `HOSTS`
to the names that it's called by.

The next commands put an auction server in service, report a minute in each of two weeks, and ask what
changed:

    api() { curl -s -H "authorization: Bearer $1" "127.0.0.1:8080$2" "${@:3}"; }
    api $OPERATOR /servers/ams-1 -X PUT --json '{"from": "2026-11-01T00:00:00Z"}'
    SERVER=$(api $OPERATOR /keys --json '{"role": "server", "name": "ams-1"}' | sed 's/.*"token":"\([^"]*\).*/\1/')
    api $SERVER /reports --json '{"minute": "2026-12-07T09:00:00Z", "rows": [
      {"region": "eu", "device": "phone", "format": "video", "buyer": "acme",
       "requests": 90000, "bids": 40000, "wins": 20000, "spend_micros": 80000000},
      {"region": "us", "device": "phone", "format": "video", "buyer": "acme",
       "requests": 50000, "bids": 20000, "wins": 10000, "spend_micros": 50000000}]}'
    api $SERVER /reports --json '{"minute": "2026-12-14T09:00:00Z", "rows": [
      {"region": "eu", "device": "phone", "format": "video", "buyer": "acme",
       "requests": 81000, "bids": 12000, "wins": 6000, "spend_micros": 27000000},
      {"region": "us", "device": "phone", "format": "video", "buyer": "acme",
       "requests": 50000, "bids": 20000, "wins": 10000, "spend_micros": 50500000}]}'
    api $OPERATOR '/explanation?from=2026-12-14T09:00:00Z&until=2026-12-14T09:01:00Z&periods=1'

The answer's summary is:

> Compared spending fell by 52.5: volume -8, win rate -48, price +3.5.
> region=eu fell by 53: volume -8, win rate -48, price +3.
> The remainder rose by 0.5: volume 0, win rate 0, price +0.5.

The later examples carry on from this one. When you've finished, `kill $!` stops the service.

## What's proved, and what's only tested

SPEC.md makes four promises.

1. **The segments and the remainder add up exactly to the total change, and overlapping traffic counts
   once.** This is proved, in spending, volume, win rate and price. So is that each segment's figures are
   those of the traffic that has its labels and is in no earlier segment.
2. **A server that hasn't reported is missing data, and never a fall in demand.** It's proved that every
   missing report is within a listed gap of its server, and is used on neither side. It's also proved that
   a combination falls only if a server really reported less for it, or one that had it was retired while
   nobody was silent. The size of a fall, and that a real one is shown, are only tested. Load that moves to
   a silent server can still mislead, as [Limits](#limits) explains.
3. **A buyer can investigate only their own traffic.** It's proved that a buyer's key reads all of a
   report's rows that have their label and no others, and that no route reads traffic in another way. That
   their whole answer is the same whatever other buyers do is only tested.
4. **The explanation is short, and splits each change into volume, win rate and price.** It's proved that
   there are at most five segments of one to three labels, and that the three amounts add up to each
   change. That these are the *best* segments is only tested, on exchanges with planted faults.

The proofs are about calls that finish. They trust the store to read and write rows, and assume that data
which is already on disk is filed under the right buyers. They stop short of HTTP, so signing in, refusals,
passing each step's result to the next, the JSON and the summary are only tested. So are memory and time.

| Subject | What else is proved | What's only tested |
|-|-|-|
| The split | To the nearest micro, a combination's volume is the change in requests at the old spending per request, and its price is what the wins cost beyond the old price. If no combination's price moved, once its baseline is rounded, every price figure is 0. | Tests cover a combination with no earlier wins, how much price rounding can cause, the sums of requests, bids and wins, and `excluding`. |
| Matches | While a server is silent, the same servers are chosen for both sides. A match with a gap isn't chosen if a complete one had the same servers. Every server that's in service on just one side of a match is found. | Tests cover the rest of the choice, the counts of minutes, and that no other server is said to have come or gone. |
| Timing | The main spell begins and ends on judged, unusual minutes. Spending nothing is unusually low, unless a match also spent nothing. | Tests cover what was spent in each minute, that every spell is found, and which is the main one. |
| The timeline | Each part's intervals add up to its figure, and each interval's parts add up to its total. An interval with no compared minute is null, and not zero. | Tests cover where the intervals are cut, and what's in each. |
| Servers | Just the servers in service are listed, the largest fall is first, and their current spending adds up to the total's. One that owes a report for every chosen minute, and sent none, has zeros. | Tests cover what each server spent, the order of the rest, and that `by` changes nothing else. |
| Stored reports | A report is for a minute in service, is saved with no row lost or repeated, and is removed whole. Only its own server can take some of its rows out. | Tests cover that reports survive crashes and count once, that a correction needs `PUT`, which server a key belongs to, that revoked keys stop working, and that a cleanup removes just the old reports. |

Three more rules aren't proved, but are checked on every change to the data. Only an operator changes
servers and keys or removes reports, only a server itself writes its reports, and a server's time in
service covers all that it has sent.

`stet prove` checks the proofs, and `stet test --scripts` runs the tests. The scripts in slow/ try the
largest sizes, and take minutes each, so run them by hand after `stet build`.

## The API

Send a token as a bearer. Times are whole minutes in RFC 3339, and `until` isn't included. Money is in
micros, which are millionths of one currency's unit, except in the summary. An error is
`{"error", "message"}`.

| Route | Who | What it does |
|-|-|-|
| `PUT /servers/:name` | operator | Sets the time `{from, until?}` in which a server owes a report each minute. Give `until` to retire it. A time that leaves out one of its reports gets 409 |
| `POST /keys` | operator | Issues a key for `{role, name}`, and shows its token once. The role is `server`, `engineer` or `buyer`, and a buyer's name is their label |
| `GET /servers`, `GET /keys`, `DELETE /keys/:id` | operator | Lists them, or revokes a key |
| `POST /reports` | server | Saves `{minute, rows}`, once the minute has ended. Send no rows for a minute with no traffic. A repeat gets 200, and different totals get 409 |
| `PUT /reports` | server | The same, but replaces what was reported |
| `DELETE /reports?before=` | operator | Removes old reports, which nothing else does. They then count as missing data. A cutoff later than the present, or any other parameter, gets 400. It stops after ten minutes, and a repeat carries on |
| `GET /explanation` | operator, engineer, buyer | Explains a period. A buyer gets only their own traffic |
| `GET /healthz` | anyone | Says that it's up |

`GET /explanation` takes `from` and `until`. The baseline is the mean of `periods` earlier ones (1 to
8, or 4 if left out), each one `step` apart (`hour`, `day`, or by default `week`). `region`, `device`,
`format` and `buyer` narrow the traffic. `interval` asks for a timeline, and `by=server` for a list of
servers. Any other parameter, or value of `by`, gets 400. The answer has these fields:

- `summary` gives the rest of the answer in a few sentences.
- `explanation` has the `total`, the `segments` and the `remainder`. Each has `baseline` and `current` totals,
  `timing`, and `change_micros`, with its `total`, `volume`, `win_rate` and `price`. A segment has its
  `labels`, and is `excluding` any earlier ones that it overlaps. The explanation is null if no minute could
  be compared. It's also null if neither side has a row that the caller may see and the question matches,
  and the summary then ends "No compared traffic matches this question."
- `timeline` has each part's spending in each interval. It's null without `interval` or an explanation.
- `servers` has each server's spending. It's null without `by` or an explanation.
- `missing_data` has an entry for each `server` and period with gaps, which gives how many `minutes` are
  missing, and the `first` and `last`.
- `coverage` says how many minutes were compared, and how many each earlier period gave to the baseline.

Each combination of four labels is split by itself, and any volume, win rate or price that's shown is the
sum over its combinations. So a shift toward cheaper traffic isn't price, and a split can't be worked out
from the totals shown.

## Timing and the timeline

A *part* is the total, a segment apart from earlier ones, or the remainder. Each of its minutes uses just
the matches, servers and traffic that the explanation does.

A compared minute is *judged* if it has at least three matches. It's *unusual* for a part, low or high, if
the part's spending differs from the matches' mean by more than twice their range, and by more than 5% of
that mean. It's also unusually low if the part spent less than half of what it did in its lowest match.

A *spell* is a whole run of three or more judged minutes, all low or all high. Minutes that aren't judged
neither count nor break it. A part's `timing` is null if fewer than three minutes were judged. Otherwise
it has `minutes_judged`, `minutes_unusual`, the number of `spells`, and the `main` one or null. That's the
one with the largest change in spending, and the earliest wins a tie. Its `minutes` counts the judged ones.
`start_seen` and `end_seen` say whether the minute before `from`, and the minute `until`, are judged minutes
of the chosen period. If not, the summary adds "or earlier" or "or later". With no spell, the part's line
ends like this: "No unusual spell: 1 of 30 judged minutes were unusual."

`interval` is 1 to 10,080 minutes. It cuts the period into intervals, starting at `from`, and the last may
be shorter. More than 1,440 of them gets 400. Each has its `from`, its `minutes_compared`, and the
`missing_reports` that are owed for its chosen minutes. Its `total`, `segments` and `remainder` are null if
no minute was compared. Each combination's baseline is rounded from the start of the period to the end of
each interval, and an interval gets the difference. So the intervals add up exactly to the explanation.

In this example, the EU usually spends about 100 a minute, and spends 40 from 10:03 until 10:07:

    report() { api $SERVER /reports --json '{"minute": "'$1'", "rows": [
      {"region": "eu", "device": "tv", "format": "video", "buyer": "acme",
       "requests": 100, "bids": 100, "wins": 100, "spend_micros": '$2'000000}]}'; }
    for m in 0 1 2 3 4 5 6 7; do
      report 2026-11-23T10:0$m:00Z 102
      report 2026-11-30T10:0$m:00Z 100
      report 2026-12-07T10:0$m:00Z 98
      report 2026-12-14T10:0$m:00Z $((m >= 3 && m < 7 ? 40 : 100))
    done
    api $OPERATOR '/explanation?from=2026-12-14T10:00:00Z&until=2026-12-14T10:08:00Z&periods=3&interval=3'

> Compared spending fell by 240: volume 0, win rate 0, price -240. Unusually low from
> 2026-12-14T10:03:00Z until 2026-12-14T10:07:00Z.
> No segment stands out from the rest.

The total's `timing`, and the second of the `timeline`'s three intervals, are:

    {"minutes_judged": 8, "minutes_unusual": 4, "spells": 1,
     "main": {"direction": "low", "from": "2026-12-14T10:03:00Z", "until": "2026-12-14T10:07:00Z",
              "minutes": 4, "start_seen": true, "end_seen": true}}

    {"from": "2026-12-14T10:03:00Z", "minutes_compared": 3, "missing_reports": 0,
     "total": {"baseline_micros": 300000000, "current_micros": 120000000}, "segments": [],
     "remainder": {"baseline_micros": 300000000, "current_micros": 120000000}}

## Server by server

`servers` has every server that's in service in any minute of the chosen period or an earlier one, from
the largest fall to the largest rise. Ties go by name, in byte order. A server's `current_micros` is what
it spent in the compared minutes, and its `baseline_micros` is the mean of what it spent in each one's
matches, added up. `change_micros` is the difference. Filters and a buyer's key narrow them as they do the
rest. The summary gains a last line, which names the first server if it fell, and is otherwise "No server
fell."

A server spends nothing while it's out of service, and such a match still counts in its mean. A minute in
which it's silent is left out of both of its figures, so one that's silent throughout has zeros, and is in
`missing_data`. The servers' current spending adds up exactly to the total's.

In this example, two more servers are put in service, and one of them spends 40 where it spent 100:

    SERVERS=(ams-2 ams-3) NOW=(110 40)
    report 2026-12-07T11:00:00Z 100
    report 2026-12-14T11:00:00Z 100
    for i in 0 1; do
      api $OPERATOR /servers/${SERVERS[i]} -X PUT --json '{"from": "2026-12-07T11:00:00Z"}'
      SERVER=$(api $OPERATOR /keys --json '{"role": "server", "name": "'${SERVERS[i]}'"}' | sed 's/.*"token":"\([^"]*\).*/\1/')
      report 2026-12-07T11:00:00Z 100
      report 2026-12-14T11:00:00Z ${NOW[i]}
    done
    api $OPERATOR '/explanation?from=2026-12-14T11:00:00Z&until=2026-12-14T11:01:00Z&periods=1&by=server'

> Compared spending fell by 50: volume 0, win rate 0, price -50.
> No segment stands out from the rest.
> Server ams-3 fell most, from 100 to 40.

Its `servers` are:

    [{"server": "ams-3", "current_micros": 40000000, "baseline_micros": 100000000, "change_micros": -60000000},
     {"server": "ams-1", "current_micros": 100000000, "baseline_micros": 100000000, "change_micros": 0},
     {"server": "ams-2", "current_micros": 110000000, "baseline_micros": 100000000, "change_micros": 10000000}]

## When servers come and go

A minute may be compared with an earlier one that had other servers in service. The reports can't tell
whether traffic moved, so the figures are left alone, and the summary warns:

> Some of the baseline is from before old left service. That can look like a fall.
> Some of the baseline is from before new began service. That can look like a rise.

The first names each server that's in service in a match that was used, but not in that match's chosen
minute, and the second each one for which it's the other way round. They follow the other warnings, for
every caller and filter, and each names five servers and counts the rest.

## Limits

### Sizes and time

- A server's name has 1 to 64 ASCII letters, digits, dots, hyphens or underscores. Any other name gets 404.
- A report may have 10,000 rows in 8 MiB of JSON. A label has 1 to 64 bytes, and a row may have 10⁹ of each
  count and 10¹³ micros. An answer with a figure that doesn't fit in 64 bits gets 422.
- A key may have 16 requests under way.
- A question gets five minutes and 1 GiB. That's enough for a million combinations, even if every label is
  64 bytes and none repeats. As measured, there's room for 1.2 million with labels of 64 bytes, 1.4 million
  with 36, and 2 million with 8. Past that, it gets 507 `over_memory`.
- A question about an hour and four earlier ones, on 20 servers with 2,000 rows a minute each, took 10
  seconds, or 0.8 for one buyer. One about a million combinations took about 8, whether one buyer had
  stopped or 49. A buyer's wait depends on what other buyers do, though their answer doesn't.
- A question that takes over ten seconds may get 503 while the store compacts its files, so ask again.

### The split and the search

- Where each combination rarely wins, a fall in price reads as win rate, since different combinations win
  on the two sides.
- A tiny combination whose requests jump can swamp the total's volume and win rate, with two large amounts
  that cancel.
- A renamed label takes two segments, one for the old name and one for the new, and can hide a smaller fault.
- An outage across more than 50 equal buyers names none of them, since each has under 2% of the change.
- A fault that's small beside the noise of the rest can be missed. In a quiet period, the segments may be
  just noise, and their timing then shows no unusual spell.
- Each combination's baseline spending is rounded to a micro. So one whose price didn't move can show a
  price of up to (1 + wins now ÷ wins then) ÷ 2 micros. The baseline's counts are rounded only as they're
  shown, so they may not add up exactly.
- Each server's baseline is rounded once, with a half going to the even micro. So the servers' baselines can
  differ from the total's, by at most half a micro for each server and each combination.

### What counts as unusual

- Matches are the same minutes in UTC, so holidays and daylight saving aren't allowed for.
- "Unusual" is a rule of thumb, and not a test of significance. An incident in an earlier period widens the
  range, and can hide a rise, or a fall that leaves at least half of the lowest match. After 100, 55, 100 and
  100, anything from 27.5 to 178.75 is usual. If a part spent nothing in one match, even an outage is usual.

### Servers that are silent, new or retired

- A silent server's traffic is left out of both sides, so load that moves to it reads as a fall in the
  others. Say that two servers each spent 100, and now one reports 50 while the other is silent and carries
  150. The answer names the silent server, and says "fell by 50" until its reports arrive. The same goes for
  a server that's silent on both sides, and has taken its load back since.
- If a dead server's load moves to the others, that reads as a rise, until it's retired or sends empty reports.
- A gap changes what's compared. If two earlier weeks spent 50 and 150, then 100 is no change. But with a
  report missing from the first, the baseline is the second alone, and 100 is "fell by 50". The summary then
  says that earlier minutes were left out.
- After the fleet changes, one silent server can leave the change unknown, since a minute with a silent
  server is compared only with ones that had the same servers in service.
- A retired server's traffic counts as a fall, unless it moved to another server. In the list of servers it's
  a fall either way, and can be named in place of a server that's really at fault.
- A retired server should come back under a new name, or send empty reports for the time between. Its `from`
  can't move past its old reports, so dropping its `until` makes that time missing data.
