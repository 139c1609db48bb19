# Reviews

## 2027-01-08, of 83481f7
One bug was found, and it's a refusal. No wrong figure, lost report or leak between buyers was seen.

### Bug: a million combinations don't fit in an investigation if their labels are long
- **Input.** One server reports 10,000 rows in each of the 100 minutes from 2026-12-14T09:00:00Z, and the
  same labels a week earlier. Row `n`, counted across the minutes from 0 to 999,999, has region `n % 200`,
  device `n / 200 % 10`, format `0` and buyer `n / 2000`, each padded with zeros to 36 bytes, the length of
  a UUID. It has 1,000 requests, 100 bids, 100 wins and 200,000 micros, or now 100,000 if `n % 50` is 1.
  Ask `GET /explanation?from=2026-12-14T09:00:00Z&until=2026-12-14T10:40:00Z&periods=1`.
- **Right answer.** 200, with a fall of 2,000 in four regions, as the same traffic gets with short labels.
  README.md allows a label 64 bytes, and says that 1 GiB "is enough for a million combinations of labels".
- **What it did.** 507 `over_memory`, with nothing else under way. So did 950,000 combinations, and 800,000
  with labels of 64 bytes. It depends on how the labels combine too: 50 regions, 10 devices, 5 formats and
  400 buyers were answered, even at 64 bytes.

### For the owner to decide
Each of these was seen. None breaks a written rule, but each could mislead someone. Money is in whole
units, and a server usually spends 100 a minute.

1. **Retiring a dead server turns its silence into a fall.** b sends nothing from 09:00, and is retired at
   09:01, while a is steady. For 09:00 until 09:02, the summary says both "Missing data from b. It's left
   out, and isn't counted as a fall." and "Server b fell most, from 100 to 0." It doesn't say that b was
   retired. If b is retired at 09:00, there's no warning at all.
2. **A replaced server hides the bad one.** new takes over all of old's traffic, and a falls to 40. The
   summary ends "Server old fell most, from 100 to 0." Only the list shows a.
3. **One silent server blocks every comparison after the fleet changes.** A server was retired yesterday,
   b is silent now, and a falls to 10. The answer is "the change is unknown", though a reported in all five
   weeks. The same happens if the silent server was added an hour ago.
4. **A fall can go unnamed beside a smaller, sharper rise.** eu falls from 10,000 to 9,000, and us rises from
   100 to 300. The only segment is "region=us rose by 200", and the 1,000 is the remainder. Add a third
   region that spends a steady 1, and eu is named.
5. **Noise can hide an outage that's the whole change.** 200 buyers spend 100 in each of 50 regions. One
   stops, and the others' combinations move up or down by 30, which cancels for each buyer. It says "fell by
   5000" and "No segment stands out from the rest." With 20 for 30, the buyer is named. In the other
   direction, 3% noise and no fault named five segments, each with no unusual spell.
6. **One bad week makes a total outage usual.** Four earlier weeks spent 100, 55, 100 and 100 a minute, and
   now it's 0. The summary says "No unusual spell: 0 of 5 judged minutes were unusual."
7. **A gap can still give a fall,** in README.md's cases of load that moves to a silent server, and of a
   low week that's left out. Both warn of missing data, but `by=server` now also blames the healthy one:
   "Server a fell most, from 100 to 50."
8. **Rounding can make the total and the servers disagree.** 10,000 combinations spent a micro each in one
   of four earlier weeks, and nothing now. Spending "didn't change", but the only server "fell most, from
   0.0025 to 0". The ticket expected a few micros. Rounding can also blame price: one win at 3 micros in
   eight weeks, and a million at the same price now, read as "price +3".

### What was tried
All of it was on the built server, over HTTP.
- **Answers.** 450 questions on 150 random exchanges, with gaps, dead servers and servers that come and go,
  agreed with a new model in exact fractions. It covered each part's totals and timing, `excluding`, the
  timeline, the servers and the gaps, for an operator, a filter and a buyer, with and without `by`.
  README.md's three examples give the summaries shown.
- **Input.** Repeated, empty and badly escaped parameters, odd labels and times, repeated JSON fields,
  idempotency keys, and figures on both sides of 2^63. Each route was called as a stranger, a buyer, an
  engineer and a server.
- **Stored data.** Ten kills during four servers' reports lost nothing, and counted nothing twice. With
  each data file cut in half after a clean stop, it either refused to start or had every report. A second
  copy is refused, and a linked data folder works.
- **Load.** 20 reports of 10,000 buyers at once, 16 large questions at once, a cleanup during a question, and
  an engineer's question among 64 of buyers' all succeeded. So did questions of 72 million rows, in about a
  minute each, while reports arrived, and a week with 20,000 retired servers, in 8 s. With the process held
  to 2 GiB, five of six huge questions were refused, and no report was.

## 2027-01-08, of 3c7eee1
The code is the same as above, so that bug is still open. This review looked where that one didn't, and
found one more, which costs only time. No lost report, wrong sum or leak between buyers was seen.

### Bug: a question takes ten times as long when many buyers stop at once
- **Input.** One server reports 10,000 rows in each of the 100 minutes from 2026-12-14T09:00:00Z, and the
  same labels a week earlier. Row `n`, counted across the minutes from 0 to 999,999, has region `n % 50`,
  device `n / 50 % 10`, format `n / 500 % 5` and buyer `n / 2500`, each padded with zeros to 64 bytes. It has
  1,000 requests, 100 bids, 100 wins and 200,000 micros. Now the first 49 of the 400 buyers have their
  requests and nothing else, as if a gateway that they share had failed.
  Ask `GET /explanation?from=2026-12-14T09:00:00Z&until=2026-12-14T10:40:00Z&periods=1`.
- **Right answer.** The same figures, in seconds. There are just as many rows when one buyer stops, and that
  takes 8.5 s. An answer names only five segments, and a wide outage is when it's wanted soonest.
- **What it did.** It took 80 s with nothing else under way, and 80 to 92 s while reports arrived. That's
  within README.md's five minutes. With short labels and 500 buyers, it took 3 s if one stopped, 15 s for
  ten, and 46 s for 45.

### For the owner to decide
Each of these was seen. None breaks a written rule, but each could mislead someone. Money is in whole
units, and a server usually spends 100 a minute.

1. **Where wins are rare, a fall in price is blamed on win rate.** 10,000 combinations have 100 requests
   each, and each week a different 1,000 of them win once. Now every win costs half as much. Both sides show
   a million requests and 1,000 wins, but it says "fell by 5: volume 0, win rate -5, price 0". With wins drawn
   at random, two thirds of the fall went to win rate. At one win for each combination, almost none did.
2. **One tiny combination can swamp the total's split.** us loses half of its requests, and falls by 500. eu
   wins once for 0.005 on both sides, but its requests go from 1 to a million. The first line is "fell by
   500: volume +4499.995, win rate -4999.995, price 0". The line for us is right.
3. **Registering a fleet in stages can turn a fall into a rise, with no warning.** a has been in service
   throughout, and three servers that were already running were registered from two weeks ago. All four now
   fall to 70, for five minutes. The default question says "rose by 150", and `periods=2` says "fell by 600".
   The summary doesn't say that some weeks had other servers.
4. **A retired server can't come back without spoiling the baseline.** b was retired five weeks ago. Giving it
   a new `from` gets 409, and dropping its `until` makes those weeks missing data. Once it reports again,
   a's fall to 10 is "unknown". README.md doesn't advise a new name, or empty reports for the time between.
5. **A renamed label hides the real fault.** eu becomes eu-west, with the same 1,000, while a buyer in us
   loses all of their 90. The two names are the only segments, and the whole fall is the remainder.
6. **A wider outage names less.** If 45 of 500 equal buyers stop, five are named, and the other 40 are the
   remainder. If 60 stop, it says "No segment stands out from the rest", as for a fall that's everywhere.
7. **The 503 that README.md mentions doesn't say to ask again.** Its message is "the request was interrupted".
   With 100 servers sending 10,000 rows a minute, one of eight two-minute questions got it, and the next try
   worked. It also ended six at once while 20 servers caught up, and one just after a bulk load.

### What was tried
All of it was on the built server, over HTTP.
- **The search.** In 1,479 random exchanges, with uneven and sparse traffic and up to seven faults, each
  segment's change was right and at least 2%, and none had a needless label. A lone fault was named exactly
  in all 417 cases. Renaming the labels, and shuffling the rows between two servers, changed no segment's figures.
- **Input.** Missing, null and mistyped JSON fields, fractions, half a surrogate pair, gzip, leap seconds and
  dots for a server's name were refused. 24 labels such as a space, `null`, `%41` and `a+b` each got just
  their own traffic, as a filter and as a buyer's key.
- **Stored data.** Each data file was removed, and had a bit flipped. It gave the same answer, refused to start
  or said `damaged`. When writes failed for a while, or the folder was moved while in use, reports were
  refused, and none that was accepted was lost.
- **Cleanup.** It removed 200,000 small reports in 25 s, and 400 of 10,000 buyers each, after every buyer in
  them had twice been replaced by a correction. One of 230 million rows was killed partway, and left missing
  data and no fall. Its repeat took five minutes, while reports and questions went on.
- **Long questions.** One of 288 million rows took 225 s. Of six at once, four got 504 at five minutes, and
  their work stopped. So did that of one whose caller hung up. Beside 48 day-long questions from buyers, an
  engineer's was up to seven times slower, and 20 reports took half a second.
- **Not tried.** A cleanup that reaches its ten minutes, backups, and a clock that's set back.
