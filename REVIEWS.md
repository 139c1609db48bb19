# Reviews

## 2027-01-08, of 83481f7
One bug was found, and it's a refusal. No wrong figure, lost report or leak between buyers was seen.

### Bug: a million combinations don't fit in an investigation if their labels are long
- **Input.** One server reports 10,000 rows in each of the 100 minutes from 2026-12-14T09:00:00Z, and the
  same labels a week earlier. Row `n`, counted across the minutes from 0 to 999,999, has region `n % 200`,
  device `n / 200 % 10`, format `0` and buyer `n / 2000`, each padded with zeros to 36 bytes, the length of
  a UUID. It has 1,000 requests, 100 bids, 100 wins and 200,000 micros, or now 100,000 if `n % 50` is 1.
  Ask `GET /explanation?from=2026-12-14T09:00:00Z&until=2026-12-14T10:40:00Z&periods=1`.
- **Right answer.** 200, with a fall of 2,000 in four regions, as the same traffic gets with short labels.
  README.md allows a label 64 bytes, and says that 1 GiB "is enough for a million combinations of labels".
- **What it did.** 507 `over_memory`, with nothing else under way. So did 950,000 combinations, and 800,000
  with labels of 64 bytes. It depends on how the labels combine too: 50 regions, 10 devices, 5 formats and
  400 buyers were answered, even at 64 bytes.

### For the owner to decide
Each of these was seen. None breaks a written rule, but each could mislead someone. Money is in whole
units, and a server usually spends 100 a minute.

1. **Retiring a dead server turns its silence into a fall.** b sends nothing from 09:00, and is retired at
   09:01, while a is steady. For 09:00 until 09:02, the summary says both "Missing data from b. It's left
   out, and isn't counted as a fall." and "Server b fell most, from 100 to 0." It doesn't say that b was
   retired. If b is retired at 09:00, there's no warning at all.
2. **A replaced server hides the bad one.** new takes over all of old's traffic, and a falls to 40. The
   summary ends "Server old fell most, from 100 to 0." Only the list shows a.
3. **One silent server blocks every comparison after the fleet changes.** A server was retired yesterday,
   b is silent now, and a falls to 10. The answer is "the change is unknown", though a reported in all five
   weeks. The same happens if the silent server was added an hour ago.
4. **A fall can go unnamed beside a smaller, sharper rise.** eu falls from 10,000 to 9,000, and us rises from
   100 to 300. The only segment is "region=us rose by 200", and the 1,000 is the remainder. Add a third
   region that spends a steady 1, and eu is named.
5. **Noise can hide an outage that's the whole change.** 200 buyers spend 100 in each of 50 regions. One
   stops, and the others' combinations move up or down by 30, which cancels for each buyer. It says "fell by
   5000" and "No segment stands out from the rest." With 20 for 30, the buyer is named. In the other
   direction, 3% noise and no fault named five segments, each with no unusual spell.
6. **One bad week makes a total outage usual.** Four earlier weeks spent 100, 55, 100 and 100 a minute, and
   now it's 0. The summary says "No unusual spell: 0 of 5 judged minutes were unusual."
7. **A gap can still give a fall,** in README.md's cases of load that moves to a silent server, and of a
   low week that's left out. Both warn of missing data, but `by=server` now also blames the healthy one:
   "Server a fell most, from 100 to 50."
8. **Rounding can make the total and the servers disagree.** 10,000 combinations spent a micro each in one
   of four earlier weeks, and nothing now. Spending "didn't change", but the only server "fell most, from
   0.0025 to 0". The ticket expected a few micros. Rounding can also blame price: one win at 3 micros in
   eight weeks, and a million at the same price now, read as "price +3".

### What was tried
All of it was on the built server, over HTTP.
- **Answers.** 450 questions on 150 random exchanges, with gaps, dead servers and servers that come and go,
  agreed with a new model in exact fractions. It covered each part's totals and timing, `excluding`, the
  timeline, the servers and the gaps, for an operator, a filter and a buyer, with and without `by`.
  README.md's three examples give the summaries shown.
- **Input.** Repeated, empty and badly escaped parameters, odd labels and times, repeated JSON fields,
  idempotency keys, and figures on both sides of 2^63. Each route was called as a stranger, a buyer, an
  engineer and a server.
- **Stored data.** Ten kills during four servers' reports lost nothing, and counted nothing twice. With
  each data file cut in half after a clean stop, it either refused to start or had every report. A second
  copy is refused, and a linked data folder works.
- **Load.** 20 reports of 10,000 buyers at once, 16 large questions at once, a cleanup during a question, and
  an engineer's question among 64 of buyers' all succeeded. So did questions of 72 million rows, in about a
  minute each, while reports arrived, and a week with 20,000 retired servers, in 8 s. With the process held
  to 2 GiB, five of six huge questions were refused, and no report was.
