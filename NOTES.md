# Notes

## Open questions
None.

## Rules that must always hold
1. The named segments and the remainder add up exactly to the total change, in spending and in each of
   volume, win rate and price.
2. Traffic that's in two named segments is counted once.
3. A segment's volume, win rate and price add up exactly to its change. If no combination's price changed,
   no figure blames price, beyond rounding.
4. A server that hasn't reported is named as missing data, and never shown as a fall in demand. Load
   that moves to it from the others does show as their fall (README.md has that limit). While it's
   silent in a chosen minute, just the same servers are on both sides, and a missing report never counts
   as zero on either. That goes for its own figures in the list of servers too.
5. A buyer learns nothing about another buyer's traffic: their answer, with its timing, timeline and
   servers, and even "no traffic matches", is the same whatever that is. How long it takes isn't hidden.
6. A report that was accepted isn't lost, and counts once however often it's sent.
7. An explanation is short: at most five segments, of one to three labels each.
8. The timeline adds up exactly both ways, in baseline and in current spending: each part's intervals to
   its figure in the explanation, and each interval's segments and remainder to its total.
9. A missing report never counts as zero spending in a spell or an interval. A spell's first and last
   minutes are always judged and unusual.
10. The servers' current spending adds up exactly to the total's.
11. Apart from the list of servers and the summary's last line, `by` changes nothing in the answer.
12. An answer that compares minutes with different servers in service always says so, and names them.
13. A judged minute in which a part spent nothing is unusually low, unless it spent nothing in a match too.

## Other rules
- Matching periods are the same minutes of earlier weeks, days or hours, in UTC. Holidays and daylight
  saving aren't allowed for.
- A server owes a report for each minute of its time in service, even an empty one. Once it's retired,
  traffic that didn't move to another server counts as a fall.
- Buyers see the names of silent servers, and of those that left or began service. With `by=server`, they
  see every server that's in service, even one that has none of their traffic.
- A minute is compared with the mean of its earlier matches in which every server in service reported.
- A server that's silent in the chosen minute is left out of that minute's baseline too. Earlier
  minutes with other servers in service are then left out, since traffic may have moved to the silent one.
- If that leaves a minute no match, it's compared with each earlier one that had the same servers in
  service, and whose silent servers are all silent now too. Just those that reported now are on both sides.
- The summary names the servers that were silent in earlier minutes that were used, and then those silent
  in ones that were left out. A server can be in both lists. Each names five, and counts the rest.
- A server that sent empty reports then, and is silent now, doesn't stop a comparison.
- A minute with no reports, or no earlier match, is left out of both sides. So the total change is that
  of the compared traffic, and nothing is estimated.
- If a dead server's traffic moves to the others, that shows as a rise, until it's retired or sends
  empty reports.
- A server's time in service can't be changed to leave out a report that it has sent.
- A report may come 10 seconds before its minute ends, to allow for clocks, and any time later.
- A report is refused whole if two rows have the same labels, or one has more wins than bids, bids
  without requests or spending without wins. Labels are compared exactly, case included.
- A report that's sent with a control character in a label (up to U+001F, or U+007F to U+009F) is refused,
  even as a repeat. Stored reports with the second kind still count, so a question or a key may have them.
- Only an operator removes a report, and only all of it. It then counts as missing data.
- A row of zeros is traffic, so a question that matches one is explained. An empty label, as in `region=`,
  narrows nothing.
- An unknown query parameter is refused before any other fault in the query, and only the first is named.
  Routes that take no query ignore one.
- A period can't be longer than its step, begin before 1970 or end in the future.
- The baseline's spending is rounded to a micro for each combination of four labels. Its counts are
  rounded only as they're shown, so those may not add up exactly.
- Volume is requests, and win rate is wins per request. So a buyer who stops bidding shows as a fall in
  win rate.
- Each combination's change is split by moving volume first, then win rate, then price. A new
  combination is all volume, and an old one's first wins are all win rate.
- The search is greedy, and names rises as well as falls. To be found, a segment needs 2% of all rises and
  falls, 10% of each earlier segment's change, and a fifth of its change beyond what the rest of the
  traffic did. For that, each change is taken as a share of the baseline and current spending together.
  Timing has no say in the search, so a quiet period may name five segments that are just noise. They're
  marked as having no unusual spell.
- Segments are listed as they're found, sharpest first. One with 10% of all rises and falls is a main
  cause. If more than five are found, the last that aren't main causes are dropped, and then the smallest.
  Their traffic passes to a later segment that overlaps them, or else to the remainder. A segment that's
  then under the 2% is dropped too.
- If that leaves one to four segments, and the remainder's change is larger in size than each of theirs, a
  last segment of one label may name it. All of the remainder's spending has that label, on both sides,
  and some of the others' spending doesn't. It's the first of region, device, format and buyer that would
  do. A baseline that's rounded to 0 micros isn't spending.
- A minute with one or two matches counts in the figures and the timeline. But it isn't judged, so it adds
  nothing to the change of a spell that runs across it.
- An interval's missing reports include those of minutes that couldn't be compared, and are the same for
  every caller and filter.
- An empty `interval=` or `by=` gets 400, unlike an empty label. Too many intervals get 400 even if there
  would be no explanation.
- A minute in which a server is silent is left out of both of its figures, by rule 4. So one that's silent
  throughout is listed with zeros, and the summary may name it as missing data and end "No server fell."
- A server that's out of service in a match spent nothing there, and that match still counts in its mean.
  So a retired server shows as a fall, even if its traffic moved to the others.
- An answer with a figure that doesn't fit in 64 bits is refused with 422.
