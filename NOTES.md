# Notes

## Open questions
None.

## Rules that must always hold
1. The named segments and the remainder add up exactly to the total change, in spending and in each of
   volume, win rate and price. Traffic that's in two segments is counted once.
2. A part's volume, win rate and price add up exactly to its change. If no combination's price changed, no
   figure blames price, beyond rounding.
3. An explanation is short: at most five segments, of one to three labels each.
4. A server that hasn't reported is named as missing data, and never shown as a fall in demand. A missing
   report never counts as zero, on either side, in a spell, in an interval or in the list of servers. While
   a server is silent in a chosen minute, just the same servers are on both sides. Load that moves to it
   from the others does show as their fall (README.md has that limit).
5. An answer that compares minutes with different servers in service always says so, and names them.
6. A buyer learns nothing about another buyer's traffic: their answer, with its timing, timeline and
   servers, and even "no traffic matches", is the same whatever that is. How long it takes isn't hidden.
7. A report that was accepted isn't lost, and counts once however often it's sent. Only an operator removes
   one, and only all of it.
8. The timeline adds up exactly both ways, in baseline and in current spending: each part's intervals to
   its figure in the explanation, and each interval's segments and remainder to its total.
9. A spell's first and last minutes are judged and unusual. A judged minute in which a part spent nothing
   is unusually low, unless it spent nothing in a match too.
10. The servers' current spending adds up exactly to the total's. Apart from their list and the summary's
    last line, `by` changes nothing in the answer.

## Other rules

### Reports
- A report may come 10 seconds before its minute ends, to allow for clocks, and any time later.
- A report is refused whole if two rows have the same labels, or one has more wins than bids, bids without
  requests or spending without wins. Labels are compared exactly, case included.
- A report is also refused, even as a repeat, if a label has a control character (up to U+001F, or U+007F to
  U+009F). Stored reports with the second kind count, so a question or a key may have them.

### Questions
- A period can't be longer than its step, begin before 1970 or end in the future.
- An unknown query parameter is refused before any other fault in the query, and only the first is named.
  Routes that take no query ignore one.
- An empty label, as in `region=`, narrows nothing, but an empty `interval=` or `by=` gets 400. Too many
  intervals get 400 even if there would be no explanation.
- A row of zeros is traffic, so a question that matches one is explained.

### Which minutes are compared
- A minute is compared with the earlier matches in which every server in service reported, and an empty
  report counts. If a server is silent in the chosen minute, it's left out of those too, and they have to
  have had the same servers in service.
- If there's no such match, the minute is compared with each earlier one that had the same servers in
  service, and whose silent servers are all silent now too. Just those that reported now are on both sides.
- A minute with no reports, or no match, is left out of both sides. So the total change is that of the
  compared traffic, and nothing is estimated.
- The summary names the servers that were silent in earlier minutes that were used, and then those silent
  in ones that were left out. A server can be in both lists. Each names five, and counts the rest.
- Every caller and filter is told of the same missing reports, and the same servers. So a buyer sees the
  names of servers that have none of their traffic. An interval's count of missing reports includes those
  of minutes that couldn't be compared.
- A minute with one or two matches counts in the figures and the timeline. But it isn't judged, so it adds
  nothing to the change of a spell that runs across it.

### The split and the search
- Each combination's change is split by moving volume first, then win rate, then price. Volume is requests,
  and win rate is wins per request, so a buyer who stops bidding shows as a fall in win rate. A new
  combination is all volume, and an old one's first wins are all win rate.
- The search is greedy, names rises as well as falls, and ignores timing. To be found, a segment needs 2% of
  all rises and falls, 10% of each earlier segment's change, and a fifth of its change beyond what the rest
  of the traffic did. For that, each change is taken as a share of the baseline and current spending together.
- Segments are listed as they're found, sharpest first. One with 10% of all rises and falls is a main
  cause. If more than five are found, the last that aren't main causes are dropped, and then the smallest.
  Their traffic passes to a later segment that overlaps them, or else to the remainder. A segment that's
  then under the 2% is dropped too.
- If that leaves one to four segments, and the remainder's change is larger in size than each of theirs, a
  last segment of one label may name it. All of the remainder's spending has that label, on both sides,
  and some of the others' spending doesn't. It's the first of region, device, format and buyer that would
  do. A baseline that's rounded to 0 micros isn't spending.
