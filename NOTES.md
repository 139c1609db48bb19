# Notes

## Open questions
- **Is the win rate wins per request, or per bid?** It's per request here, and volume is requests.
  So a buyer who stops bidding shows as a fall in win rate. Each segment lists its bids too.
- **How do we know that a server should have reported?** The spec doesn't say. An operator gives each
  server a time in service, and it owes a report for each minute of that, even an empty one. Once
  it's retired, traffic that didn't move to another server counts as a real fall.
- **What's a matching period?** The same minutes of earlier weeks, days or hours, in UTC. Holidays and
  daylight saving aren't allowed for.
- **May buyers see the names of silent servers?** They do here, since a name isn't anyone's traffic.

## Rules that must always hold
1. The named segments and the remainder add up exactly to the total change.
2. Traffic that's in two named segments is counted once.
3. A segment's volume, win rate and price add up exactly to its change.
4. A server that hasn't reported is named as missing data, and never shown as a fall in demand.
5. A buyer learns nothing about another buyer's traffic.
6. A report that was accepted isn't lost, and counts once however often it's sent.
7. An explanation is short: at most five segments, of one to three labels each.
