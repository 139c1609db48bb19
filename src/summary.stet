// Puts an answer into a few sentences, for someone who is in a hurry.
import ./comparison { Comparison }
import ./explanation { Change, Explanation, Figures, Finding }
import ./periods { Periods }
import ./segments { Segment }
import ./server_changes { ServerChange }
import ./timing { Timing }

const max_servers_named = 5

type Money = Decimal(6)

// What limits the answer. It goes before the figures, so that they aren't taken for the whole.
pub fn caveats(compared: Comparison, periods: Periods) -> List<Text> {
  Comparison { gaps, silent_earlier, fleet_changes, minutes_compared, .. } = compared
  silent_now = Set.of(gaps.filter(gap => gap.first >= periods.from).map(gap => gap.server))

  var lines = List<Text>()
  if server_names(silent_now) is some(names) {
    lines.push("Missing data from {names}. It's left out, and isn't counted as a fall.")
  }

  if server_names(silent_earlier.used) is some(names) {
    lines.push("Some minutes were compared with {names} silent on both sides.")
  }

  if server_names(silent_earlier.left_out) is some(names) {
    lines.push("Earlier minutes with missing data from {names} are left out of the baseline.")
  }

  if minutes_compared == 0 {
    lines.push("No minute has enough reports to be compared, so the change is unknown.")
  } else if minutes_compared < periods.minutes {
    lines.push("Only {minutes_compared} of the {periods.minutes} minutes could be compared.")
  }

  if server_names(fleet_changes.left) is some(names) {
    lines.push(
      "Some of the baseline is from before {names} left service. That can look like a fall."
    )
  }

  if server_names(fleet_changes.began) is some(names) {
    lines.push(
      "Some of the baseline is from before {names} began service. That can look like a rise."
    )
  }

  lines
}

fn server_names(servers: Set<Text>) -> Text? {
  names = servers.keys().sorted()
  if names.is_empty() { return none }

  named = names.first_items(max_servers_named).join(", ")
  if names.size > max_servers_named {
    "{named} and {names.size - max_servers_named} more"
  } else {
    named
  }
}

// What follows the caveats. If no minute was compared, they've said all that there is to say.
pub fn conclusion(
  compared: Comparison,
  explained: Explanation?,
  servers: List<ServerChange>?,
) -> List<Text> {
  if compared.minutes_compared == 0 { return [] }

  var lines = explained.map(describe) else ["No compared traffic matches this question."]
  if servers is some(ranked) { lines.push(describe_servers(ranked)) }
  lines
}

fn describe(explained: Explanation) -> List<Text> {
  var lines: List<Text> = ["Compared spending {describe_part(explained.total)}"]
  for finding in explained.segments {
    lines.push("{describe_traffic(finding)} {describe_part(finding.figures.value)}")
  }

  if explained.segments.is_empty() {
    lines.push("No segment stands out from the rest.")
  } else {
    lines.push("The remainder {describe_part(explained.remainder)}")
  }

  lines
}

fn describe_servers(ranked: [ServerChange]) -> Text {
  if ranked.first() is some(first) and first.change_micros < 0 {
    "Server {first.server} fell most, from {money(first.baseline_micros)} to {money(first.current_micros)}."
  } else {
    "No server fell."
  }
}

fn describe_traffic(finding: Finding) -> Text {
  labels = describe_segment(finding.labels)
  if finding.excluding.is_empty() { return labels }
  "{labels} (apart from {finding.excluding.map(describe_segment).join(" and ")})"
}

fn describe_segment(segment: Segment) -> Text {
  Segment { region, device, format, buyer } = segment
  labels = [("region", region), ("device", device), ("format", format), ("buyer", buyer)]
  labels.filter_map(((name, value)) => "{name}={try value}").join(" ")
}

fn describe_part(figures: Figures) -> Text {
  change = describe_change(figures.change_micros)
  timing = figures.timing else return "{change}."
  "{change}. {describe_timing(timing)}"
}

fn describe_timing(timing: Timing) -> Text {
  Timing { minutes_judged, minutes_unusual, main, .. } = timing
  spell = main
    else return "No unusual spell: {minutes_unusual} of {minutes_judged} judged minutes were unusual."

  or_earlier = if spell.start_seen { "" } else { " or earlier" }
  or_later = if spell.end_seen { "" } else { " or later" }
  "Unusually {spell.direction} from {spell.from}{or_earlier} until {spell.until}{or_later}."
}

fn describe_change(change: Change) -> Text {
  amount = money(change.total)
  direction = if change.total < 0 {
    "fell by {amount.trim_prefix("-")}"
  } else if change.total > 0 {
    "rose by {amount}"
  } else {
    "didn't change"
  }

  "{direction}: volume {signed(change.volume)}, win rate {signed(change.win_rate)}, price {signed(change.price)}"
}

fn signed(micros: Int) -> Text {
  if micros > 0 { "+{money(micros)}" } else { money(micros) }
}

// Nothing is rounded, so that the sentences add up as the figures do.
fn money(micros: Int) -> Text { Money.units(micros).text().without_trailing_zeros() }
