// Decides which reports can be compared, so that a missing one never looks like a change in demand.

// What's known of a server in one minute. A roll call lists this for each server, in a fixed order.
pub type Status = reported | missing | out_of_service

// Returns the positions of the servers that reported.
pub fn reporters(roll_call: [Status]) -> List<Int> {
  claim every server in result {
    0 <= server < roll_call.size and roll_call[server] is :reported
  }

  claim every server, status in roll_call {
    if status is :reported { result.has(server) }
  }

  // None is there twice.
  claim result == positions_reported(roll_call)

  var servers = List<Int>()
  for server, status in roll_call {
    if status is :reported { servers.push(server) }
  }

  servers
}

pub spec fn positions_reported(roll_call: [Status]) -> [Int] {
  range_list(0, roll_call.size).filter(server => roll_call[server] is :reported)
}

// Returns the servers that each earlier minute gives to the baseline, or none if it's left out.
pub fn baselines(now: [Status], earlier: [List<Status>]) -> List<List<Int>?> {
  require every then in earlier { then.size == now.size }
  claim result.size == earlier.size
  claim every at, choice in result {
    if choice is some(servers) { is_like_for_like(now, earlier[at], servers) }
  }

  // If there are complete matches, they alone are the baseline.
  claim if any then in earlier { complete_baseline(now, then) is not none } {
    every at, choice in result { choice == complete_baseline(now, earlier[at]) }
  }

  // However long a silence has lasted, the servers that report are still compared.
  claim if now.has(:reported) and any then in earlier { then == now } {
    any choice in result { choice is not none }
  }

  complete = earlier.map(then => complete_baseline(now, then))
  if complete.any(choice => choice is not none) { return complete }

  // These are second best, since a server may have been idle through one silence and busy through
  // the other.
  earlier.map(then => if is_partial_match(now, then) { some(reporters(now)) } else { none })
}

// No missing report counts as zero on either side. So while any server is silent, just the same
// servers are on both.
pub spec fn is_like_for_like(now: [Status], earlier: [Status], servers: [Int]) -> Bool {
  now.size == earlier.size
    and now.has(:reported)
    and earlier.has(:reported)
    and servers == positions_reported(if now.has(:missing) { now } else { earlier })
    and every server in servers { earlier.get(server) == :reported }
    and (not now.has(:missing) or every server, status in now {
      (status is :out_of_service) == (earlier[server] is :out_of_service)
    })
    and every server, status in earlier {
      if status is :missing { now[server] is :missing }
    }
}

// Whether the same servers were in service, some have reported now, and all of those did so then.
fn is_partial_match(now: [Status], earlier: [Status]) -> Bool {
  for server, status in now {
    if status is :reported and earlier[server] is :missing { return false }
  }

  now.has(:reported) and has_same_service(now, earlier)
}

// Returns the servers whose earlier reports may be set against the reports that we have now, or
// none if the earlier minute isn't a complete match.
fn complete_baseline(now: [Status], earlier: [Status]) -> List<Int>? {
  require now.size == earlier.size

  // A silent server's usual traffic is never in the baseline, where it would look like a fall.
  claim if result is some(servers) {
    every server in servers { now[server] is not :missing }
  }

  // While any server is silent, just the same servers are on both sides.
  claim if result is some(servers) and now.has(:missing) { servers == reporters(now) }

  // A baseline has no gaps, and neither side is ever made of no reports at all.
  claim if result is some(servers) {
    now.has(:reported)
      and earlier.has(:reported)
      and not earlier.has(:missing)
      and every server in servers { earlier[server] is :reported }
  }

  // Two complete minutes are always compared, in full.
  claim if now.has(:reported)
      and earlier.has(:reported)
      and not (now.has(:missing) or earlier.has(:missing)) {
    result == reporters(earlier)
  }

  // A silence now doesn't rule out a complete minute that had the same servers.
  claim if now.has(:reported) and every server, status in now {
    earlier[server] == if status is :out_of_service { status } else { Status.reported }
  } {
    result is not none
  }

  // The other servers may have carried a silent one's load back then, and would now seem to have
  // fallen.
  if not is_complete(earlier) { return none }
  if is_complete(now) { return reporters(earlier) }

  // If servers have come or gone, traffic that the others used to have may now be on the silent
  // one.
  if not has_same_service(now, earlier) { return none }

  if now.has(:reported) { reporters(now) } else { none }
}

fn has_same_service(now: [Status], earlier: [Status]) -> Bool {
  for server, status in now {
    if (status is :out_of_service) != (earlier[server] is :out_of_service) { return false }
  }

  true
}

fn is_complete(roll_call: [Status]) -> Bool {
  roll_call.has(:reported) and not roll_call.has(:missing)
}
