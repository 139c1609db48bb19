// Lists the change in spending server by server.
import error
import json { Json }
import ./explanation { sendable }
import ./tallies { ServerSpend }

pub data ServerChange {
  server: Text,
  current_micros: Int,
  baseline_micros: Int,
  change_micros: Int,
}

pub ServerChange is Json

// The largest fall comes first, and ties go by name.
pub fn ranked(servers: [ServerSpend]) -> List<ServerChange> {
  claim if succeeds {
    result.sum(change => change.current_micros) == servers.sum(spend => spend.current)
  }

  claim if succeeds {
    result.size == servers.size
      and every spend in servers { result.any(change => change.shows(spend)) }
  }

  claim if succeeds {
    every change in result { result[0].change_micros <= change.change_micros }
  }

  servers.map(change_of).sorted_by(change => (change.change_micros, change.server[..]))
}

spec fn ServerChange.shows(self, spend: ServerSpend) -> Bool {
  @server == spend.server
    and @current_micros == spend.current
    and @baseline_micros == spend.baseline
    and @change_micros == spend.current - spend.baseline
}

fn change_of(spend: ServerSpend) -> ServerChange {
  ServerChange {
    server: spend.server,
    current_micros: sendable(spend.current),
    baseline_micros: sendable(spend.baseline),
    change_micros: sendable(spend.current - spend.baseline),
  }
}

test "ties are in byte order, and not by case or number" {
  names = ["a2", "_", "a", "a10", "B", "a-1", "9"]
  expect ranked(names.map(server => ServerSpend { server })).map(change => change.server)
    == ["9", "B", "_", "a", "a-1", "a10", "a2"]
}

test "a figure that's too large to send is refused" {
  spend = ServerSpend { server: "a", baseline: i128(Int.max_value()) + 1, current: 1 }
  expect ranked([spend]) fails error.Error { status: 422, .. }
}
