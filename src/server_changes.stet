// Lists the change in spending server by server.
import error
import json { Json }
import ./comparison { ServerSpend }
import ./explanation { sendable }

pub data ServerChange {
  server: Text,
  current_micros: Int,
  baseline_micros: Int,
  change_micros: Int,
}

pub ServerChange is Json

// The largest fall comes first, and ties go by name.
pub fn ranked(servers: [ServerSpend]) -> List<ServerChange> {
  claim if succeeds {
    result.sum(change => change.current_micros) == servers.sum(spend => spend.current_micros)
  }

  claim if succeeds {
    result.size == servers.size
      and every spend in servers { result.any(change => change.shows(spend)) }
  }

  claim if succeeds {
    every change in result { result[0].change_micros <= change.change_micros }
  }

  servers.map(change_of).sorted_by(change => (change.change_micros, change.server[..]))
}

spec fn ServerChange.shows(self, spend: ServerSpend) -> Bool {
  @server == spend.server
    and @current_micros == spend.current_micros
    and @baseline_micros == spend.baseline_micros
    and @change_micros == spend.current_micros - spend.baseline_micros
}

fn change_of(spend: ServerSpend) -> ServerChange {
  ServerChange {
    server: spend.server,
    current_micros: sendable(spend.current_micros),
    baseline_micros: sendable(spend.baseline_micros),
    change_micros: sendable(spend.current_micros - spend.baseline_micros),
  }
}

test "ties are in byte order, and not by case or number" {
  names = ["a2", "_", "a", "a10", "B", "a-1", "9"]
  expect ranked(names.map(server => ServerSpend { server })).map(change => change.server)
    == ["9", "B", "_", "a", "a-1", "a10", "a2"]
}

test "a figure that's too large to send is refused" {
  spend = ServerSpend { server: "a", baseline_micros: i128(Int.max_value()) + 1, current_micros: 1 }
  expect ranked([spend]) fails error.Error { status: 422, .. }
}
