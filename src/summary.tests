import ./fleet_changes { FleetChanges }
import ./matching { SilentEarlier }
import ./minutes { Minute }
import ./roll_calls { Gap }

test "amounts are exact, and have their direction" {
  expect describe_change(Change { total: 10_000_000, volume: 10_000_001, win_rate: 0, price: -1 })
    == "rose by 10: volume +10.000001, win rate 0, price -0.000001"
  expect describe_change(Change { total: Int.min_value(), volume: 0, win_rate: 0, price: 0 })
    .starts_with("fell by 9223372036854.775808:")
}

const hour = Periods { from: Minute { number: 60 }, minutes: 60, step: :hour, earlier: 1 }

fn gap(server: Str, number: Int) -> Gap {
  Gap { server, minutes: 1, first: Minute { number }, last: Minute { number } }
}

test "caveats name the silent servers and those that came or went, and say how much was compared" {
  whole = Comparison {
    cells: [],
    servers: [],
    pairings: [],
    gaps: [],
    silent_earlier: SilentEarlier {},
    fleet_changes: FleetChanges {},
    minutes_compared: 60,
    minutes_used: [60],
  }

  patchy = Comparison {
    ..whole,
    gaps: [gap("b", 60), gap("a", 59), gap("b", 0)],
    silent_earlier: SilentEarlier { used: Set.of(["b"]), left_out: Set.of(["a"]) },
    fleet_changes: FleetChanges {
      left: Set.of(["c"]),
      began: Set.of(List.filled_by(6, i => "n{5 - i}")),
    },
    minutes_compared: 59,
  }

  expect caveats(whole, hour) == []
  expect caveats(patchy, hour) == [
    "Missing data from b. It's left out, and isn't counted as a fall.",
    "Some minutes were compared with b silent on both sides.",
    "Earlier minutes with missing data from a are left out of the baseline.",
    "Only 59 of the 60 minutes could be compared.",
    "Some of the baseline is from before c left service. That can look like a fall.",
    "Some of the baseline is from before n0, n1, n2, n3, n4 and 1 more began service. "
      + "That can look like a rise.",
  ]
  expect caveats(Comparison { ..whole, minutes_compared: 0 }, hour)
    == ["No minute has enough reports to be compared, so the change is unknown."]
}

test "a long list of servers is cut short" {
  expect server_names(Set.of(List.filled_by(14, i => "s{i % 7}")))
    == "s0, s1, s2, s3, s4 and 2 more"
}
