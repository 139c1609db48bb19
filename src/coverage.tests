test "a silent server is left out of the baseline too" {
  expect complete_baseline([:reported, :missing, :reported], [:reported, :reported, :reported])
    == [0, 2]
}

test "a server is compared with the one that it replaced" {
  expect complete_baseline([:out_of_service, :reported], [:reported, :out_of_service]) == [0]
}

test "a replacement that's silent doesn't make the old server's traffic look lost" {
  expect complete_baseline(
    [:reported, :out_of_service, :missing],
    [:reported, :reported, :out_of_service],
  ) is none
}

test "nothing is compared with a minute that nobody reported" {
  nobody = each(Status.missing, Status.out_of_service)
  expect complete_baseline([nobody], [:reported]) is none
  expect complete_baseline([:reported], [nobody]) is none
}

// What each working server carries, when a steady demand is shared evenly.
fn load(roll_call: [Status], silent_ones_work: Bool) -> Int {
  600 / roll_call.count(status => status is :reported or (silent_ones_work and status is :missing))
}

test "steady demand that's shared evenly never looks like a fall, whatever three servers do" {
  now = [each(Status.all), each(Status.all), each(Status.all)]
  earlier = [each(Status.all), each(Status.all), each(Status.all)]
  servers = complete_baseline(now, earlier) else return

  (work_now, worked_earlier) = (each(true, false), each(true, false))
  change = reporters(now).size * load(now, work_now) - servers.size * load(earlier, worked_earlier)
  if work_now { expect change == 0 } else { expect change >= 0 }
}

test "with a silence on both sides, steady demand falls only if the silent take their load back" {
  now = [each(Status.all), each(Status.all), each(Status.all)]
  earlier: List<Status> = [each(Status.all), each(Status.all), :missing]
  servers = baselines(now, [earlier])[0] else return

  (work_now, worked_earlier) = (each(true, false), each(true, false))
  change = reporters(now).size * load(now, work_now) - servers.size * load(earlier, worked_earlier)
  expect (change < 0) == (work_now and not worked_earlier)
}
