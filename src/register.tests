import random
import ./helpers { CallSketch, call }

fn register_of(reports: [Call]) -> Register {
  var register = Register.new("nile")
  for report in reports { _ = register.add(report) }
  register
}

test "a repeated call counts once, and a corrected one moves to its new pool" {
  var register = register_of([call("c1")])
  expect not register.add(call("c1"))
  expect register.add(Call { ..call("c1"), ended: call("c1").ended + 1m, agent: "dina" })
  expect register.pools.map((stratum, members) => "{stratum.agent} {members.line.size}")
    == ["dina 1"]
}

test "any order, with any repeats, gives the same calls and pools" (
  sketches: List<CallSketch>,
  shuffle: u16,
) {
  reports = sketches.map(sketch => sketch.call())
  var shuffled = reports + reports.first_items(3), rng = random.new(shuffle)
  rng.shuffle(edit shuffled)

  register = register_of(reports)
  expect register == register_of(shuffled)
  expect register.pools.values().sum(members => members.line.size) == register.calls.size
  for stratum, members in register.pools {
    expect members.line.all(entry => stratum_of(register.call(entry.call)) == stratum)
  }
}

test "forgetting a week leaves the others" {
  next_week = Call { ..call("c2"), ended: call("c2").ended + 168h }
  var register = register_of([next_week, call("c1")])
  expect register.weeks().map(week => "{week}") == ["2027-01-03", "2027-01-10"]
  register.forget(register.weeks()[0])
  expect register == register_of([next_week])
}
