import ./helpers { Few, Several, at, call, hana, next_monday, terms, tuesday }

const week = weeks.week_of(tuesday)

fn sample_of(ids: [CallId], chosen: Config = terms) -> Sample {
  var sample = Sample.new(chosen, tuesday)
  for id in ids { _ = sample.add_call(call(id), tuesday) }
  sample
}

fn Sample.picked(self, now: Moment) -> Text {
  @selections(week, now)[0].drawn.picked.map(entry => entry.call).join(" ")
}

fn Sample.fetch_all(edit self, now: Moment) {
  @advance(now, [hana], Set.of(@open_calls(now).map(open => open.id)))
}

test "calls wait for their week to settle, unless they'd expire too soon" {
  sample = sample_of(["c1"])
  expect sample.open_calls(at("2027-01-10T05:59:59+02:00")).is_empty()
  expect sample.open_calls(at("2027-01-10T06:00:00+02:00")) == [call("c1")]

  hurried = sample_of(["c1"], Config { ..terms, retention_days: 5, review_days: 3 })
  expect hurried.open_calls(call("c1").ended + 47h).is_empty()
  expect hurried.open_calls(call("c1").ended + 48h) == [call("c1")]
}

test "every drawn call is due a day before its week's recordings begin to expire" {
  sample = sample_of(["c1"], Config { ..terms, retention_days: 5, review_days: 1 })
  expect sample.open_calls(at("2027-01-06T23:59:59+02:00")).is_empty()
  expect sample.open_calls(at("2027-01-07T00:00:00+02:00")) == [call("c1")]
}

test "the archive is given an hour to receive a call, however urgent it is" {
  sample = sample_of(["c1"], Config { ..terms, retention_days: 1 })
  expect sample.open_calls(call("c1").ended + 59m).is_empty()
  expect sample.open_calls(call("c1").ended + 1h) == [call("c1")]
}

test "an unavailable call is replaced by the next in line" {
  var sample = sample_of(["c1", "c2", "c3", "c4", "c5"])
  expect sample.picked(next_monday) == "c3 c5"
  sample.mark_unavailable("c3", next_monday)
  expect sample.picked(next_monday) == "c5 c1"
}

test "a call that expires unfetched is replaced, but one that's ignored is not" {
  var sample = sample_of(["c3", "c5"])
  _ = sample.add_call(Call { ..call("c1"), ended: tuesday }, tuesday)
  _ = sample.add_call(Call { ..call("c2"), ended: tuesday }, tuesday)
  sample.advance(next_monday, [hana], Set.of([call("c3").id]))

  expiry = terms.expiry(call("c3").ended)
  expect sample.picked(expiry - 1ms) == "c3 c5" and sample.picked(expiry) == "c3 c1"
  expect sample.status("c3", expiry) == :missed
  expect sample.open_calls(expiry).map(open => open.id) == ["c1"]
}

test "a review stops counting when a late call displaces it, and counts again if it returns" {
  var sample = sample_of(["c3", "c5"])
  sample.fetch_all(next_monday)
  sample.take_score("c3", "hana", 30)
  sample.take_score("c5", "hana", 50)

  _ = sample.add_call(call("c8"), next_monday)
  expect sample.evidence(sample.selections(week, next_monday)[0])
    == Evidence { call_type: "billing", calls: 3, scores: [30] }

  sample.mark_unavailable("c8", next_monday)
  expect sample.evidence(sample.selections(week, next_monday)[0]).scores == [30, 50]
}

test "a week closes when its last recording expires, and stays closed" {
  var sample = sample_of(["c1"])
  closing = at("2027-02-09T00:00:00+02:00")
  _ = sample.close_expired_weeks(closing - 1ms)
  expect not sample.is_closed(week) and sample.add_call(call("c2"), closing - 1ms)

  expect sample.close_expired_weeks(closing)
  expect not sample.close_expired_weeks(tuesday)
  expect sample.is_closed(week)
  expect sample.add_call(call("c3"), tuesday) fails :week_closed
}

test "a call from the distant past or the future is refused" {
  var sample = sample_of([])
  expect sample.add_call(
    Call { ..call("c1"), ended: at("0000-01-01T00:00:00Z") },
    tuesday,
  ) fails :week_closed
  expect sample.add_call(
    Call { ..call("c1"), ended: at("9999-12-31T23:59:59Z") },
    tuesday,
  ) fails :in_the_future
}

test "an earlier leg in a closed week still adds its people to a call that's open" {
  first_leg = Call { ..call("c1"), ended: at("2027-01-09T23:58:00+02:00"), agent: "hana" }
  last_leg = Call { ..call("c1"), ended: first_leg.ended + 5m }
  closing = at("2027-02-09T00:00:00+02:00")
  var sample = sample_of([])
  _ = sample.add_call(last_leg, next_monday)
  expect sample.close_expired_weeks(closing)

  expect sample.is_closed(week) and sample.add_call(first_leg, closing)
  expect sample.known.call("c1") == Call { ..last_leg, others: ["hana"] }
}

data Arrival { at: Moment, report: Call }

// Plays the worker hour by hour until the week is final, and returns the calls that are then
// picked. The archive answers at once. It gets each call an hour after its last leg, unless it's
// `lost`.
fn final_sample(chosen: Config, arrivals: [Arrival], lost: [CallId]) -> List<CallId> {
  var now = weeks.start_of(week), sample = Sample.new(chosen, now)
  while now < chosen.expiry(weeks.end_of(week)) {
    now += 1h
    for arrival in arrivals {
      if arrival.at == now { _ = sample.add_call(arrival.report, now) }
    }

    absent = lost + arrivals.filter(leg => now < leg.report.ended + 1h).map(leg => leg.report.id)
    sample.advance(now, [hana], Set())
    while sample.open_calls(now).first_where(open => absent.has(open.id)) is some(gone) {
      sample.mark_unavailable(copy gone.id, now)
    }

    sample.fetch_all(now)
  }

  sample.selections(week, now).flat_map(pool => pool.drawn.picked.map(entry => entry.call))
}

test "a lost call is replaced by an older one, whenever it arrives" {
  hurried = Config { ..terms, calls_per_type: 1, retention_days: 5, review_days: 1 }
  arrivals = [
    Arrival { at: call("c5").ended, report: call("c5") },
    Arrival { at: each(tuesday + 72h, tuesday), report: Call { ..call("c3"), ended: tuesday } },
  ]
  expect final_sample(hurried, arrivals, lost: ["c3"]) == ["c5"]
}

// NOTES.md has this as an open question.
test "a place that a correction frees can't go to a call that has expired by then" {
  drawn = Call { ..call("c3"), ended: tuesday }
  is_late = each(false, true)
  arrivals = [
    Arrival { at: tuesday, report: drawn },
    Arrival { at: tuesday, report: call("c5") },
    Arrival {
      at: if is_late { terms.expiry(call("c5").ended) } else { tuesday },
      report: Call { ..drawn, agent: "dina" },
    },
  ]
  picked = final_sample(Config { ..terms, calls_per_type: 1 }, arrivals, lost: [])
  expect picked.join(" ") == if is_late { "c3" } else { "c5 c3" }
}

// A call ends in one of twelve parts of the week, and is reported up to two days later. An earlier
// leg of it may have been reported at once.
data Timing { part: Several, days_late: Few, is_lost: Bool, has_first_leg: Bool }
type Timings = List<Timing> where it.size <= 9

test "with any retention, calls that come half a day before they expire give the same sample" (
  timings: Timings,
) {
  var sent = List<(Call, Few)>(), first_legs = List<Arrival>(), lost = List<CallId>()
  for i, timing in timings {
    ended = weeks.start_of(week) + 2h + 15h * timing.part
    sent.push((Call { ..call("c{i + 1}"), ended }, timing.days_late))
    if timing.is_lost { lost.push("c{i + 1}") }
    if timing.has_first_leg {
      leg = Call { ..call("c{i + 1}"), ended: ended - 1h }
      first_legs.push(Arrival { at: leg.ended, report: leg })
    }
  }

  line: List<CallId> = ["c8", "c3", "c5", "c7", "c1", "c6", "c2", "c9", "c4"]
  available = line.filter(id => sent.any(((report, _)) => report.id == id) and not lost.has(id))
  for retention_days in 1..=9 {
    for review_days in [1, 7] {
      chosen = Config { ..terms, calls_per_type: 1, retention_days, review_days }
      arrivals = sent.map(((report, days_late)) => Arrival {
        at: min(report.ended + 24h * days_late, chosen.expiry(report.ended) - 12h),
        report,
      })

      expect final_sample(chosen, first_legs + arrivals, lost) == available.first_items(1)
    }
  }
}
