import ./helpers { call, hana, omar, terms, tuesday }

test "a complaint that comes before its call is reviewed once the call arrives" {
  var complaints = Complaints.new(), known = Register.new("nile")
  for reason in ["rude", "slow", "rude"] { complaints.file("c1", reason, tuesday) }
  complaints.advance(known, terms, tuesday, [hana], Set())
  expect complaints.open_calls(known, terms, tuesday).is_empty()

  _ = known.add(call("c1"))
  expect complaints.open_calls(known, terms, tuesday) == [call("c1")]
  complaints.advance(known, terms, tuesday, [hana], Set.of([call("c1").id]))
  complaints.take_score("c1", "hana", 20)
  expect complaints.open_calls(known, terms, tuesday).is_empty()
  expect complaints.filed["c1"].reasons == ["rude", "slow"]
}

test "a complaint is dropped with its call, or when the call can no longer be of use" {
  var complaints = Complaints.new(), known = Register.new("nile")
  _ = known.add(call("c1"))
  complaints.file("c1", "rude", tuesday)
  complaints.file("c2", "rude", tuesday)
  complaints.advance(known, terms, tuesday, [hana], Set())

  known.forget(known.weeks()[0])
  complaints.drop_forgotten(known)
  complaints.advance(known, terms, terms.expiry(tuesday) - 1ms, [hana], Set())
  expect complaints.filed.keys() == ["c2"]
  complaints.advance(known, terms, terms.expiry(tuesday), [hana], Set())
  expect complaints.filed.is_empty()
}

test "a complaint's review is taken from someone who turns out to have taken part, or has left" {
  var complaints = Complaints.new(), known = Register.new("nile")
  on_disk = Set.of([call("c1").id])
  _ = known.add(call("c1"))
  complaints.file("c1", "rude", tuesday)
  complaints.advance(known, terms, tuesday, [hana, omar], on_disk)
  expect complaints.reviews.reviewer("c1") == hana

  has_left = each(false, true)
  if not has_left { _ = known.add(Call { ..call("c1"), others: ["hana"] }) }
  roster: List<Reviewer> = if has_left { [omar] } else { [hana, omar] }
  complaints.advance(known, terms, tuesday, roster, on_disk)
  expect complaints.reviews.reviewer("c1") == omar
  expect complaints.take_score("c1", "hana", 100) fails :not_assigned
}

test "complaints are open from an hour after their calls until those expire, the oldest first" {
  var complaints = Complaints.new(), known = Register.new("nile")
  older = call("c2")
  newer = Call { ..call("c1"), ended: older.ended + 10m }
  for flagged in [newer, older] {
    _ = known.add(flagged)
    complaints.file(flagged.id, "rude", newer.ended)
  }

  expiry = older.ended + 720h
  expect complaints.open_calls(known, terms, older.ended + 1h - 1ms).is_empty()
  expect complaints.open_calls(known, terms, older.ended + 1h) == [older]
  expect complaints.open_calls(known, terms, expiry - 1ms) == [older, newer]
  expect complaints.open_calls(known, terms, expiry) == [newer]
}
