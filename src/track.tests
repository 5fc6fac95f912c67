import ./helpers { call, hana, next_monday, omar }

fn track_with(open: [Call]) -> Track {
  var track = Track.new()
  track.assign(open, Set.of(open.map(each_call => each_call.id)), [omar, hana])
  track
}

test "work is shared evenly, and only once its recording is here" {
  open = List.filled_by(5, i => call("c{i}"))
  var track = track_with(open[..3])
  track.assign(open, Set.of([open[3].id]), [omar, hana])
  expect open.map(each_call => track.reviewer(each_call.id)?.id else "-").join(" ")
    == "hana omar hana omar -"
}

test "a call that expires is missed if it was fetched, and unavailable if it never was" {
  var track = track_with([call("c1"), Call { ..call("c2"), language: "fr" }, call("c3")])
  track.take_score("c3", "omar", 70)
  ids: List<CallId> = ["c1", "c2", "c3", "c4"]
  expect ids.map(id => track.status(id, false))
    == [:in_review, :needs_reviewer, :scored, :not_fetched]
  expect ids.map(id => track.status(id, true)) == [:missed, :missed, :scored, :unavailable]
}

test "losing a recording doesn't lose its score" {
  var track = track_with([call("c1"), call("c2")])
  track.take_score("c1", "hana", 70)
  track.mark_unavailable(call("c1"), next_monday)
  track.mark_unavailable(call("c2"), next_monday)
  expect track.score("c1") == 70 and track.status("c2", false) == :unavailable
  expect track.take_score(each("c2", "c9"), "omar", 70) fails :not_assigned
}

test "a void score is remembered through a lost recording and another leg" {
  var track = track_with([call("c1")]), known = Register.new("nile")
  track.take_score("c1", "hana", 70)
  _ = known.add(Call { ..call("c1"), agent: "dina" })
  track.refresh(known, [hana])
  track.mark_unavailable(known.call("c1"), next_monday)
  _ = known.add(Call { ..call("c1"), agent: "dina", ended: call("c1").ended + 5m })
  track.refresh(known, [hana])
  expect track.cases["c1"].void_scores.size == 1
}

test "a refresh drops forgotten calls, and frees the work of someone who has left" {
  var track = track_with([call("c1"), call("c2")]), known = Register.new("nile")
  _ = known.add(call("c1"))
  track.refresh(known, [omar])
  expect track.cases.size == 1 and track.status("c1", false) == :needs_reviewer
}
