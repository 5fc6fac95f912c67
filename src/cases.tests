import ./helpers { call, hana, omar }

fn assigned(subject: Call, roster: [Reviewer]) -> Case {
  var case = Case.fetched(subject)
  case.assign(roster, Map())
  case
}

test "a call goes to someone who speaks its language and took no part in it" {
  expect assigned(Call { ..call("c1"), language: "en" }, [omar, hana]).stage == :assigned(hana)
  expect assigned(Call { ..call("c1"), agent: "hana" }, [hana, omar]).stage == :assigned(omar)
  expect assigned(Call { ..call("c1"), others: ["hana"] }, [hana, omar]).stage == :assigned(omar)
  expect assigned(Call { ..call("c1"), language: "fr" }, [hana, omar]).stage == :fetched
  expect assigned(call("c1"), []).stage == :fetched
}

test "the least busy reviewer is chosen, and then the one who has had the fewest" {
  var case = Case.fetched(call("c1")), loads = Map<StaffId, Load>()
  loads["omar"] = Load { waiting: 1, total: 5 }
  loads["hana"] = each(Load { waiting: 2, total: 2 }, Load { waiting: 1, total: 6 })
  case.assign([hana, omar], loads)
  expect case.stage == :assigned(omar)
}

test "only the assigned reviewer can score, and only once" {
  var case = assigned(call("c1"), [hana])
  expect case.take_score("omar", 10) fails :not_assigned
  case.take_score("hana", 80)
  case.take_score("hana", 80)
  expect case.take_score("hana", 90) fails :already_scored
  expect case.take_score("omar", 80) fails :not_assigned
  expect case.stage == :scored(hana, 80)
}

test "a review is taken from someone who leaves or drops the language, unless it's done" {
  var case = assigned(call("c1"), [hana])
  roster = [each(omar, Reviewer { id: "hana", languages: ["en"] })]
  var done = copy case
  done.take_score("hana", 80)

  case.refresh(call("c1"), roster)
  done.refresh(call("c1"), roster)
  expect case.stage == :fetched and done.stage == :scored(hana, 80)
}

test "a score is void if its reviewer turns out to have taken part, or the agent was another" {
  var case = assigned(call("c1"), [hana])
  case.take_score("hana", 80)
  case.refresh(Call { ..call("c1"), call_type: "sales" }, [hana])
  expect case.stage == :scored(hana, 80)

  correction = each(Call { ..call("c1"), others: ["hana"] }, Call { ..call("c1"), agent: "dina" })
  case.refresh(correction, [hana])
  expect case.stage == :fetched
}

test "a score is void if its reviewer doesn't speak the corrected language" {
  var case = assigned(call("c1"), [omar])
  case.take_score("omar", 80)
  case.refresh(Call { ..call("c1"), language: "en" }, [omar])
  expect case.stage == :fetched
}

test "a void score can't be sent again, and its call goes to someone else if it can" {
  var case = assigned(call("c1"), [hana])
  case.take_score("hana", 80)
  case.refresh(Call { ..call("c1"), agent: "dina" }, [hana])

  var shared_out = copy case, loads = Map<StaffId, Load>()
  loads["omar"] = Load { waiting: 9, total: 9 }
  shared_out.assign([hana, omar], loads)
  shared_out.take_score("omar", 80)

  case.assign([hana], loads)
  expect case.take_score("hana", 80) fails :made_void
  expect case.take_score("hana", 80, agent: "amr") fails :other_agent

  var changed_mind = copy case
  changed_mind.take_score("hana", 75)
  case.take_score("hana", 80, agent: "dina")
  expect case.stage == :scored(hana, 80)
}
