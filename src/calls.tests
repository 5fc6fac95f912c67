import ./helpers { CallSketch, call }

test "a name is safe to use for a file" {
  expect is_name("A-17_b.c@pbx") and is_name("a".repeat(128))
  expect not is_name(each("", ".hidden", "..", "a/b", "-rf", "a b", "a:b", "منى"))
  expect not is_name("a".repeat(129))
}

test "the last leg of a transfer gives the details, and both agents took part" {
  first = Call { ..call("c1"), others: ["zein"] }
  last = Call { ..call("c1"), ended: first.ended + 5m, agent: "dina", call_type: "sales" }
  expect first.merged_with(last) == Call { ..last, others: ["amr", "zein"] }
}

test "reports merge alike in any order, and a repeat changes nothing" (
  first: CallSketch,
  second: CallSketch,
  third: CallSketch,
) {
  a = Call { ..first.call(), id: "c" }
  b = Call { ..second.call(), id: "c" }
  c = Call { ..third.call(), id: "c" }
  expect a.merged_with(b) == b.merged_with(a)
  expect a.merged_with(b).merged_with(c) == a.merged_with(b.merged_with(c))
  expect a.merged_with(a) == a and a.merged_with(b).merged_with(b) == a.merged_with(b)
}
