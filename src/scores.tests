fn kind(calls: Size, scores: [Score]) -> Evidence { Evidence { call_type: "any", calls, scores } }

test "each type counts for its share of the calls, and not for its share of the reviews" {
  expect weighted_score([kind(90, [80, 90]), kind(10, [20, 30, 40])]) == 7950
}

test "a type with no review is left out, and no reviews give no score" {
  expect weighted_score([kind(90, []), kind(10, [20, 30])]) == 2500
  expect weighted_score([kind(90, [])]) is none and weighted_score([]) is none
}

test "a half is rounded up" {
  expect kind(3, [100, 100, 0]).mean() == 6667
  expect weighted_score([kind(199, [0]), kind(1, [1])]) == 1
}

test "evidence is thin with few reviews, or if they cover under 80% of the calls" {
  expect not is_thin([kind(50, [1, 2, 3])], 3) and is_thin([kind(50, [1, 2])], 3)
  expect not is_thin([kind(80, [1, 2, 3]), kind(20, [])], 3)
  expect is_thin([kind(79, [1, 2, 3]), kind(21, [])], 3)
  expect is_thin([kind(95, [1]), kind(5, [1, 2, 3])], 3)
  expect not is_thin([kind(1, [1]), kind(2, [1, 2])], 3)
}

test "a score is never outside the reviews that it came from" (kinds: List<(u16, List<Score>)>) {
  mix = kinds.map(((more, given)) => kind(given.size + more, given))
  all = mix.flat_map(each_kind => each_kind.scores)
  if all.min() is some(lowest) and all.max() is some(highest) {
    expect weighted_score(mix) is some(score) and 100 * lowest <= score <= 100 * highest
  }
}
