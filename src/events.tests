import ./helpers { call }

const line = `{"type":"call","id":"c1","ended":"2027-01-04T08:00:00Z","agent":"Amr","queue":7,`
  + `"call_type":" billing","language":"AR","others":["Zein","amr","HANA","zein"]}`

test "a call is read with one spelling for each person and language" {
  expect parse(line) is :call(report)
    and report.call() == Call { ..call("c1"), others: ["hana", "zein"] }
}

test "a line is refused if a field is missing, ambiguous or out of range" {
  (good, bad) = each(
    (`"others"`, `"other"`),
    (`"c1"`, `"../c1"`),
    (`00Z"`, `00"`),
    (`" billing"`, `" "`),
    (`"queue":7`, `"agent":"dina"`),
    (`"call",`, `"chat",`),
  )
  expect parse(line.replace(good, bad)) fails json.Error { .. }
}

test "a score is from 0 to 100" {
  review = `{"type":"review","purpose":"sample","call":"c1","reviewer":"hana","score":100}`
  expect parse(review) is :review(report) and report.score == 100
  expect parse(review.replace("100", each("101", "-1", "7.5"))) fails json.Error { .. }
}

test "damage to a line never causes a panic" (position: u8, byte: u8) {
  var damaged = copy line.bytes
  damaged[Int(position) % damaged.size] = byte
  event = parse(damaged) catch json.Error(_) { return }
  if event is :call(report) { _ = report.call() }
}
