import ./config { Config }
import ./helpers {
  at, call, complaint_about, hana, next_monday, omar, report_of, review_of, terms, tuesday,
}

const week = weeks.week_of(tuesday)

// Amr took four billing calls and a sales call in French. c3 is lost, and c1 has a complaint.
fn busy_desk() -> Desk {
  var state = Desk.new(Sample.new(terms, tuesday))
  french = Call { ..call("c4"), call_type: "مبيعات", language: "fr" }
  for each_call in [call("c1"), call("c2"), call("c3"), call("c5"), french] {
    _ = state.apply(report_of(each_call), tuesday)
  }

  _ = state.apply(complaint_about("c1"), tuesday)
  _ = state.apply(complaint_about("c99"), tuesday)
  state.mark_unavailable(:sample, "c3")
  for purpose in Purpose.all {
    on_disk = Set.of(state.open_calls(purpose, next_monday).map(open => open.id))
    state.advance(purpose, next_monday, [hana, omar], on_disk)
  }

  state
}

fn rows_of(sheets: [Sheet], name: Str) -> List<Text> {
  found = sheets.first_where(each_sheet => each_sheet.name == name) else panic("no such sheet")
  found.text.lines()[1..].map(line => copy line)
}

test "each reviewer has a queue, and so do the calls that nobody may review" {
  sheets = queues(busy_desk(), [hana, omar], next_monday)
  expect rows_of(sheets, "hana.csv") == [
    "complaint,c1,amr,billing,ar,2027-02-03 10:00,recordings/complaint/c1.wav,rude",
    "sample,c1,amr,billing,ar,2027-02-03 10:00,recordings/sample/c1.wav,",
  ]
  expect rows_of(sheets, "omar.csv")
    == ["sample,c5,amr,billing,ar,2027-02-03 10:00,recordings/sample/c5.wav,"]
  expect rows_of(sheets, "_unassigned.csv")
    == ["sample,c4,amr,مبيعات,fr,2027-02-03 10:00,recordings/sample/c4.wav,"]
}

test "a week's sheets show the score, its working and the draw" {
  var state = busy_desk()
  _ = state.apply(review_of(:sample, "c1", "hana", 80), next_monday)
  _ = state.apply(review_of(:complaint, "c1", "hana", 5), next_monday)
  expect rows_of(for_week(state, week, next_monday), "scores.csv")
    == ["amr,80.00,thin,1,5,4,provisional"]

  _ = state.apply(review_of(:sample, "c5", "omar", 91), next_monday)
  closing = at("2027-02-09T00:00:00+02:00")
  state.close_expired_weeks(closing)
  sheets = for_week(state, week, closing)
  expect rows_of(sheets, "scores.csv") == ["amr,85.50,enough,2,5,4,final"]
  expect rows_of(sheets, "mix.csv") == ["amr,billing,4,2,2,85.50", "amr,مبيعات,1,1,0,"]
  expect rows_of(sheets, "complaints.csv") == ["amr,billing,c1,rude,scored,hana,5"]
  expect rows_of(sheets, "sample.csv") == [
    "amr,billing,c5,1628a5ef6af18042,scored,omar,91",
    "amr,billing,c1,2010f5ba981c4412,scored,hana,80",
    "amr,billing,c3,128cf6e1524f22ec,unavailable,,",
    "amr,مبيعات,c4,fca429ad652d03b0,missed,,",
  ]
}

test "min_reviews decides what's thin, whatever the size of the sample" {
  (calls_per_type, min_reviews, evidence) = each((2, 3, "thin"), (3, 2, "enough"))
  var state = Desk.new(Sample.new(Config { ..terms, calls_per_type, min_reviews }, tuesday))
  ids: List<CallId> = ["c1", "c2"]
  for id in ids { _ = state.apply(report_of(call(id)), tuesday) }
  state.advance(:sample, next_monday, [hana], Set.of(ids))
  for id in ids {
    _ = state.apply(review_of(:sample, id, "hana", 80), next_monday)
  }

  expect rows_of(for_week(state, week, next_monday), "scores.csv")
    == ["amr,80.00,{evidence},2,2,2,provisional"]
}

test "only the complaints are shown while the week is running" {
  now = each(tuesday, at("2027-01-09T23:59:59+02:00"))
  expect for_week(busy_desk(), week, now).map(each_sheet => each_sheet.name) == ["complaints.csv"]
}

test "a complaint is in its call's week alone, and is missed once the recording expires" {
  state = busy_desk()
  expiry = call("c1").ended + 720h
  expect rows_of(for_week(state, week, expiry), "complaints.csv")
    == ["amr,billing,c1,rude,missed,hana,"]
  expect rows_of(for_week(state, weeks.week_of(next_monday), expiry), "complaints.csv").is_empty()
}

test "every score is written with its two places" {
  for units in 0..=10_000 { expect decimal(units) == (F64(units) / 100.0).to_fixed(2) }
}

test "a complaint with no call is listed" {
  expect rows_of([unmatched_complaints(busy_desk())], "unmatched-complaints.csv")
    == ["c99,2027-01-05 12:00,rude"]
}

test "a customer's words can't run as a formula" {
  expect sheet("x", "complaint", [["=1+1"]]).text.contains("'=1+1")
}
