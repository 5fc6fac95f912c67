import ./calls { Name }
import ./config { Config }
import ./helpers {
  CallSketch, Few, Several, at, call, complaint_about, hana, next_monday, omar, report_of,
  review_of, terms, tuesday,
}

const week = weeks.week_of(tuesday)

// Amr took four billing calls and a sales call in French. c3 is lost, and c1 has a complaint.
fn busy_desk() -> Desk {
  var state = Desk.new(Sample.new(terms, tuesday))
  french = Call { ..call("c4"), call_type: "مبيعات", language: "fr" }
  for each_call in [call("c1"), call("c2"), call("c3"), call("c5"), french] {
    _ = state.apply(report_of(each_call), tuesday)
  }

  _ = state.apply(complaint_about("c1"), tuesday)
  _ = state.apply(complaint_about("c99"), tuesday)
  state.mark_unavailable(:sample, "c3", next_monday)
  for purpose in Purpose.all {
    on_disk = Set.of(state.open_calls(purpose, next_monday).map(open => open.id))
    state.advance(purpose, next_monday, [hana, omar], on_disk)
  }

  state
}

fn rows_of(sheets: [Sheet], name: Str) -> List<Text> {
  found = sheets.first_where(each_sheet => each_sheet.name == name) else panic("no such sheet")
  found.text.lines()[1..].map(line => copy line)
}

test "each reviewer has a queue, and so do the calls that nobody may review" {
  sheets = queues(busy_desk(), [hana, omar], next_monday)
  expect rows_of(sheets, "hana.csv") == [
    "complaint,c1,amr,billing,ar,2027-02-03 10:00,recordings/complaint/c1.wav,rude",
    "sample,c1,amr,billing,ar,2027-02-03 10:00,recordings/sample/c1.wav,",
  ]
  expect rows_of(sheets, "omar.csv")
    == ["sample,c5,amr,billing,ar,2027-02-03 10:00,recordings/sample/c5.wav,"]
  expect rows_of(sheets, "_unassigned.csv")
    == ["sample,c4,amr,مبيعات,fr,2027-02-03 10:00,recordings/sample/c4.wav,"]
}

test "a week's sheets show the score, its working and the draw" {
  var state = busy_desk()
  _ = state.apply(review_of(:sample, "c1", "hana", 80), next_monday)
  _ = state.apply(review_of(:complaint, "c1", "hana", 5), next_monday)
  expect rows_of(for_week(state, week, next_monday), "scores.csv")
    == ["amr,80.00,thin,1,5,4,provisional"]

  _ = state.apply(review_of(:sample, "c5", "omar", 91), next_monday)
  closing = at("2027-02-09T00:00:00+02:00")
  expect state.close_expired_weeks(closing)
  sheets = for_week(state, week, closing)
  expect rows_of(sheets, "scores.csv") == ["amr,85.50,enough,2,5,4,final"]
  expect rows_of(sheets, "mix.csv") == ["amr,billing,4,2,2,85.50", "amr,مبيعات,1,1,0,"]
  expect rows_of(sheets, "complaints.csv") == ["amr,billing,c1,rude,scored,hana,5"]
  expect rows_of(sheets, "sample.csv") == [
    "amr,billing,c5,1628a5ef6af18042,scored,omar,91",
    "amr,billing,c1,2010f5ba981c4412,scored,hana,80",
    "amr,billing,c3,128cf6e1524f22ec,unavailable,,",
    "amr,مبيعات,c4,fca429ad652d03b0,missed,,",
  ]
}

test "min_reviews decides what's thin, whatever the size of the sample" {
  (calls_per_type, min_reviews, evidence) = each((2, 3, "thin"), (3, 2, "enough"))
  var state = Desk.new(Sample.new(Config { ..terms, calls_per_type, min_reviews }, tuesday))
  ids: List<CallId> = ["c1", "c2"]
  for id in ids { _ = state.apply(report_of(call(id)), tuesday) }
  state.advance(:sample, next_monday, [hana], Set.of(ids))
  for id in ids {
    _ = state.apply(review_of(:sample, id, "hana", 80), next_monday)
  }

  expect rows_of(for_week(state, week, next_monday), "scores.csv")
    == ["amr,80.00,{evidence},2,2,2,provisional"]
}

test "only the complaints are shown while the week is running" {
  now = each(tuesday, at("2027-01-09T23:59:59+02:00"))
  expect for_week(busy_desk(), week, now).map(each_sheet => each_sheet.name) == ["complaints.csv"]
}

test "a complaint is in its call's week alone, and is missed once the recording expires" {
  state = busy_desk()
  expiry = call("c1").ended + 720h
  expect rows_of(for_week(state, week, expiry), "complaints.csv")
    == ["amr,billing,c1,rude,missed,hana,"]
  expect rows_of(for_week(state, weeks.week_of(next_monday), expiry), "complaints.csv").is_empty()
}

test "every score is written with its two places" {
  for units in 0..=10_000 { expect decimal(units) == (F64(units) / 100.0).to_fixed(2) }
}

test "a complaint with no call is listed" {
  expect rows_of([unmatched_complaints(busy_desk())], "unmatched-complaints.csv")
    == ["c99,2027-01-05 12:00,rude"]
}

test "a customer's words can't run as a formula" {
  expect sheet("x", "complaint", [["=1+1"]]).text.contains("'=1+1")
}

type Step = report(CallSketch) | complain(Several) | review_next(Few) | join_or_leave(Few)
type Steps = List<Step> where it.size <= 40

// Every generated call is due by now.
const later = at("2027-01-18T12:00:00+02:00")

// These reviewers also take the generated calls.
fn staff(number: Few) -> Reviewer {
  Reviewer { id: "staff{number}", languages: if number == 1 { ["ar"] } else { ["ar", "en"] } }
}

fn cells_of(sheets: [Sheet], name: Str) -> List<Row> {
  rows_of(sheets, name).map(line => line.split(',').map(cell => copy cell))
}

// Judges by the reports as they were sent, and not by what the desk made of them.
fn is_eligible(person: Reviewer, id: Str, sent: [Call]) -> Bool {
  legs = sent.filter(leg => leg.id == id)
  last = legs.max_by(leg => "{leg.ended} {leg.agent} {leg.call_type} {leg.language}")
  legs.all(leg => leg.agent != person.id and not leg.others.has(person.id))
    and last is some(leg)
    and person.languages.has(leg.language)
}

// Each chosen call that has no score is in one queue, and no score is from someone who took part.
fn check_sheets(state: Desk, roster: [Reviewer], sent: [Call]) {
  queued = queues(state, roster, later)
  var waiting = List<Text>(), unscored = List<Text>()
  for person in roster {
    for row in cells_of(queued, "{person.id}.csv") {
      expect is_eligible(person, row[1], sent)
      waiting.push("{row[0]} {row[1]}")
    }
  }

  for row in cells_of(queued, "_unassigned.csv") {
    expect not roster.any(person => is_eligible(person, row[1], sent))
    waiting.push("{row[0]} {row[1]}")
  }

  for each_week in [week, weeks.week_of(next_monday)] {
    sheets = for_week(state, each_week, later)
    expect cells_of(sheets, "mix.csv").map(row => copy row[..2]).is_sorted()
    for (purpose, name) in [("sample", "sample.csv"), ("complaint", "complaints.csv")] {
      for row in cells_of(sheets, name) {
        if row[4] != "scored" { unscored.push("{purpose} {row[2]}") }
        for person in [staff(0), staff(1), staff(2)] {
          if row[5] == person.id { expect is_eligible(person, row[2], sent) }
        }
      }
    }
  }

  expect waiting.sorted() == unscored.sorted()
}

test "the sheets follow every correction, complaint, review and change of reviewers" (
  steps: Steps,
) {
  var state = Desk.new(Sample.new(terms, later)), sent = List<Call>()
  var roster: List<Reviewer> = [staff(0), staff(1)]
  for step in steps {
    match step {
      :report(sketch) => {
        // With few ids, most reports are corrections.
        leg = Call { ..sketch.call(), id: "c{sketch.number % 4}" }
        _ = state.apply(report_of(leg), later)
        sent.push(leg)
      }
      :complain(number) => _ = state.apply(complaint_about("c{number % 4}"), later)
      :review_next(number) => if roster.has(staff(number)) {
        for row in cells_of(queues(state, roster, later), "staff{number}.csv").first_items(1) {
          purpose = Purpose.from_name(row[0]) else panic("not a purpose")
          _ = state.apply(review_of(purpose, row[1], "staff{number}", 50, Name(row[2])), later)
        }
      }
      :join_or_leave(number) => if roster.find(staff(number)) is some(place) {
        _ = roster.remove(place)
      } else {
        roster.push(staff(number))
      }
    }

    for purpose in Purpose.all {
      state.advance(purpose, later, roster, Set.of(sent.map(leg => leg.id)))
    }

    check_sheets(state, roster, sent)
  }
}
