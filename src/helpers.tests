// Values that several modules' tests use.
import time
import ./calls { Call, CallId, Name }
import ./cases { Reviewer, Score }
import ./config { Config }
import ./events { CallReport, ComplaintReport, Event, Purpose, ReviewReport }

pub fn at(text: Str) -> Moment { time.parse(text) else panic("not a timestamp") }

// A call on Monday in the week of 3 January 2027.
pub fn call(id: CallId) -> Call {
  Call {
    id,
    ended: at("2027-01-04T10:00:00+02:00"),
    agent: "amr",
    call_type: "billing",
    language: "ar",
    others: [],
  }
}

pub const tuesday = at("2027-01-05T12:00:00+02:00")
pub const next_monday = at("2027-01-11T12:00:00+02:00")

// This seed puts calls in the order c8 c3 c5 c7 c1 c6 c2 c9 c4.
pub const terms = Config { seed: "nile", retention_days: 30, calls_per_type: 2, min_reviews: 2 }

pub const hana = Reviewer { id: "hana", languages: ["ar", "en"] }
pub const omar = Reviewer { id: "omar", languages: ["ar"] }

// Generated calls use few values, so that they often share an id, an agent or a week.
pub type Few = Int where 0 <= it <= 2
pub type Several = Int where 0 <= it <= 11
pub data CallSketch { number: Several, day: Several, agent: Few, kind: Few, helper: Few? }

pub fn CallSketch.call(self) -> Call {
  agent = "staff{@agent}"
  Call {
    id: "c{@number}",
    ended: at("2027-01-04T10:00:00+02:00") + 24h * @day,
    agent,
    call_type: if @kind == 0 { "sales" } else { "billing" },
    language: if @kind == 1 { "en" } else { "ar" },
    others: if @helper is some(n) { calls.others_among(["staff{n}"], agent) } else { [] },
  }
}

pub fn report_of(subject: Call) -> Event {
  :call(CallReport {
    id: subject.id,
    ended: subject.ended,
    agent: subject.agent,
    call_type: subject.call_type,
    language: subject.language,
    others: subject.others.map(person => Name(person)),
  })
}

pub fn complaint_about(id: CallId) -> Event {
  :complaint(ComplaintReport { call: id, reason: "rude" })
}

pub fn review_of(
  purpose: Purpose,
  id: CallId,
  reviewer: Name,
  score: Score,
  agent: Name? = none,
) -> Event {
  :review(ReviewReport { purpose, call: id, reviewer, score, agent })
}
