// The sheets that people read: each reviewer's queue, and each week's results.
import csv
import ./calls { Call, CallId, StaffId }
import ./cases { Reviewer }
import ./desk { Desk }
import ./events { Purpose }
import ./sample { Sample, Selection }
import ./scores { Evidence, Hundredths }
import ./weeks { Week }

pub data Sheet { name: Text, text: Text }

type Row = List<Text>

fn sheet(name: Str, header: Str, rows: [Row]) -> Sheet {
  var writer = csv.Writer.for_people(',', line_ending: :lf)
  writer.write_row(header.words().map(word => copy word))
  for row in rows { writer.write_row(row) }

  // Without a byte-order mark, Excel garbles Arabic.
  Sheet { name: "{name}.csv", text: "\u{feff}{writer.take_text()}" }
}

fn decimal(score: Hundredths?) -> Text {
  if score is some(units) { "{units / 100}.{(units % 100).zero_pad(2)}" } else { "" }
}

pub const recording_suffix: Str = ".wav"

pub fn recording_name(id: CallId) -> Text { "{id}{recording_suffix}" }

// No reviewer's id begins with an underscore.
const unassigned: Str = "_unassigned"

// Returns a sheet for each reviewer, and one of the calls that none of them may review.
pub fn queues(state: Desk, roster: [Reviewer], now: Moment) -> List<Sheet> {
  proved require state.is_current(roster)

  // Nobody's queue has a call that they took part in, or one in a language that they don't speak.
  // A call is listed as unassigned only if that rules out everyone.
  claim before sheet(owner, _, theirs) {
    every row in theirs { may_be_shown(row, owner, state, roster) }
  }

  var rows = Map<Text, List<Row>>()
  rows[unassigned] = []
  for reviewer in roster {
    invariant every _, theirs in rows { theirs.is_empty() }

    rows[reviewer.id] = []
  }

  for purpose in [Purpose.complaint, Purpose.sample] {
    invariant every name, theirs in rows {
      every shown in theirs { may_be_shown(shown, name, state, roster) }
    }

    reviews = state.reviews(purpose)
    for call in state.open_calls(purpose, now) {
      invariant every name, theirs in rows {
        every shown in theirs { may_be_shown(shown, name, state, roster) }
      }

      if not reviews.cases.has(call.id) { continue }
      owner: Text = if reviews.reviewer(call.id) is some(reviewer) {
        reviewer.id
      } else {
        // If someone may review it, it's only waiting for its recording to be fetched again.
        if roster.any(listed => listed.may_review(call)) { continue }
        unassigned
      }

      row = queue_row(state, purpose, call)
      prove reviews.is_current(state.sample.known, roster)
      prove state.sample.known.calls.get(call.id) == call
      prove reviews.cases[call.id].call == call and reviews.cases[call.id].fits(roster)
      prove reviews.cases[call.id].stage is not :scored(_, _)
      prove may_be_shown(row, owner, state, roster)
      rows[owner].push(row)
    }
  }

  header = "purpose call agent call_type language review_by recording complaint"
  rows.map((owner, theirs) => sheet(owner, header, theirs))
}

spec fn may_be_shown(row: Row, owner: Str, state: Desk, roster: [Reviewer]) -> Bool {
  any id, call in state.sample.known.calls { row.get(1) == id and belongs_to(call, owner, roster) }
}

spec fn belongs_to(call: Call, owner: Str, roster: [Reviewer]) -> Bool {
  (any listed in roster { listed.id == owner and qualifies(listed, call) })
    or (owner == unassigned and every listed in roster { not qualifies(listed, call) })
}

spec fn qualifies(person: Reviewer, call: Call) -> Bool {
  not calls.took_part(person.id, call) and person.languages.has(call.language)
}

// A random review doesn't mention any complaint about its call, which could color the score.
fn queue_row(state: Desk, purpose: Purpose, call: Call) -> Row {
  claim result.get(1) == call.id

  [
    purpose.name,
    call.id,
    call.agent,
    call.call_type,
    call.language,
    weeks.local_text(state.sample.config.expiry(call.ended)),
    "recordings/{purpose.name}/{recording_name(call.id)}",
    if purpose is :complaint { reasons(state, call.id) } else { "" },
  ]
}

fn reasons(state: Desk, id: CallId) -> Text {
  state.complaints.filed[id].reasons.sorted().join("; ")
}

// A week's draw isn't shown until it's over, or an agent could tell that their next calls are
// unlikely to be picked.
pub fn for_week(state: Desk, week: Week, now: Moment) -> List<Sheet> {
  // A published score rests on the agent's real calls, and the random reviews of those picked.
  claim before scores_sheet(drawn, _, mixes) {
    identical(drawn, state.sample) and state.sample.are_mixes(mixes, week, now)
  }

  var sheets: List<Sheet> = [complaints_sheet(state, week, now)]
  if now >= weeks.end_of(week) { sheets.append(sample_sheets(state.sample, week, now)) }
  sheets
}

fn sample_sheets(drawn: Sample, week: Week, now: Moment) -> List<Sheet> {
  selections = drawn.selections(week, now)
  [
    scores_sheet(drawn, week, drawn.mixes(week, now)),
    mix_sheet(drawn, selections),
    sample_sheet(drawn, selections, now),
  ]
}

fn scores_sheet(drawn: Sample, week: Week, mixes: Map<StaffId, List<Evidence>>) -> Sheet {
  // Each agent has one row, which begins with their weighted score and whether it's thin.
  claim before sheet(_, _, rows) {
    rows.size == mixes.size and every at, agent in mixes.entry_list() {
      shows_score(rows[at], agent.key, agent.value, drawn.config.min_reviews)
    }
  }

  lines = mixes.map((agent, mix) => score_row(drawn, week, agent, mix))
  sheet("scores", "agent score evidence reviews calls calls_of_reviewed_types status", lines)
}

spec fn shows_score(row: Row, agent: StaffId, mix: [Evidence], min_reviews: Int) -> Bool {
  right_score(mix, min_reviews) is some((score, is_thin))
    and row.get(0) == agent
    and row.get(1) == score
    and row.get(2) == if is_thin { "thin" } else { "enough" }
}

// Only claims call this. It's optional because a proof reads a call that panics as none.
fn right_score(mix: [Evidence], min_reviews: Int) -> (Text, Bool)? {
  (decimal(scores.weighted_score(mix)), scores.is_thin(mix, min_reviews))
}

fn score_row(drawn: Sample, week: Week, agent: StaffId, mix: [Evidence]) -> Row {
  claim shows_score(result, agent, mix, drawn.config.min_reviews)

  [
    agent,
    decimal(scores.weighted_score(mix)),
    if scores.is_thin(mix, drawn.config.min_reviews) { "thin" } else { "enough" },
    "{mix.sum(kind => kind.scores.size)}",
    "{mix.sum(kind => kind.calls)}",
    "{scores.reviewed_calls(mix)}",
    if drawn.is_closed(week) { "final" } else { "provisional" },
  ]
}

fn mix_sheet(drawn: Sample, selections: [Selection]) -> Sheet {
  var rows = List<Row>()
  for selection in selections {
    kind = drawn.evidence(selection)
    rows.push([
      selection.stratum.agent,
      kind.call_type,
      "{kind.calls}",
      "{selection.drawn.picked.size}",
      "{kind.scores.size}",
      decimal(kind.mean()),
    ])
  }

  sheet("mix", "agent call_type calls sampled reviews mean", rows)
}

fn sample_sheet(drawn: Sample, selections: [Selection], now: Moment) -> Sheet {
  var rows = List<Row>()
  for selection in selections {
    for entry in selection.drawn.picked + selection.drawn.passed_over {
      rows.push([
        selection.stratum.agent,
        selection.stratum.call_type,
        entry.call,
        entry.ticket.hex(16),
        drawn.status(entry.call, now).name,
        drawn.reviews.reviewer(entry.call)?.id else "",
        drawn.reviews.score(entry.call).map(score => "{score}") else "",
      ])
    }
  }

  sheet("sample", "agent call_type call ticket status reviewer score", rows)
}

fn complaints_sheet(state: Desk, week: Week, now: Moment) -> Sheet {
  var rows = List<Row>()
  reviews = state.complaints.reviews
  for call in state.complaints.flagged(state.sample.known) {
    if weeks.week_of(call.ended) != week { continue }
    rows.push([
      call.agent,
      call.call_type,
      call.id,
      reasons(state, call.id),
      reviews.status(call.id, state.sample.config.has_expired(call, now)).name,
      reviews.reviewer(call.id)?.id else "",
      reviews.score(call.id).map(score => "{score}") else "",
    ])
  }

  sheet("complaints", "agent call_type call complaint status reviewer score", rows)
}

// Lists the complaints whose calls haven't arrived, perhaps because of a mistyped id.
pub fn unmatched_complaints(state: Desk) -> Sheet {
  var rows = List<Row>()
  for id, complaint in state.complaints.filed {
    if complaint.is_matched { continue }
    rows.push([id, weeks.local_text(complaint.received), reasons(state, id)])
  }

  sheet("unmatched-complaints", "call received complaint", rows)
}
