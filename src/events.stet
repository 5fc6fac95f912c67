// The stream's format: a JSON object on each line, whose "type" says what it reports.
import json { Json }
import ./calls { Call, CallId, CallType, Name }
import ./cases { Score }

// Why a call was chosen for review.
pub type Purpose = sample | complaint

pub type Event = call(CallReport) | complaint(ComplaintReport) | review(ReviewReport)

pub Event is Json { tag = :member("type") }

// `others` has no default, since leaving it out by mistake could let someone review their own call.
pub data CallReport {
  id: CallId,
  ended: Moment,
  agent: Name,
  call_type: CallType,
  language: Name,
  others: List<Name>,
}

pub data ComplaintReport { call: CallId, reason: Text }

pub data ReviewReport {
  purpose: Purpose,
  call: CallId,
  reviewer: Name,
  score: Score,
  agent: Name? = none,  // Whose work was scored, since a correction may change the call's agent.
}

// Other fields are skipped, so that the phone system can send its records as they are.
pub fn parse(line: [u8]) -> Event { json.decode_strict<Event>(line, ignores_unknown_names: true) }

pub fn CallReport.call(self) -> Call {
  claim result.id == @id and result.ended == @ended and result.call_type == @call_type.trim()
  claim result.agent == @agent.lower_ascii() and result.language == @language.lower_ascii()

  // Nobody whom the report names is dropped.
  claim every name in @others { calls.took_part(name.lower_ascii(), result) }

  agent = calls.to_code(@agent)
  Call {
    id: @id,
    ended: @ended,
    agent,
    call_type: @call_type.trim(),
    language: calls.to_code(@language),
    others: calls.others_among(@others.map(name => calls.to_code(name)), agent),
  }
}
