// The calls that are reviewed because someone complained. This module only reads the register.
import bytes { Bytes }
import ./calls { Call, CallId, StaffId }
import ./cases { Reviewer, Score }
import ./config { Config }
import ./register { Register }
import ./track { Track }

// All the complaints about one call share a review. A complaint may arrive before its call does,
// and `is_matched` tells that from one whose call has come and since been forgotten.
pub data Complaint { received: Moment, reasons: List<Text> = [], is_matched: Bool = false }

pub type Complaints {
  pub readonly filed: Map<CallId, Complaint> = Map(),
  pub readonly reviews: Track = Track.new(),
}

pub Complaints is Bytes

pub fn Complaints.new() -> Complaints { Complaints {} }

pub spec fn Complaints.is_within(self, known: Register) -> Bool {
  @reviews.is_within(known)
    and every id, complaint in @filed { known.calls.has(id) or not complaint.is_matched }
}

pub fn Complaints.file(edit self, id: CallId, reason: Str, now: Moment) {
  @filed.get_or_insert(id, Complaint { received: now }).reasons.push_unique(reason)
}

pub fn Complaints.take_score(
  edit self,
  id: CallId,
  from: StaffId,
  score: Score,
  agent: StaffId? = none,
) {
  @reviews.take_score(id, from, score, agent)
}

pub fn Complaints.mark_unavailable(edit self, id: CallId, asked: Moment, known: Register) {
  if known.calls.get(id) is some(call) { @reviews.mark_unavailable(call, asked) }
}

// Returns the calls with complaints, the oldest first.
pub fn Complaints.flagged(self, known: Register) -> List<Call> {
  @filed.keys()
    .filter(id => known.calls.has(id))
    .map(id => copy known.call(id))
    .sorted_by(call => (call.ended, call.id[..]))
}

// A complaint doesn't wait for the end of the week.
pub fn Complaints.open_calls(self, known: Register, terms: Config, now: Moment) -> List<Call> {
  claim known.has_all(result)
  claim every call in result { @reviews.score(call.id) is none }

  @flagged(known).filter(call => {
    config.is_archived(call, now)
      and @reviews.status(call.id, terms.has_expired(call, now)).is_open()
  })
}

pub fn Complaints.advance(
  edit self,
  known: Register,
  terms: Config,
  now: Moment,
  roster: [Reviewer],
  on_disk: Set<CallId>,
) {
  claim @reviews.is_current(known, roster)
  claim if (old self).is_within(known) { @is_within(known) }

  for id in @filed.keys() {
    if known.calls.has(id) { @filed[id].is_matched = true }
  }

  // A call ends before its complaint comes, so one that's waited this long has no recording left.
  @filed.retain((id, complaint) => known.calls.has(id) or now < terms.expiry(complaint.received))

  @reviews.refresh(known, roster)
  @reviews.assign(@open_calls(known, terms, now), on_disk, roster)
}

pub fn Complaints.drop_forgotten(edit self, known: Register) {
  claim @is_within(known)

  @filed.retain((id, complaint) => known.calls.has(id) or not complaint.is_matched)
  @reviews.drop_forgotten(known)
}
