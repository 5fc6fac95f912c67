// All of the worker's state, and every way in which it changes. It uses no files and no clock.
part proofs/desk

import ./calls { Call, CallId }
import ./cases { Reviewer }
import ./complaints { Complaints }
import ./events { Event, Purpose }
import ./sample { Sample }
import ./track { Track }
import ./weeks { Week }

pub type Desk { pub readonly sample: Sample, pub readonly complaints: Complaints }
  // No complaint or review is left for a forgotten call, where a late event could land unseen.
  claim @complaints.is_within(@sample.known)
  claim every method except [apply, forget] { identical(@sample.known, old @sample.known) }
  claim every method except [apply] { @sample.reviews.has_no_new_score(old @sample.reviews) }
  claim every method except [mark_unavailable] {
    @sample.reviews.has_no_new_loss(old @sample.reviews)
  }

pub fn Desk.new(take sample: Sample, take complaints: Complaints = Complaints.new()) -> Desk {
  complaints.drop_forgotten(sample.known)
  Desk { sample, complaints }
}

// Returns the call that has to be saved, if the event added or corrected one.
pub fn Desk.apply(edit self, event: Event, now: Moment) -> Call? {
  // Neither a complaint nor its review touches the sample.
  claim if event is :complaint(_) { identical(@sample, old @sample) }
  claim if event is :review(review) and review.purpose is :complaint {
    identical(@sample, old @sample)
  }

  // A sampled call's score comes only from a random review of that call.
  claim every id: CallId {
    if succeeds and event is :review(review) and review.purpose is :sample and review.call == id {
      @sample.reviews.score(id) == review.score
    } else {
      @sample.reviews.score(id) == (old @sample.reviews).score(id)
    }
  }

  // A review that names an agent is never taken as another agent's.
  claim if succeeds and event is :review(review) and review.agent is some(name) {
    @reviews(review.purpose).cases.get(review.call) is some(case)
      and case.call.agent == name.lower_ascii()
  }

  // What's known of the calls is what all the accepted reports have said.
  claim if fails or event is not :call(_) { identical(@sample.known, old @sample.known) }
  claim every earlier: List<Call> {
    if succeeds and event is :call(report) and (old @sample.known).sums_up(earlier) {
      @sample.known.sums_up(earlier + [report.call()])
    }
  }

  // No change to a call goes unsaved.
  claim if succeeds and result is none { identical(@sample.known.calls, old @sample.known.calls) }
  claim if succeeds and result is some(changed) {
    event is :call(report) and @sample.known.calls.get(report.id) == changed
  }

  match event {
    :call(report) => if @sample.add_call(report.call(), now) {
      return @sample.known.call(report.id)
    }
    :complaint(report) => @complaints.file(report.call, report.reason, now)
    :review(report) => {
      reviewer = calls.to_code(report.reviewer)
      agent = report.agent.map(name => calls.to_code(name))
      match report.purpose {
        :sample => @sample.take_score(report.call, reviewer, report.score, agent)
        :complaint => @complaints.take_score(report.call, reviewer, report.score, agent)
      }
    }
  }

  none
}

pub fn Desk.mark_unavailable(edit self, purpose: Purpose, id: CallId, asked: Moment) {
  claim if purpose is :complaint { identical(@sample, old @sample) }
  claim every other: CallId {
    other == id or @sample.reviews.cases.get(other) == (old @sample.reviews).cases.get(other)
  }

  match purpose {
    :sample => @sample.mark_unavailable(id, asked)
    :complaint => @complaints.mark_unavailable(id, asked, @sample.known)
  }
}

// Assigns the reviews that have become possible. `on_disk` has the recordings for this purpose.
pub fn Desk.advance(
  edit self,
  purpose: Purpose,
  now: Moment,
  roster: [Reviewer],
  on_disk: Set<CallId>,
) {
  claim if purpose is :complaint { identical(@sample, old @sample) }

  claim if purpose is :sample { identical(@complaints, old @complaints) }
  claim @reviews(purpose).is_current(@sample.known, roster)

  match purpose {
    :sample => @sample.advance(now, roster, on_disk)
    :complaint => @complaints.advance(@sample.known, @sample.config, now, roster, on_disk)
  }
}

// Returns the calls whose recordings are needed now, in the order that they expire.
pub fn Desk.open_calls(self, purpose: Purpose, now: Moment) -> List<Call> {
  claim @sample.known.has_all(result)
  claim every call in result { @reviews(purpose).score(call.id) is none }

  match purpose {
    :sample => @sample.open_calls(now)
    :complaint => @complaints.open_calls(@sample.known, @sample.config, now)
  }
}

pub fn Desk.reviews(self, purpose: Purpose) -> read Track {
  match purpose {
    :sample => @sample.reviews
    :complaint => @complaints.reviews
  }
}

// An event can leave a case behind, until the next `advance` for its purpose.
pub spec fn Desk.is_current(self, roster: [Reviewer]) -> Bool {
  @sample.reviews.is_current(@sample.known, roster)
    and @complaints.reviews.is_current(@sample.known, roster)
}

pub fn Desk.close_expired_weeks(edit self, now: Moment) -> Bool { @sample.close_expired_weeks(now) }

pub fn Desk.forget(edit self, week: Week) {
  claim every roster: List<Reviewer> {
    if (old self).is_current(roster) { @is_current(roster) }
  }

  @sample.forget(week)  // allow(slow-guard): it runs once a week
  @complaints.drop_forgotten(@sample.known)
}
