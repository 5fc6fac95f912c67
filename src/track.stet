// A line of review work. The random sample has one and the complaints have another.
import bytes { Bytes }
import ./calls { Call, CallId, StaffId }
import ./cases { Case, Load, Reviewer, Score, ScoreRefusal }
import ./config
import ./register { Register }

// A case is kept when a late call pushes it out of the sample, since it may come back.
pub type Track { pub readonly cases: Map<CallId, Case> = Map() }

pub Track is Bytes

pub fn Track.new() -> Track { Track {} }

// Says that each case has its call as it's known now, and waits for nobody who has left.
pub spec fn Track.is_current(self, known: Register, roster: [Reviewer]) -> Bool {
  every id, case in @cases {
    if known.calls.get(id) is some(call) { case.call == call and case.fits(roster) }
  }
}

pub spec fn Track.is_within(self, known: Register) -> Bool {
  every id, _ in @cases { known.calls.has(id) }
}

// Says that no score has appeared or changed since `earlier`.
pub spec fn Track.has_no_new_score(self, earlier: Track) -> Bool {
  every id, _ in @cases { @score(id) is none or @score(id) == earlier.score(id) }
}

pub spec fn Track.is_given_up(self, id: CallId) -> Bool {
  @cases.get(id) is some(case) and case.stage is :unavailable
}

pub spec fn Track.has_no_new_loss(self, earlier: Track) -> Bool {
  every id, _ in @cases {
    if @is_given_up(id) { earlier.is_given_up(id) }
  }
}

// Where a chosen call stands. A `missed` call was fetched, but expired without a score.
pub type Status = not_fetched | needs_reviewer | in_review | scored | missed | unavailable

pub fn Status.is_open(self) -> Bool { self is :not_fetched | :needs_reviewer | :in_review }

pub fn Track.status(self, id: CallId, has_expired: Bool) -> Status {
  case = @cases.get(id) else return if has_expired { :unavailable } else { :not_fetched }
  match case.stage {
    :fetched => if has_expired { :missed } else { :needs_reviewer }
    :assigned(_) => if has_expired { :missed } else { :in_review }
    :scored(_, _) => :scored
    :unavailable => :unavailable
  }
}

pub fn Track.reviewer(self, id: CallId) -> read Reviewer? { (try @cases.get(id)).stage.reviewer() }

pub fn Track.score(self, id: CallId) -> Score? {
  if (try @cases.get(id)).stage is :scored(_, score) { score } else { none }
}

pub fn Track.take_score(
  edit self,
  id: CallId,
  from: StaffId,
  score: Score,
  agent: StaffId? = none,
) {
  edit case = @cases.get(id) else fail ScoreRefusal.not_assigned
  case.take_score(from, score, agent)
}

// Notes that the archive didn't have the recording when it was `asked`. That means nothing if a
// later leg has since shown that it was too soon.
pub fn Track.mark_unavailable(edit self, call: Call, asked: Moment) {
  if not config.is_archived(call, asked) { return }
  @cases.get_or_insert_by(call.id, () => Case.unavailable(call)).give_up()
}

pub fn Track.drop_forgotten(edit self, known: Register) {
  @cases.retain((id, _) => known.calls.has(id))
}

// Drops the cases of forgotten calls, and of those that have to be asked for again. Brings the rest
// up to date.
pub fn Track.refresh(edit self, known: Register, roster: [Reviewer]) {
  claim @is_current(known, roster) and @is_within(known)
  claim @has_no_new_score(old self) and @has_no_new_loss(old self)

  // A score is lost only if its call has been corrected or forgotten.
  claim every id, case in old @cases {
    if known.calls.get(id) == case.call { @score(id) == (old self).score(id) }
  }

  @cases.retain((id, case) => {
    known.calls.get(id) is some(call) and not case.may_have_asked_too_soon(call)
  })

  ids = @cases.keys()
  for at, id in ids {
    invariant every other, case in @cases {
      ids[at..].has(other) or (known.calls.get(other) == case.call and case.fits(roster))
    }

    invariant @has_no_new_score(old self) and @has_no_new_loss(old self)
    invariant every other, case in old @cases {
      if known.calls.get(other) == case.call {
        @cases.get(other) is some(kept)
          and kept.call == case.call
          and @score(other) == (old self).score(other)
      }
    }

    @cases[id].refresh(known.call(id), roster)
  }
}

// Finds reviewers for the open calls whose recordings are on disk. `open` is all the calls that
// are due for review and have yet to be scored.
pub fn Track.assign(edit self, open: [Call], on_disk: Set<CallId>, roster: [Reviewer]) {
  claim every id: CallId { @score(id) == (old self).score(id) }
  claim @has_no_new_loss(old self)
  claim every known: Register {
    if (old self).is_current(known, roster) and known.has_all(open) { @is_current(known, roster) }
  }

  claim every known: Register {
    if (old self).is_within(known) and known.has_all(open) { @is_within(known) }
  }

  var loads = @loads(open)
  for call in open {
    if not on_disk.has(call.id) { continue }
    edit case = @cases.get_or_insert_by(call.id, () => Case.fetched(call))
    if case.stage is not :fetched { continue }
    case.assign(roster, loads)
    if case.stage is :assigned(reviewer) {
      edit load = loads.get_or_insert(reviewer.id, Load {})
      load.waiting += 1
      load.total += 1
    }
  }
}

fn Track.loads(self, open: [Call]) -> Map<StaffId, Load> {
  var loads = Map<StaffId, Load>()
  for _, case in @cases {
    if case.stage.reviewer() is some(reviewer) {
      loads.get_or_insert(reviewer.id, Load {}).total += 1
    }
  }

  for call in open {
    if @reviewer(call.id) is some(reviewer) { loads[reviewer.id].waiting += 1 }
  }

  loads
}
