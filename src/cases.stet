// The review of one call, and who may carry it out.
import bytes { Bytes }
import ./calls { Call, Language, StaffId }

pub data Reviewer { id: StaffId, languages: List<Language> }

pub fn Reviewer.may_review(self, call: Call) -> Bool {
  @languages.has(call.language) and not call.involves(@id)
}

pub type Score = Int where 0 <= it <= 100
pub type Stage = fetched | assigned(Reviewer) | scored(Reviewer, Score) | unavailable

pub fn Stage.reviewer(self) -> read Reviewer? {
  match self {
    :assigned(reviewer) | :scored(reviewer, _) => reviewer
    :fetched | :unavailable => none
  }
}

// A score that no longer stands is remembered, since its line may be sent or read again.
pub data VoidScore { reviewer: StaffId, score: Score }

// A case is opened once the archive has given the call's recording, or said that it has none.
pub type Case {
  pub readonly call: Call,
  pub readonly stage: Stage,
  pub readonly void_scores: List<VoidScore> = [],
}
  // Nobody reviews a call that they took part in, or one in a language that they don't speak.
  claim if @stage is :assigned(reviewer) | :scored(reviewer, _) {
    reviewer.id != @call.agent
      and not @call.others.has(reviewer.id)
      and reviewer.languages.has(@call.language)
  }
  claim every method {
    every void in old @void_scores { @void_scores.has(void) }
  }

pub Case is Bytes

pub fn Case.fetched(call: Call) -> Case { Case { call, stage: :fetched } }
pub fn Case.unavailable(call: Call) -> Case { Case { call, stage: :unavailable } }

// A recording that's gone no longer matters once it's scored.
pub fn Case.give_up(edit self) {
  if @stage is not :scored(_, _) { @stage = :unavailable }
}

// The archive may have lacked the recording only because the call was still going on. A void score
// shows that it had it once.
pub fn Case.may_have_asked_too_soon(self, corrected: Call) -> Bool {
  @stage is :unavailable and corrected.ended > @call.ended and @void_scores.is_empty()
}

// Says that whoever has this case waiting is still listed, and with the call's language.
pub spec fn Case.fits(self, roster: [Reviewer]) -> Bool {
  if @stage is :assigned(reviewer) {
    any listed in roster {
      listed.id == reviewer.id and listed.languages.has(@call.language)
    }
  }
}

// How many reviews someone has waiting, and how many they've been given in all.
pub data Load { waiting: Int = 0, total: Int = 0 }

// Gives a fetched call to the least busy of those who may review it. Someone whose score for it is
// void comes last, since the same score from them would look like a repeat.
pub fn Case.assign(edit self, roster: [Reviewer], loads: Map<StaffId, Load>) {
  claim @call == old @call
  claim if (old self).fits(roster) { @fits(roster) }
  claim @stage == old @stage or (old @stage is :fetched and @stage is :assigned(_))

  // A call is left waiting only if nobody on the roster may review it.
  claim if @stage is :fetched {
    every reviewer in roster {
      reviewer.id == @call.agent
        or @call.others.has(reviewer.id)
        or not reviewer.languages.has(@call.language)
    }
  }

  if @stage is not :fetched { return }
  candidates = roster.filter(reviewer => reviewer.may_review(@call))
  chosen = candidates.min_by(reviewer => {
    load = loads.get(reviewer.id) else Load {}
    has_void_score = @void_scores.any(void => void.reviewer == reviewer.id)
    (has_void_score, load.waiting, load.total, reviewer.id[..])
  })

  if chosen is some(reviewer) { @stage = :assigned(reviewer) }
}

// Takes up what's now known of the call and the roster. A score stands after its reviewer has left,
// but not if it was for another agent, or from someone who shouldn't have given it.
pub fn Case.refresh(edit self, call: Call, roster: [Reviewer]) {
  claim @call == call and @fits(roster)

  claim @stage == old @stage or @stage is :fetched

  // A score either stands for the same agent, or is remembered as void.
  claim if old @stage is :scored(reviewer, score) {
    (@stage == old @stage and call.agent == old @call.agent)
      or (@stage is :fetched and @void_scores.has(VoidScore { reviewer: reviewer.id, score }))
  }

  claim if old @stage is :scored(_, _) and call == old @call { @stage == old @stage }

  still_stands = match @stage {
    :assigned(reviewer) => reviewer.may_review(call)
      and roster.any(listed => listed.id == reviewer.id and listed.may_review(call))
    :scored(reviewer, _) => reviewer.may_review(call) and call.agent == @call.agent
    :fetched | :unavailable => true
  }

  if not still_stands {
    if @stage is :scored(reviewer, score) {
      @void_scores.push(VoidScore { reviewer: reviewer.id, score })
    }

    @stage = :fetched
  }

  if @call != call { @call = call }
}

pub table ScoreRefusal | message: Str {
  not_assigned         | "that review isn't assigned to this reviewer"
  already_scored       | "that review already has another score"
  other_agent          | "that review is of someone who isn't the call's agent"
  made_void            | "that score is void; to give it again, name the call's agent"
}

// Sending the same score again is harmless, so that a batch can be replayed after a crash. So
// one that was made void is taken for a repeat, unless it names the call's present `agent`.
pub fn Case.take_score(edit self, from: StaffId, score: Score, agent: StaffId? = none) {
  spec is_of_another = agent is some(named) and named != old @call.agent
  spec may_be_repeat = agent is none and (old @void_scores).has(VoidScore { reviewer: from, score })
  claim if old @stage is :assigned(reviewer) {
    succeeds == (reviewer.id == from and not is_of_another and not may_be_repeat)
  }

  claim if is_of_another or old @stage is :fetched | :unavailable { fails }
  claim if succeeds {
    @stage is :scored(reviewer, given) and reviewer.id == from and given == score
  }

  claim if fails or old @stage is :scored(_, _) { @stage == old @stage }

  if agent is some(named) and named != @call.agent { fail ScoreRefusal.other_agent }
  match @stage {
    :assigned(reviewer) if reviewer.id == from => {
      is_void = @void_scores.has(VoidScore { reviewer: from, score })
      if is_void and agent is none { fail ScoreRefusal.made_void }
      @stage = :scored(reviewer, score)
    }
    :scored(reviewer, given) if reviewer.id == from => {
      if given != score { fail ScoreRefusal.already_scored }
    }
    else => fail ScoreRefusal.not_assigned
  }
}
