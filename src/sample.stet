// The random sample and its reviews. Nothing here knows of complaints.
import ./calls { Call, CallId, StaffId }
import ./cases { Reviewer, Score }
import ./config { Config }
import ./pool { Drawn, Entry }
import ./register { Register, Stratum }
import ./scores { Evidence }
import ./track { Status, Track }
import ./weeks { Week }

// The weeks before `open_from` are closed: all their recordings have expired, so their scores are
// final. It's saved, so that a week stays closed if the clock or the retention changes.
pub type Sample {
  pub readonly config: Config,
  pub readonly known: Register,
  pub readonly reviews: Track = Track.new(),
  pub readonly open_from: Moment,
}
  // Nothing is left of a forgotten call, where a late event could land unseen.
  claim @reviews.is_within(@known)

pub fn Sample.new(terms: Config, now: Moment) -> Sample {
  Sample { config: terms, known: Register.new(terms.seed), open_from: terms.open_from(now) }
}

pub fn Sample.restore(
  terms: Config,
  take known: Register,
  take reviews: Track,
  open_from: Moment,
) -> Sample {
  reviews.drop_forgotten(known)  // A week's calls leave the disk before its reviews do.
  Sample { config: terms, known, reviews, open_from }
}

pub table CallRefusal | message: Str {
  week_closed         | "that call's week is closed"
  in_the_future       | "that call ends more than a day from now"
}

// Returns false if the report said nothing new.
pub fn Sample.add_call(edit self, report: Call, now: Moment) -> Bool {
  // Any report of a call that's still open is taken, however early the leg that it's about.
  spec is_open = report.ended >= old @open_from
    or ((old @known).calls.get(report.id) is some(call) and call.ended >= old @open_from)
  claim succeeds == (is_open and report.ended <= now + 24h)
  claim if fails { identical(self, old self) }
  claim if succeeds and not result { identical(@known.calls, old @known.calls) }
  claim every earlier: List<Call> {
    if succeeds and (old @known).sums_up(earlier) { @known.sums_up(earlier + [report]) }
  }

  if report.ended > now + 24h { fail CallRefusal.in_the_future }
  if @known.merged(report).ended < @open_from { fail CallRefusal.week_closed }
  @known.add(report)
}

pub fn Sample.take_score(
  edit self,
  id: CallId,
  from: StaffId,
  score: Score,
  agent: StaffId? = none,
) {
  @reviews.take_score(id, from, score, agent)
}

pub fn Sample.mark_unavailable(edit self, id: CallId, asked: Moment) {
  if @known.calls.get(id) is some(call) { @reviews.mark_unavailable(call, asked) }
}

pub fn Sample.status(self, id: CallId, now: Moment) -> Status {
  claim (result is :unavailable) == @is_lost(id, now)
  claim (result is :scored) == (@reviews.score(id) is not none)

  has_expired = @known.calls.get(id) is some(call) and @config.has_expired(call, now)
  @reviews.status(id, has_expired)
}

// A recording is lost if the archive said so, or if it expired before it was fetched.
pub spec fn Sample.is_lost(self, id: CallId, now: Moment) -> Bool {
  if @reviews.cases.get(id) is some(case) { return case.stage is :unavailable }
  @known.calls.get(id) is some(call) and now >= call.ended + 24h * @config.retention_days
}

// A pool's sample is the front of its line, without the calls that are lost.
pub spec fn Sample.picks(self, stratum: Stratum, now: Moment) -> [Entry] {
  members = @known.pools.get(stratum) else return []
  members.line.filter(entry => not @is_lost(entry.call, now)).first_items(@config.calls_per_type)
}

pub data Selection { stratum: Stratum, calls: Size, drawn: Drawn }

pub spec fn Sample.is_right(self, selection: Selection, week: Week, now: Moment) -> Bool {
  selection.stratum.week == week
    and @known.pools.get(selection.stratum) is some(members)
    and selection.calls == members.line.size
    and selection.drawn.picked == @picks(selection.stratum, now)
}

// Returns what's drawn from each of a week's pools, by agent and then by call type. It's worked out
// afresh each time, so it can't depend on what was drawn before.
pub fn Sample.selections(self, week: Week, now: Moment) -> List<Selection> {
  claim every selection in result { @is_right(selection, week, now) }

  // Each of the week's pools is there once.
  claim every stratum, _ in @known.pools {
    if stratum.week == week { result.count(selection => selection.stratum == stratum) == 1 }
  }

  var found = List<Selection>()
  for stratum, members in @known.pools {
    invariant every selection in found { @is_right(selection, week, now) }
    invariant every other, _ in @known.pools {
      found.count(selection => selection.stratum == other)
        == if other.week == week and not _rest.has(other) { 1 } else { 0 }
    }

    if stratum.week != week { continue }
    drawn = members.draw(@config.calls_per_type, entry => @status(entry.call, now) is :unavailable)
    found.push(Selection { stratum, calls: members.line.size, drawn })
  }

  found.sort_by(selection => (selection.stratum.agent[..], selection.stratum.call_type[..]))
  found
}

// Returns the sampled calls that are due and have yet to be scored, the oldest first.
pub fn Sample.open_calls(self, now: Moment) -> List<Call> {
  claim @known.has_all(result)
  claim every call in result { @reviews.score(call.id) is none }

  var open = List<Call>()
  for week in @known.weeks() {
    invariant every due in open { @reviews.score(due.id) is none }

    for selection in @selections(week, now) {
      for entry in selection.drawn.picked {
        call = @known.call(entry.call)
        if @status(call.id, now).is_open() and @config.is_sample_due(call, now) { open.push(call) }
      }
    }
  }

  open.sort_by(call => (call.ended, call.id[..]))
  open
}

pub fn Sample.advance(edit self, now: Moment, roster: [Reviewer], on_disk: Set<CallId>) {
  claim @reviews.is_current(@known, roster)
  claim @reviews.has_no_new_score(old @reviews) and @reviews.has_no_new_loss(old @reviews)

  @reviews.refresh(@known, roster)
  @reviews.assign(@open_calls(now), on_disk, roster)
}

pub spec fn Sample.scores_of(self, entries: [Entry]) -> [Score] {
  entries.filter_map(entry => @reviews.score(entry.call))
}

// Says that each of the week's pools is in its agent's mix once, with all of its calls counted and
// just the scores of those that are picked, and that the mixes have nothing else.
pub spec fn Sample.are_mixes(
  self,
  mixes: Map<StaffId, List<Evidence>>,
  week: Week,
  now: Moment,
) -> Bool {
  @has_only_evidence(mixes, week, now) and every stratum, _ in @known.pools {
    if stratum.week == week { times_in(mixes, stratum) == 1 }
  }
}

spec fn times_in(mixes: Map<StaffId, List<Evidence>>, stratum: Stratum) -> Int {
  mix = mixes.get(stratum.agent) else return 0
  mix.count(kind => kind.call_type == stratum.call_type)
}

spec fn Sample.has_only_evidence(
  self,
  mixes: Map<StaffId, List<Evidence>>,
  week: Week,
  now: Moment,
) -> Bool {
  every agent, mix in mixes {
    every kind in mix {
      @is_evidence_of(kind, Stratum { week, agent, call_type: kind.call_type }, now)
    }
  }
}

spec fn Sample.is_evidence_of(self, kind: Evidence, stratum: Stratum, now: Moment) -> Bool {
  @known.pools.get(stratum) is some(members)
    and kind.calls == members.line.size
    and kind.scores == @scores_of(@picks(stratum, now))
}

// Returns what each agent's score for the week rests on, in the order of their ids.
pub fn Sample.mixes(self, week: Week, now: Moment) -> Map<StaffId, List<Evidence>> {
  claim @are_mixes(result, week, now)

  var found = Map<StaffId, List<Evidence>>()
  selections = @selections(week, now)
  for at, selection in selections {
    invariant @has_only_evidence(found, week, now)
    invariant every stratum, _ in @known.pools {
      if stratum.week == week {
        times_in(found, stratum) == selections[..at].count(done => done.stratum == stratum)
      }
    }

    found.get_or_insert(selection.stratum.agent, []).push(@evidence(selection))
  }

  found
}

// Only the calls that are picked count, and not one that was reviewed and then displaced.
pub fn Sample.evidence(self, selection: Selection) -> Evidence {
  claim result.call_type == selection.stratum.call_type and result.calls == selection.calls
  claim result.scores == @scores_of(selection.drawn.picked)

  Evidence {
    call_type: selection.stratum.call_type,
    calls: selection.calls,
    scores: selection.drawn.picked.filter_map(entry => @reviews.score(entry.call)),
  }
}

// Returns false if there were none to close.
pub fn Sample.close_expired_weeks(edit self, now: Moment) -> Bool {
  open_from = @config.open_from(now)
  if open_from <= @open_from { return false }
  @open_from = open_from
  true
}

pub fn Sample.is_closed(self, week: Week) -> Bool { weeks.end_of(week) <= @open_from }

pub fn Sample.forget(edit self, week: Week) {
  require @is_closed(week)

  @known.forget(week)
  @reviews.drop_forgotten(@known)
}

// The same seed and reports give the same sample, if the same recordings are lost.
pub proof fn same_calls_same_sample(
  a: Sample,
  b: Sample,
  sent: [Call],
  resent: [Call],
  now: Moment,
) {
  require a.known.seed == b.known.seed, a.config.calls_per_type == b.config.calls_per_type
  require a.known.sums_up(sent), b.known.sums_up(resent)
  require every report in sent { resent.has(report) }
  require every report in resent { sent.has(report) }
  require every id: CallId { a.is_lost(id, now) == b.is_lost(id, now) }

  claim every stratum: Stratum { a.picks(stratum, now) == b.picks(stratum, now) } by {
    if a.known.pools.get(stratum) is some(members) { same_are_left(a, b, members.line, now) }
  }

  register.arrival_order_is_forgotten(a.known, b.known, sent, resent)
}

proof fn same_are_left(a: Sample, b: Sample, line: [Entry], now: Moment) {
  require every entry in line { a.is_lost(entry.call, now) == b.is_lost(entry.call, now) }

  claim identical(
    line.filter(entry => not a.is_lost(entry.call, now)),
    line.filter(entry => not b.is_lost(entry.call, now)),
  )

  if not line.is_empty() { same_are_left(a, b, line[..line.size - 1], now) }
}
