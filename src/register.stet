// Every call of the weeks that are still open, sorted into pools.
part proofs/register

import ./calls { Call, CallId, CallType, StaffId }
import ./pool { Entry, Pool }
import ./weeks { Week }

pub data Stratum { week: Week, agent: StaffId, call_type: CallType }

// Only claims call these two. They're optional because a proof reads a call that panics as none.
pub fn right_stratum(call: Call) -> Stratum? {
  Stratum { week: weeks.week_of(call.ended), agent: call.agent, call_type: call.call_type }
}

pub fn right_entry(seed: Str, id: CallId) -> Entry? { pool.entry_for(seed, id) }

fn stratum_of(call: Call) -> Stratum {
  claim right_stratum(call) == result

  Stratum { week: weeks.week_of(call.ended), agent: call.agent, call_type: call.call_type }
}

// The calls that lose are kept too: they give the call mix, stand in for lost recordings, and may
// yet be complained about.
pub type Register {
  pub readonly seed: Text,
  pub readonly calls: Map<CallId, Call> = Map(),
  pub readonly pools: Map<Stratum, Pool> = Map(),
}
  // Each call stands in the pool of its week, agent and type, with its own ticket.
  claim every id, call in @calls {
    call.id == id
      and right_stratum(call) is some(stratum)
      and right_entry(@seed, id) is some(entry)
      and stands_in(@pools, stratum, entry)
  }
  // A pool has nothing else, and is never empty.
  claim every stratum, members in @pools {
    every entry in members.line {
      right_entry(@seed, entry.call) == entry
        and @calls.get(entry.call) is some(call)
        and right_stratum(call) == stratum
    }
  }
  claim none_is_empty(@pools)

// Says that the register knows just what these reports said: each call has the details of its
// report that ended last, and everyone whom any of its reports named.
pub spec fn Register.sums_up(self, reports: [Call]) -> Bool {
  (every report in reports { @calls.get(report.id) is some(call) and covers(call, report) })
    and every _, call in @calls { comes_from(call, reports) }
}

pub spec fn Register.has_all(self, some_calls: [Call]) -> Bool {
  every call in some_calls { @calls.get(call.id) == call }
}

pub spec fn covers(call: Call, report: Call) -> Bool {
  calls.outranks(call, report) and every person: StaffId {
    if calls.took_part(person, report) { calls.took_part(person, call) }
  }
}

spec fn comes_from(call: Call, reports: [Call]) -> Bool {
  (any report in reports { report.id == call.id and calls.same_details(report, call) })
    and every person: StaffId {
      if calls.took_part(person, call) {
        any report in reports { report.id == call.id and calls.took_part(person, report) }
      }
    }
}

spec fn none_is_empty(pools: Map<Stratum, Pool>) -> Bool {
  every _, members in pools { not members.line.is_empty() }
}

spec fn stands_in(pools: Map<Stratum, Pool>, stratum: Stratum, entry: Entry) -> Bool {
  pools.get(stratum) is some(members) and members.line.has(entry)
}

pub fn Register.new(seed: Str) -> Register {
  claim result.seed == seed and result.sums_up([])

  Register { seed }
}

pub fn Register.call(self, id: CallId) -> read Call {
  @calls.get(id) else panic("the call is registered")
}

// Returns the call as it would be known once this report was added.
pub fn Register.merged(self, report: Call) -> Call {
  if @calls.get(report.id) is some(known) { known.merged_with(report) } else { report }
}

// Returns false if the report said nothing new.
pub fn Register.add(edit self, report: Call) -> Bool {
  claim every earlier: List<Call> {
    if (old self).sums_up(earlier) { @sums_up(earlier + [report]) }
  }

  claim result or identical(@calls, old @calls)

  call = @merged(report)
  entry = pool.entry_for(@seed, call.id)
  if @calls.get(call.id) is some(known) {
    if known == call { return false }
    leave(edit @pools, stratum_of(known), entry)
  }

  join(edit @pools, stratum_of(call), entry)
  @calls[entry.call] = call
  prove every stratum, members in @pools {
    every other in members.line {
      stands_in(@pools, stratum, other)
        and if other.call == entry.call {
          other == entry and right_stratum(@calls[entry.call]) == stratum
        } else {
          stands_in(old @pools, stratum, other)
        }
    }
  }

  true
}

fn join(edit pools: Map<Stratum, Pool>, stratum: Stratum, entry: Entry) {
  claim every place: Stratum {
    every other: Entry {
      stands_in(pools, place, other)
        == (stands_in(old pools, place, other) or (place == stratum and other == entry))
    }
  }

  claim if none_is_empty(old pools) { none_is_empty(pools) }

  pools.get_or_insert(stratum, Pool.new()).add(entry)
}

fn leave(edit pools: Map<Stratum, Pool>, stratum: Stratum, entry: Entry) {
  claim every place: Stratum {
    every other: Entry {
      stands_in(pools, place, other)
        == (stands_in(old pools, place, other) and not (place == stratum and other == entry))
    }
  }

  claim if none_is_empty(old pools) { none_is_empty(pools) }

  pools[stratum].remove(entry)
  if pools[stratum].line.is_empty() { _ = pools.swap_remove(stratum) }
}

pub fn Register.weeks(self) -> List<Week> {
  Set.of(@pools.map((stratum, _) => stratum.week)).keys().sorted()
}

pub fn Register.forget(edit self, week: Week) {
  claim every reports: List<Call> {
    if (old self).sums_up(reports) { @sums_up(reports.filter(report => @calls.has(report.id))) }
  }

  // It forgets that week's calls, and leaves the others as they were.
  claim every id, call in @calls { (old @calls).get(id) == call }
  claim every id, call in old @calls {
    right_stratum(call) is some(home) and @calls.has(id) == (home.week != week)
  }

  for stratum, members in @pools {
    invariant every id, call in @calls { (old @calls).get(id) == call }
    invariant every id, call in old @calls {
      right_stratum(call) is some(home) and @calls.has(id) == (home.week != week or _rest.has(home))
    }

    if stratum.week == week { remove_calls(edit @calls, members.line) }
  }

  @pools.retain((stratum, _) => stratum.week != week)
}

fn remove_calls(edit known: Map<CallId, Call>, entries: [Entry]) {
  claim every id, call in known { (old known).get(id) == call }
  claim every id, _ in old known { known.has(id) == entries.all(entry => entry.call != id) }

  for entry in entries { _ = known.swap_remove(entry.call) }
}

// The same seed and reports give the same calls, people and pools, in any order and with any
// repeats.
pub proof fn arrival_order_is_forgotten(a: Register, b: Register, sent: [Call], resent: [Call]) {
  require a.seed == b.seed, a.sums_up(sent), b.sums_up(resent)
  require every report in sent { resent.has(report) }
  require every report in resent { sent.has(report) }

  claim every id, call in a.calls {
    b.calls.get(id) is some(other) and calls.same_details(call, other) and every person: StaffId {
      calls.took_part(person, call) == calls.took_part(person, other)
    }
  }

  claim every stratum: Stratum { identical(a.pools.get(stratum), b.pools.get(stratum)) } by {
    calls_decide_the_pools(a, b, stratum)
  }

  knows_as_much(a, b, sent, resent)
  knows_as_much(b, a, resent, sent)
}
