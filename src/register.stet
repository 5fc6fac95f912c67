// Every call of the weeks that are still open, sorted into pools.
import ./calls { Call, CallId, CallType, StaffId }
import ./pool { Entry, Pool }
import ./weeks { Week }

pub data Stratum { week: Week, agent: StaffId, call_type: CallType }

// Only claims call these two. They're optional because a proof reads a call that panics as none.
pub fn right_stratum(call: Call) -> Stratum? {
  Stratum { week: weeks.week_of(call.ended), agent: call.agent, call_type: call.call_type }
}

pub fn right_entry(seed: Str, id: CallId) -> Entry? { pool.entry_for(seed, id) }

fn stratum_of(call: Call) -> Stratum {
  claim right_stratum(call) == result

  Stratum { week: weeks.week_of(call.ended), agent: call.agent, call_type: call.call_type }
}

// The calls that lose are kept too: they give the call mix, stand in for lost recordings, and may
// yet be complained about.
pub type Register {
  pub readonly seed: Text,
  pub readonly calls: Map<CallId, Call> = Map(),
  pub readonly pools: Map<Stratum, Pool> = Map(),
}
  // Each call stands in the pool of its week, agent and type, with its own ticket.
  claim every id, call in @calls {
    call.id == id
      and right_stratum(call) is some(stratum)
      and right_entry(@seed, id) is some(entry)
      and stands_in(@pools, stratum, entry)
  }
  // A pool has nothing else, and is never empty.
  claim every stratum, members in @pools {
    every entry in members.line {
      right_entry(@seed, entry.call) == entry
        and @calls.get(entry.call) is some(call)
        and right_stratum(call) == stratum
    }
  }
  claim none_is_empty(@pools)

spec fn none_is_empty(pools: Map<Stratum, Pool>) -> Bool {
  every _, members in pools { not members.line.is_empty() }
}

spec fn stands_in(pools: Map<Stratum, Pool>, stratum: Stratum, entry: Entry) -> Bool {
  pools.get(stratum) is some(members) and members.line.has(entry)
}

pub fn Register.new(seed: Str) -> Register { Register { seed } }

pub fn Register.call(self, id: CallId) -> read Call {
  @calls.get(id) else panic("the call is registered")
}

// Returns the call as it would be known once this report was added.
pub fn Register.merged(self, report: Call) -> Call {
  if @calls.get(report.id) is some(known) { known.merged_with(report) } else { report }
}

// Returns false if the report said nothing new.
pub fn Register.add(edit self, report: Call) -> Bool {
  call = @merged(report)
  entry = pool.entry_for(@seed, call.id)
  if @calls.get(call.id) is some(known) {
    if known == call { return false }
    leave(edit @pools, stratum_of(known), entry)
  }

  join(edit @pools, stratum_of(call), entry)
  @calls[entry.call] = call
  prove every stratum, members in @pools {
    every other in members.line {
      stands_in(@pools, stratum, other)
        and if other.call == entry.call {
          other == entry and right_stratum(@calls[entry.call]) == stratum
        } else {
          stands_in(old @pools, stratum, other)
        }
    }
  }

  true
}

fn join(edit pools: Map<Stratum, Pool>, stratum: Stratum, entry: Entry) {
  claim every place: Stratum {
    every other: Entry {
      stands_in(pools, place, other)
        == (stands_in(old pools, place, other) or (place == stratum and other == entry))
    }
  }

  claim if none_is_empty(old pools) { none_is_empty(pools) }

  pools.get_or_insert(stratum, Pool.new()).add(entry)
}

fn leave(edit pools: Map<Stratum, Pool>, stratum: Stratum, entry: Entry) {
  claim every place: Stratum {
    every other: Entry {
      stands_in(pools, place, other)
        == (stands_in(old pools, place, other) and not (place == stratum and other == entry))
    }
  }

  claim if none_is_empty(old pools) { none_is_empty(pools) }

  pools[stratum].remove(entry)
  if pools[stratum].line.is_empty() { _ = pools.swap_remove(stratum) }
}

pub fn Register.weeks(self) -> List<Week> {
  Set.of(@pools.map((stratum, _) => stratum.week)).keys().sorted()
}

pub fn Register.forget(edit self, week: Week) {
  // It forgets that week's calls, and leaves the others as they were.
  claim every id, call in @calls { (old @calls).get(id) == call }
  claim every id, call in old @calls {
    right_stratum(call) is some(home) and @calls.has(id) == (home.week != week)
  }

  for stratum, members in @pools {
    invariant every id, call in @calls { (old @calls).get(id) == call }
    invariant every id, call in old @calls {
      right_stratum(call) is some(home) and @calls.has(id) == (home.week != week or _rest.has(home))
    }

    if stratum.week == week { remove_calls(edit @calls, members.line) }
  }

  @pools.retain((stratum, _) => stratum.week != week)
}

fn remove_calls(edit known: Map<CallId, Call>, entries: [Entry]) {
  claim every id, call in known { (old known).get(id) == call }
  claim every id, _ in old known { known.has(id) == entries.all(entry => entry.call != id) }

  for entry in entries { _ = known.swap_remove(entry.call) }
}

// Two registers that know the same calls have the same line in every pool.
pub proof fn calls_decide_the_pools(a: Register, b: Register, stratum: Stratum) {
  require a.seed == b.seed, a.has_calls_of(b), b.has_calls_of(a)

  claim identical(a.pools.get(stratum), b.pools.get(stratum))

  has_entries_of(a, b, stratum)
  has_entries_of(b, a, stratum)
  if a.pools.get(stratum) is some(first) { prove stands_in(a.pools, stratum, first.line[0]) }
  if b.pools.get(stratum) is some(second) { prove stands_in(b.pools, stratum, second.line[0]) }
  if a.pools.get(stratum) is some(first) and b.pools.get(stratum) is some(second) {
    pool.history_is_forgotten(first, second)
  }
}

pub spec fn Register.has_calls_of(self, other: Register) -> Bool {
  every id, call in other.calls {
    @calls.get(id) is some(own) and calls.same_details(own, call)
  }
}

proof fn has_entries_of(a: Register, b: Register, stratum: Stratum) {
  require a.seed == b.seed, a.has_calls_of(b)

  claim every entry: Entry {
    if stands_in(b.pools, stratum, entry) { stands_in(a.pools, stratum, entry) }
  }
}
