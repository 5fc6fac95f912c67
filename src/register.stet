// Every call of the weeks that are still open, sorted into pools.
import ./calls { Call, CallId, CallType, StaffId }
import ./pool { Pool }
import ./weeks { Week }

pub data Stratum { week: Week, agent: StaffId, call_type: CallType }

fn stratum_of(call: Call) -> Stratum {
  Stratum { week: weeks.week_of(call.ended), agent: call.agent, call_type: call.call_type }
}

// Each call is in exactly one pool, and no pool is empty. The calls that lose are kept too: they
// give the call mix, stand in for lost recordings, and may yet be complained about.
pub type Register {
  seed: Text,
  pub readonly calls: Map<CallId, Call> = Map(),
  pub readonly pools: Map<Stratum, Pool> = Map(),
}

pub fn Register.new(seed: Str) -> Register { Register { seed } }

pub fn Register.call(self, id: CallId) -> read Call {
  @calls.get(id) else panic("the call is registered")
}

// Returns the call as it would be known once this report was added.
pub fn Register.merged(self, report: Call) -> Call {
  if @calls.get(report.id) is some(known) { known.merged_with(report) } else { report }
}

// Returns false if the report said nothing new.
pub fn Register.add(edit self, report: Call) -> Bool {
  call = @merged(report)
  entry = pool.entry_for(@seed, call.id)
  if @calls.get(call.id) is some(known) {
    if known == call { return false }
    stratum = stratum_of(known)
    @pools[stratum].remove(entry)
    if @pools[stratum].line.is_empty() { _ = @pools.swap_remove(stratum) }
  }

  @pools.get_or_insert(stratum_of(call), Pool.new()).add(entry)
  @calls[entry.call] = call
  true
}

pub fn Register.weeks(self) -> List<Week> {
  Set.of(@pools.map((stratum, _) => stratum.week)).keys().sorted()
}

pub fn Register.forget(edit self, week: Week) {
  for stratum, members in @pools {
    if stratum.week != week { continue }
    for entry in members.line { _ = @calls.swap_remove(entry.call) }
  }

  @pools.retain((stratum, _) => stratum.week != week)
}
