// The lemmas behind `arrival_order_is_forgotten`.
part of register

proof fn knows_as_much(a: Register, b: Register, all: [Call], part: [Call]) {
  require a.sums_up(all), b.sums_up(part)
  require every report in part { all.has(report) }

  claim every id, call in b.calls { a.calls.get(id) is some(own) and covers(own, call) }
}

// Two registers that know the same calls have the same line in every pool.
proof fn calls_decide_the_pools(a: Register, b: Register, stratum: Stratum) {
  require a.seed == b.seed, a.has_calls_of(b), b.has_calls_of(a)

  claim identical(a.pools.get(stratum), b.pools.get(stratum))

  has_entries_of(a, b, stratum)
  has_entries_of(b, a, stratum)
  if a.pools.get(stratum) is some(first) { prove stands_in(a.pools, stratum, first.line[0]) }
  if b.pools.get(stratum) is some(second) { prove stands_in(b.pools, stratum, second.line[0]) }
  if a.pools.get(stratum) is some(first) and b.pools.get(stratum) is some(second) {
    pool.history_is_forgotten(first, second)
  }
}

spec fn Register.has_calls_of(self, other: Register) -> Bool {
  every id, call in other.calls {
    @calls.get(id) is some(own) and calls.same_details(own, call)
  }
}

proof fn has_entries_of(a: Register, b: Register, stratum: Stratum) {
  require a.seed == b.seed, a.has_calls_of(b)

  claim every entry: Entry {
    if stands_in(b.pools, stratum, entry) { stands_in(a.pools, stratum, entry) }
  }
}
