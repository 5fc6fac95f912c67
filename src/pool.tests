fn pool_of(seed: Str, ids: [CallId]) -> Pool {
  var pool = Pool.new()
  for id in ids { pool.add(entry_for(seed, id)) }
  pool
}

fn ids_of(entries: [Entry]) -> Text { entries.map(entry => entry.call).join(" ") }

// This ticket comes from sha256sum.
expect entry_for("nile", "c1").ticket.hex(16) == "2010f5ba981c4412"

test "the lowest tickets win, and the next in line replaces one that's lost" {
  pool = pool_of("nile", ["c1", "c2", "c3", "c4", "c5", "c2"])
  expect ids_of(pool.line) == "c3 c5 c1 c2 c4"
  expect ids_of(pool.draw(2, _ => false).picked) == "c3 c5"

  drawn = pool.draw(2, entry => entry.call == "c3" or entry.call == "c4")
  expect ids_of(drawn.picked) == "c5 c1" and ids_of(drawn.passed_over) == "c3"
  expect pool.draw(9, _ => false).picked.size == 5 and pool.draw(2, _ => true).picked.is_empty()
}

test "equal tickets are ordered by id" {
  var pool = Pool.new()
  for id in each(["a", "b"], ["b", "a"]) { pool.add(Entry { ticket: 7, call: id }) }
  expect ids_of(pool.line) == "a b"
}

test "over many seeds, every call is picked about as often" {
  ids: List<CallId> = List.filled_by(10, i => "c{i}")
  var wins = Map<Text, Int>()
  for seed in 0..2000 {
    for entry in pool_of("{seed}", ids).draw(3, _ => false).picked { wins.increment(entry.call) }
  }

  // Each expects 600 wins, with a standard deviation of 20.
  expect wins.size == 10 and wins.all((_, count) => 520 <= count <= 680)
}
