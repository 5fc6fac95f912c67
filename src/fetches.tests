import sim
import ./helpers { Few }

fn ids(count: Size) -> List<CallId> { List.filled_by(count, i => "c{i}") }

test "a fetch isn't begun again until its outcome has been taken" {
  var board = FetchBoard.new()
  now = Clock.monotonic()
  board.want(:sample, ids(1), now)
  expect board.next(:complaint) is none and board.next(:sample) == "c0"

  board.finish(Finished { purpose: :sample, id: "c0", outcome: :saved }, now)
  board.want(:sample, ids(1), now)
  expect board.next(:sample) is none and not board.is_idle()
  expect board.take_finished().size == 1 and board.is_idle()
}

test "a failed fetch rests for twice as long each time" {
  var board = FetchBoard.new()
  now = Clock.monotonic()
  for rest in [30s, 1m, 2m] {
    board.finish(Finished { purpose: :sample, id: "c0", outcome: :failed }, now)
    _ = board.take_finished()
    board.want(:sample, ids(1), now + rest - 1ms)
    expect board.next(:sample) is none
    board.want(:sample, ids(1), now + rest)
    expect board.next(:sample) == "c0"
  }
}

test "each lane runs its own number at once, however full the other is"
    with Fetches = FetchBoard.new() {
  sim.set_max_delay(0ms)
  Fetches.want(:complaint, ids(100), Clock.monotonic())
  Fetches.want(:sample, ids(100), Clock.monotonic())
  done = tasks.cancel_when(
    () => {
      _ = tasks.sleep(25s)
      Fetches.take_finished()
    },
    () => serve(3, (_, _) => if tasks.sleep(10s) is :woke { :saved } else { :failed }),
  )

  for purpose in Purpose.all {
    expect done.filter(one => one.purpose == purpose).map(one => one.id).sorted() == ids(6)
  }
}

// The archive fails for a recording a few times, or always.
type Trouble = passing(Few) | lasting
type Troubles = List<Trouble> where it.size <= 20

test "every recording that can be had is fetched, however the others fail" (
  troubles: Troubles,
  is_slow: Bool,
) {
  var board = FetchBoard.new(), now = Clock.monotonic(), tries = Map<CallId, Int>()
  var missing = Map.of_pairs(List.filled_by(troubles.size, i => (CallId("c{i}"), troubles[i])))

  // This leaves time to try each of them three times, at ten minutes a try.
  deadline = now + 12h
  while now < deadline {
    board.want(:sample, missing.keys(), now)
    id = board.next(:sample)
    now += if is_slow and id is not none { 10m } else { 1m }
    if id is some(asked) {
      tries.increment(asked)
      has_come = missing[asked] is :passing(failures) and tries[asked] > failures
      if has_come { missing.retain((other, _) => other != asked) }
      outcome: Outcome = if has_come { :saved } else { :failed }
      board.finish(Finished { purpose: :sample, id: asked, outcome }, now)
      _ = board.take_finished()
    }
  }

  expect missing.all((_, trouble) => trouble is :lasting)
}
