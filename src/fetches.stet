// The downloads that the worker wants, shared between its loop and the tasks that carry them out.
import backoff
import tasks
import ./calls { CallId }
import ./events { Purpose }

// `failed` says nothing about the recording, so it's tried again.
pub type Outcome = saved | gone(asked: Moment) | failed
pub data Finished { purpose: Purpose, id: CallId, outcome: Outcome }

const wanted = tasks.Notify.new()

pub shared port Fetches = FetchBoard { want, next, finish, take_finished, is_idle }

data Retry { failures: Int, due: MonotonicTime }

// A fetch is `started` until the loop has taken its outcome, so that it can't be begun twice.
data Lane {
  waiting: Deque<CallId> = Deque(),
  started: Set<CallId> = Set(),
  retries: Map<CallId, Retry> = Map(),
}

// Each purpose has its own lane, so that a flood of complaints can't make sampled calls expire.
pub type FetchBoard { lanes: Map<Purpose, Lane>, outcomes: List<Finished> = [] }

pub fn FetchBoard.new() -> FetchBoard {
  FetchBoard { lanes: Map.of(Purpose.all, purpose => (purpose, Lane {})) }
}

// Replaces what's waiting. A fetch that has failed is included if its retry is due by `retry_by`.
fn FetchBoard.want(edit self, purpose: Purpose, ids: [CallId], retry_by: MonotonicTime) {
  edit lane = @lanes[purpose]
  still_wanted = Set.of(ids)
  lane.retries.retain((id, _) => still_wanted.has(id))
  lane.waiting = Deque()

  // Those that have failed least go first, or a few that always hang would take every turn.
  for id in ids.sorted_by(id => lane.retries.get(id)?.failures else 0) {
    is_resting = lane.retries.get(id) is some(retry) and retry.due > retry_by
    if not is_resting and not lane.started.has(id) { lane.waiting.push_back(id) }
  }

  wanted.wake_all()
}

fn FetchBoard.next(edit self, purpose: Purpose) -> CallId? {
  edit lane = @lanes[purpose]
  id = try lane.waiting.pop_front()
  lane.started.add(id)
  id
}

fn FetchBoard.finish(edit self, done: Finished, now: MonotonicTime) {
  if done.outcome is :failed {
    edit retry =
      @lanes[done.purpose].retries.get_or_insert(done.id, Retry { failures: 0, due: now })
    retry.failures += 1
    retry.due = now + backoff.delay_after(retry.failures, 30s, 30m)
  }

  @outcomes.push(done)
}

fn FetchBoard.take_finished(edit self) -> List<Finished> {
  for done in @outcomes { @lanes[done.purpose].started.swap_remove(done.id) }
  replace(edit @outcomes, [])
}

fn FetchBoard.is_idle(self) -> Bool {
  @lanes.all((_, lane) => lane.waiting.is_empty() and lane.started.is_empty())
}

// Carries out the wanted fetches, `per_lane` at a time in each lane, until the task is canceled.
pub fn serve(per_lane: Size, fetch: concurrent fn(Purpose, CallId) -> Outcome) {
  _ = tasks.map(Purpose.all, purpose => tasks.each_index(per_lane, _ => {
    while wanted.wait_for_item(() => Fetches.next(purpose)) is :ok(id) {
      outcome = fetch(purpose, id)
      Fetches.finish(Finished { purpose, id, outcome }, Clock.monotonic())

      // An archive that's down shouldn't be asked for the whole backlog at once.
      if outcome is :failed and tasks.sleep(1s) is not :woke { break }
    }
  }))
}
