// The loop that owns the desk. Each round takes in what has happened, saves it, and then shows it.
import tasks
import ./archive { Archive }
import ./calls { CallId }
import ./cases { ScoreRefusal }
import ./config { Config }
import ./desk { Desk }
import ./events { Purpose }
import ./fetches { FetchBoard, Fetches, Finished, Outcome }
import ./folders { Folders }
import ./inbox { Batch, Inbox }
import ./reports
import ./roster { Roster }
import ./sample { CallRefusal }
import ./store { Store }

const poll_interval = 2s

// Time alone makes calls fall due and expire, so there's a round this often even with no news.
const quiet_interval = 1m

type Worker {
  desk: Desk,
  store: Store,
  inbox: Inbox,
  roster: Roster,
  folders: Folders,
  has_failed_fetch: Bool = false,
}

// Runs until the task is canceled, or with `once`, until there's nothing more to do for now.
// Returns false if a fetch failed, or an inbox file is still unread.
pub fn run(top: Path, terms: Config, source: Archive, once: Bool) -> Bool {
  claim never uses Desk.mark_unavailable except [Worker.take_fetches]
  claim never uses Inbox.remove except [Worker.round]

  places = Folders.open(top)
  var worker = Worker.open(top, terms, places)
  with Fetches = FetchBoard.new() {
    tasks.cancel_when(
      () => worker.watch(once),
      () => fetches.serve(terms.fetches, (purpose, id) => fetch(source, places, purpose, id)),
    )
  }

  not worker.has_failed_fetch and not worker.inbox.has_unreadable()
}

fn fetch(source: Archive, places: Folders, purpose: Purpose, id: CallId) -> Outcome {
  // A failure is never taken to mean that the recording is gone.
  claim (result is :gone(_)) == (Archive.fetch(id: id) returned false)

  asked = Clock.now()
  was_found = source.fetch(id, places.recording(purpose, id)) catch e {
    if not tasks.is_canceled() { Log.line("{id}: couldn't fetch the recording for now: {e}") }
    return :failed
  }

  if was_found { :saved } else { :gone(asked) }
}

fn Worker.watch(edit self, once: Bool) {
  // No week closes while a file that has been read could be read again.
  claim before Desk.close_expired_weeks(_, _) {
    after Inbox.read(_) returned _ { Inbox.remove returned _ }
  }

  started = Clock.monotonic()
  var next_round = started
  loop {
    listed_at = Clock.now()
    batches = @read_inbox()
    has_new_roster = @roster.reload()
    has_fetched = @take_fetches()
    if not batches.is_empty() or has_new_roster or has_fetched or Clock.monotonic() >= next_round {
      // With `once`, no retry ever falls due, so the run ends however broken the archive is.
      retry_by = if once { started } else { Clock.monotonic() }
      @round(batches, retry_by)

      // A week closes only once everything that came in time has been saved and has left the inbox.
      if not @inbox.has_unreadable() and @desk.close_expired_weeks(listed_at) {
        @round([], retry_by)
      }

      next_round = Clock.monotonic() + quiet_interval
    }

    if (once and Fetches.is_idle()) or tasks.sleep(poll_interval) is not :woke { return }
  }
}

fn Worker.open(top: Path, terms: Config, places: Folders) -> Worker {
  reviewers = Roster.open("{top}/reviewers.json")
  (saved, state) = store.open("{top}/saved", terms, Clock.now())
  var worker = Worker {
    desk: state,
    store: saved,
    inbox: Inbox.open(top),
    roster: reviewers,
    folders: places,
  }

  // If a crash interrupted a closing, finish it before any event can change that week.
  worker.finish_closed_weeks(Clock.now())
  worker
}

fn Worker.read_inbox(edit self) -> List<Batch> {
  @inbox.read(line => {
    changed = @desk.apply(events.parse(line) catch e { return "{e}" }, Clock.now()) catch refusal {
      return match refusal {
        CallRefusal(reason) => reason.message
        ScoreRefusal(reason) => reason.message
      }
    }

    if changed is some(call) { @store.stage(call) }
    none
  })
}

// Returns true if any fetch has ended.
fn Worker.take_fetches(edit self) -> Bool {
  // A call is given up only for the purpose whose own fetch found that it's gone.
  claim before Desk.mark_unavailable(_, purpose, id, asked) {
    any Fetches.take_finished() returned ended {
      ended.has(Finished { purpose, id, outcome: :gone(asked) })
    }
  }

  finished = Fetches.take_finished()
  for done in finished {
    match done.outcome {
      :saved => {}  // The round finds it on disk.
      :gone(asked) => @desk.mark_unavailable(done.purpose, done.id, asked)
      :failed => @has_failed_fetch = true
    }
  }

  not finished.is_empty()
}

fn Worker.round(edit self, batches: [Batch], retry_by: MonotonicTime) {
  // Nothing leaves the inbox, and nobody is shown anything, until it's saved.
  claim before Inbox.remove(_, _) { Store.commit returned _ }
  claim before Folders.publish_queues(_, _) { Store.commit returned _ }
  claim before Folders.publish_week(_, _, _) { Store.commit returned _ }

  // A week's sheets count no review that a report so far has ruled out.
  claim before reports.for_week(state, _, _) { state.is_current(old @roster.reviewers) }

  now = Clock.now()
  on_disk = Map.of(Purpose.all, purpose => (purpose, @folders.on_disk(purpose)))
  for purpose in Purpose.all {
    @desk.advance(purpose, now, @roster.reviewers, on_disk[purpose])
  }

  @store.commit(@desk)
  @inbox.remove(batches)
  @finish_closed_weeks(now)
  @publish(now)
  for purpose, ids in on_disk { @tend_recordings(purpose, ids, now, retry_by) }
}

fn Worker.finish_closed_weeks(edit self, now: Moment) {
  claim if (old @desk).is_current(old @roster.reviewers) { @desk.is_current(@roster.reviewers) }

  // A week's calls are deleted only once its final sheets are out.
  claim before Store.forget(_, closed) { Folders.publish_week(week: closed) returned _ }

  for week in @store.weeks() {
    if not @desk.sample.is_closed(week) { continue }
    @folders.publish_week(week, reports.for_week(@desk, week, now))
    @store.forget(week)
    @desk.forget(week)
    Log.line("the week of {week} is final")
  }
}

fn Worker.publish(self, now: Moment) {
  proved require @desk.is_current(@roster.reviewers)

  @folders.publish_queues(reports.queues(@desk, @roster.reviewers, now))
  @folders.publish_report(reports.unmatched_complaints(@desk))
  for week in @store.weeks() {
    @folders.publish_week(week, reports.for_week(@desk, week, now))
  }
}

// Asks for the recordings that are missing, and deletes those that are scored, expired or no longer
// chosen.
fn Worker.tend_recordings(
  self,
  purpose: Purpose,
  on_disk: Set<CallId>,
  now: Moment,
  retry_by: MonotonicTime,
) {
  needed = @desk.open_calls(purpose, now).map(call => call.id)
  Fetches.want(purpose, needed.filter(id => not on_disk.has(id)), retry_by)
  @folders.remove_recordings(purpose, on_disk.difference(Set.of(needed)))
}
