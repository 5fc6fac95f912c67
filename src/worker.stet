// The loop that owns the desk. Each round takes in what has happened, saves it, and then shows it.
import tasks
import ./calls { CallId }
import ./cases { ScoreRefusal }
import ./config { Config }
import ./desk { Desk }
import ./events { Purpose }
import ./folders { Folders }
import ./inbox { Batch, Inbox }
import ./reports
import ./roster { Roster }
import ./sample { CallRefusal }
import ./store { Store }

const poll_interval = 2s

// Time alone makes calls fall due and expire, so there's a round this often even with no news.
const quiet_interval = 1m

type Worker { desk: Desk, store: Store, inbox: Inbox, roster: Roster, folders: Folders }

// Runs until the task is canceled, or with `once`, until there's nothing more to do for now.
pub fn run(top: Path, terms: Config, once: Bool) {
  var worker = Worker.open(top, terms), next_round = Clock.monotonic()
  loop {
    batches = worker.read_inbox()
    has_new_roster = worker.roster.reload()
    if not batches.is_empty() or has_new_roster or Clock.monotonic() >= next_round {
      worker.round(batches)
      next_round = Clock.monotonic() + quiet_interval
    }

    if once or tasks.sleep(poll_interval) is not :woke { return }
  }
}

fn Worker.open(top: Path, terms: Config) -> Worker {
  reviewers = Roster.open("{top}/reviewers.json")
  (saved, state) = store.open("{top}/saved", terms, Clock.now())
  var worker = Worker {
    desk: state,
    store: saved,
    inbox: Inbox.open(top),
    roster: reviewers,
    folders: Folders.open(top),
  }

  // If a crash interrupted a closing, finish it before any event can change that week.
  worker.finish_closed_weeks(Clock.now())
  worker
}

fn Worker.read_inbox(edit self) -> List<Batch> {
  @inbox.read(line => {
    changed = @desk.apply(events.parse(line) catch e { return "{e}" }, Clock.now()) catch refusal {
      return match refusal {
        CallRefusal(reason) => reason.message
        ScoreRefusal(reason) => reason.message
      }
    }

    if changed is some(call) { @store.stage(call) }
    none
  })
}

fn Worker.round(edit self, batches: [Batch]) {
  now = Clock.now()
  on_disk = Map.of(Purpose.all, purpose => (purpose, @folders.on_disk(purpose)))
  for purpose, ids in on_disk { @desk.advance(purpose, now, @roster.reviewers, ids) }

  // Nothing leaves the inbox, and nobody is shown anything, until it's saved.
  @store.commit(@desk)
  @inbox.remove(batches)
  @finish_closed_weeks(now)
  @publish(now)
  for purpose, ids in on_disk { @tend_recordings(purpose, ids, now) }
}

fn Worker.finish_closed_weeks(edit self, now: Moment) {
  for week in @store.weeks() {
    if not @desk.sample.is_closed(week) { continue }
    @folders.publish_final(week, reports.for_week(@desk, week, now))
    @store.forget(week)
    @desk.forget(week)
    Log.line("the week of {week} is final")
  }
}

fn Worker.publish(self, now: Moment) {
  @folders.publish_queues(reports.queues(@desk, @roster.reviewers, now))
  @folders.publish_report(reports.unmatched_complaints(@desk))
  for week in @store.weeks() {
    @folders.publish_week(week, reports.for_week(@desk, week, now))
  }
}

// Deletes the recordings that are scored, expired or no longer chosen.
fn Worker.tend_recordings(self, purpose: Purpose, on_disk: Set<CallId>, now: Moment) {
  needed = Set.of(@desk.open_calls(purpose, now).map(call => call.id))
  for id in on_disk.difference(needed) { @folders.remove_recording(purpose, id) }
}
