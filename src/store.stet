// Keeps the desk on disk, in three parts:
// - calls/WEEK.jsonl, a log of that week's calls, which is only added to;
// - index, which says how much of each log counts, so that a torn write is never read;
// - reviews, which has all the rest, and is small enough to be replaced whole.
//
// A crash can leave the calls one commit ahead of the reviews. That's safe, since an inbox file is
// kept until both are saved, and applying its events again changes nothing.
import bytes { Bytes }
import io
import json
import ./calls { Call }
import ./complaints { Complaints }
import ./config { Config }
import ./desk { Desk }
import ./register { Register }
import ./sample { Sample }
import ./track { Track }
import ./weeks { Week }

data Index { log_sizes: Map<Week, Size> = Map() }

data Reviews {
  seed: Text,
  calls_per_type: Int,
  open_from: Moment,
  sample: Track,
  complaints: Complaints,
}

Index is Bytes { is_saved = true }
Reviews is Bytes { is_saved = true }

pub type Unusable = damaged(Text) | draw_changed

pub Unusable is Shown {
  fn text(self) -> LogLine {
    match self {
      :damaged(name) => "the saved file {name} is missing or damaged"
      :draw_changed => "seed and calls_per_type can't change, since that would redraw the sample"
    }
  }
}

// Nothing may be committed after a failure. Open the store again instead.
pub type Store {
  folder: Path,
  index: Index,
  new_lines: Map<Week, Text> = Map(),
  saved_reviews: List<u8> = [],
}

pub fn open(folder: Path, terms: Config, now: Moment) -> (Store, Desk) {
  io.make_folders("{folder}/calls")
  index = read_part<Index>(folder, "index")
  reviews = read_part<Reviews>(folder, "reviews")

  // The index is saved first, so only a desk that has nothing else can be without one.
  has_others = reviews is not none or not io.list_names("{folder}/calls").is_empty()
  if index is none and has_others { fail Unusable.damaged("index") }

  var store = Store { folder, index: index else Index {} }
  state = if reviews is some(saved) {
    store.restore(saved, terms)
  } else {
    if not store.weeks().is_empty() { fail Unusable.damaged("reviews") }
    Desk.new(Sample.new(terms, now))
  }

  // The last run may have been killed before what was just read was safe from a power cut.
  store.save_index()
  store.commit(state)
  store.remove_unlisted_logs()
  (store, state)
}

fn read_part<T: Bytes<bytes.Anywhere> + Owned>(folder: Path, name: Str) -> T? {
  contents = io.read("{folder}/{name}") catch io.Error { reason: :missing, .. } { return none }
  bytes.try_decode<T>(contents) else fail Unusable.damaged(name)
}

fn Store.restore(self, saved: Reviews, terms: Config) -> Desk {
  if saved.seed != terms.seed or saved.calls_per_type != terms.calls_per_type {
    fail Unusable.draw_changed
  }

  var known = Register.new(terms.seed)
  for week, size in @index.log_sizes {
    log = io.open(@log_path(week))
    if log.size() < size { fail Unusable.damaged(log_name(week)) }
    log.reader(max_bytes: size).each_line(line => {
      _ = known.add(json.decode_saved<Call>(line) catch _ { fail Unusable.damaged(log_name(week)) })
    })
  }

  Desk.new(Sample.restore(terms, known, saved.sample, saved.open_from), saved.complaints)
}

fn log_name(week: Week) -> Text { "{week}.jsonl" }
fn Store.log_path(self, week: Week) -> Path { "{@folder}/calls/{log_name(week)}" }
fn Store.save_index(self) { io.save("{@folder}/index", bytes.encode(@index)) }

pub fn Store.weeks(self) -> List<Week> { @index.log_sizes.keys().sorted() }

// Holds a new or corrected call for the next commit. A correction never moves a call to an earlier
// week, so its latest version is always in the log that's kept longest.
pub fn Store.stage(edit self, call: Call) {
  @new_lines.get_or_insert(weeks.week_of(call.ended), "").add("{json.encode(call)}\n")
}

pub fn Store.commit(edit self, state: Desk) {
  if not @new_lines.is_empty() {
    for week, lines in replace(edit @new_lines, Map()) { @append(week, lines) }
    @save_index()
  }

  reviews = bytes.encode(Reviews {
    seed: state.sample.config.seed,
    calls_per_type: state.sample.config.calls_per_type,
    open_from: state.sample.open_from,
    sample: state.sample.reviews,
    complaints: state.complaints,
  })

  if reviews != @saved_reviews {
    io.save("{@folder}/reviews", reviews)
    @saved_reviews = reviews
  }
}

fn Store.append(edit self, week: Week, lines: Str) {
  var log = io.open_appender(@log_path(week))
  committed = @index.log_sizes.get(week) else 0
  if log.size < committed { fail Unusable.damaged(log_name(week)) }
  log.cut_to(committed)
  log.add(lines)
  log.sync()
  @index.log_sizes[week] = log.size
}

pub fn Store.forget(edit self, week: Week) {
  _ = @index.log_sizes.swap_remove(week)
  @save_index()
  @remove_unlisted_logs()
}

fn Store.remove_unlisted_logs(self) {
  listed = @weeks().map(log_name)
  for name in io.list_names("{@folder}/calls") {
    if not listed.has(name) { io.remove("{@folder}/calls/{name}") }
  }
}
