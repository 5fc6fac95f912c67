import codec
import random
import sha256
import ./calls { Name }
import ./helpers { CallSketch, Several, at, complaint_about, report_of, review_of, terms }

const now = at("2027-01-18T12:00:00+02:00")

// Everyone who reviews also takes calls, so they often have to be passed over.
const roster: List<Reviewer> = [
  Reviewer { id: "staff0", languages: ["ar", "en"] },
  Reviewer { id: "staff1", languages: ["ar"] },
  Reviewer { id: "staff2", languages: ["ar", "en"] },
]

// Plays the archive, which lacks the `lost` calls, and the reviewers, until all their work is done.
fn Desk.work_through(edit self, purpose: Purpose, lost: [CallId]) {
  @advance(purpose, now, roster, Set())
  while @open_calls(purpose, now).first_where(open => lost.has(open.id)) is some(gone) {
    @mark_unavailable(purpose, copy gone.id, now)
  }

  open = @open_calls(purpose, now)
  @advance(purpose, now, roster, Set.of(open.map(call => call.id)))
  for call in open {
    reviewer = copy (@reviews(purpose).reviewer(call.id) else continue)
    expect reviewer.id != call.agent and not call.others.has(reviewer.id)
    expect reviewer.languages.has(call.language)
    _ = @apply(
      review_of(
        purpose,
        call.id,
        reviewer.id,
        if purpose is :sample { 90 } else { 0 },
        Name(call.agent),
      ),
      now,
    )
  }
}

fn Desk.sampled_ids(self) -> List<CallId> {
  selections = @sample.known.weeks().flat_map(week => @sample.selections(week, now))
  selections.flat_map(selection => selection.drawn.picked.map(entry => entry.call)).sorted()
}

// A call is in the sample if it's available, and too few of its available rivals are ahead of it.
fn model_sample(reports: [Call], lost: [CallId]) -> List<CallId> {
  latest = reports.filter(call => {
    reports.all(other => other.id != call.id or version_of(other) <= version_of(call))
  })

  available = latest.filter(call => not lost.has(call.id))
  winners = available.filter(call => {
    ahead = available.filter(rival => {
      pool_of(rival) == pool_of(call) and ticket_of(rival) < ticket_of(call)
    })

    Set.of(ahead.map(rival => rival.id)).size < terms.calls_per_type
  })

  Set.of(winners.map(call => call.id)).keys().sorted()
}

fn version_of(call: Call) -> Text { "{call.ended} {call.agent} {call.call_type}" }
fn ticket_of(call: Call) -> Text { codec.hex(sha256.sha256("nile:{call.id}")) }

fn pool_of(call: Call) -> Text {
  "{call.ended < at("2027-01-10T00:00:00+02:00")} {call.agent} {call.call_type}"
}

test "the final sample is the model's, in any order and with reviews under way" (
  sketches: List<CallSketch>,
  lost_numbers: List<Several>,
  shuffle: u16,
) {
  lost: List<CallId> = lost_numbers.first_items(4).map(number => "c{number}")
  var reports = sketches.map(sketch => sketch.call()), rng = random.new(shuffle)
  expected = model_sample(reports, lost)
  rng.shuffle(edit reports)

  var desk = Desk.new(Sample.new(terms, now))
  for report in reports {
    _ = desk.apply(report_of(report), now)
    if rng.below(2) == 0 { desk.work_through(:sample, lost) }
  }

  desk.work_through(:sample, lost)
  expect desk.sampled_ids() == expected
}

test "the sample and its reviews are the same with complaints as without" (
  steps: List<(CallSketch, Several)>,
) {
  var calm = Desk.new(Sample.new(terms, now)), stormy = Desk.new(Sample.new(terms, now))
  for (sketch, number) in steps {
    _ = calm.apply(report_of(sketch.call()), now)
    calm.work_through(:sample, ["c3"])

    _ = stormy.apply(complaint_about("c{number}"), now)
    _ = stormy.apply(report_of(sketch.call()), now)
    stormy.work_through(:complaint, ["c3", "c5"])
    stormy.work_through(:sample, ["c3"])
  }

  expect stormy.sample == calm.sample
}
