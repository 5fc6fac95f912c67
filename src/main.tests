// These tests run the real main on a simulated machine.
import json
import tasks
import server/scenarios {
  CommandResult, FakeResponse, PeerRequest, Peers, checkpoint, main_host, move_clock, peer_address,
  power_loss, read_file, remove_file, run_command, set_peer, start_command, wait, write_file,
}
import ./calls { Call, CallId }
import ./events { Event }
import ./helpers { at, call, complaint_about, next_monday, report_of, review_of, tuesday }

const config_json = `{"seed":"nile","retention_days":30,"calls_per_type":2,"min_reviews":2}`
const reviewers_json = `[{"id":"hana","languages":["ar","en"]},{"id":"omar","languages":["ar"]}]`
const once = "run desk --once"
const closing = at("2027-02-09T00:00:00+02:00")

// A call's recording is its id, and takes `delay` to come.
shared type FakeArchive {
  gone: Map<Text, Int> = Map(),
  stuck: List<Text> = [],  // These never come.
  asked: List<Text> = [],
  delay: Duration = 0s,
  health: Int = 200,
}

FakeArchive is Peers {
  fn respond(edit self, request: PeerRequest) -> FakeResponse {
    expect request.header("authorization") == "Bearer open-sesame"
    match request.route {
      ["GET", "health"] => FakeResponse { status: @health }
      ["GET", "recordings", id] => {
        @asked.push(id)
        if @gone.get(id) is some(status) {
          return FakeResponse { status, body: "", delay_ms: @delay.ms() }
        }

        FakeResponse { body: id, delay_ms: if @stuck.has(id) { 24h.ms() } else { @delay.ms() } }
      }
      else => FakeResponse { status: 404 }
    }
  }
}

with Peers = FakeArchive {}

fn go_to(moment: Moment) { move_clock(moment - Moment.from_ms(checkpoint().at)) }

// The story begins on the Monday after the week of the helpers' calls.
fn with_desk(story: fn()) {
  scenarios.run(
    main,
    autostart: false,
    settings: ["ARCHIVE_URL={peer_address("archive")}", "ARCHIVE_TOKEN=open-sesame"],
    files: [("desk/config.json", config_json), ("desk/reviewers.json", reviewers_json)],
    () => {
      go_to(next_monday)
      story()
    },
  )
}

fn lines_of(batch: [Event]) -> Text { batch.map(event => "{json.encode(event)}\n").join("") }
fn deliver(name: Str, batch: [Event]) { write_file("desk/inbox/{name}.jsonl", lines_of(batch)) }
fn reports_of(ids: [CallId]) -> List<Event> { ids.map(id => report_of(call(id))) }

// Returns these columns of a sheet, with a semicolon between rows.
fn sheet(path: Str, columns: [Size]) -> Text {
  text = read_file("desk/{path}.csv") else return "no sheet"
  rows = text.lines()[1..].map(line => line.split(',').map(cell => copy cell))
  rows.map(cells => copy columns.map(column => cells[column]).join(" ").trim()).join("; ")
}

fn sampled() -> Text { sheet("reports/2027-01-03/sample", [2, 4]) }
fn queue(reviewer: Str) -> Text { sheet("queue/{reviewer}", [0, 1]) }
fn recording(name: Str) -> Text? { read_file("desk/recordings/{name}.wav") }
fn scores() -> Text { sheet("reports/2027-01-03/scores", [0, 1, 2, 3, 4, 6]) }

test "a week is published when it ends, and is final when its recordings have expired"
    with scenarios {
  with_desk(() => {
    go_to(tuesday)
    deliver("1", reports_of(["c1", "c2", "c3"]))
    expect run_command(once) == CommandResult {}
    expect scores() == "no sheet" and read_file("desk/inbox/1.jsonl") is none

    go_to(at("2027-01-10T00:00:00+02:00"))
    deliver("2", reports_of(["c5", "c3"]))
    expect run_command(once) == CommandResult {}
    expect sampled() == "c3 not_fetched; c5 not_fetched" and scores() == "amr  thin 0 4 provisional"

    go_to(closing)
    expect run_command(once).exit_code == 0
    expect read_file("desk/saved/calls/2027-01-03.jsonl") is none

    deliver("3", reports_of(["c8"]))
    expect run_command(once).stderr.contains("refused 1 of")
    expect read_file("desk/rejected/2027-02-08.log") is some(log) and log.contains("week is closed")
    expect scores() == "amr  thin 0 4 final"
  })
}

test "a complaint or a review that comes just after its week is final isn't swallowed"
    with scenarios {
  with_desk(() => {
    deliver("1", reports_of(["c3"]) + [complaint_about("c3")])
    expect run_command(once).exit_code == 0
    go_to(closing)
    worker = start_command("run desk")
    wait(5s)
    expect scores() == "amr  thin 0 1 final"
    if each(false, true) {
      worker.signal(:term)
      expect worker.wait_for_exit(1s) == 143
      _ = start_command("run desk")
    }

    write_file("desk/inbox/2.jsonl", `{"type":"complaint","call":"c3","reason":"overcharged"}`)
    deliver("3", [review_of(:sample, "c3", "hana", 70), review_of(:complaint, "c3", "hana", 10)])
    wait(5s)
    expect sheet("reports/unmatched-complaints", [0, 2]) == "c3 overcharged"
    expect read_file("desk/rejected/2027-02-08.log") is some(log) and log.lines().size == 2
  })
}

test "a running worker takes in new files, keeps a second one out, and stops at a signal"
    with scenarios {
  with_desk(() => {
    process = start_command("run desk")
    wait(5s)
    deliver("1", [complaint_about("c9")])
    wait(5s)
    expect sheet("reports/unmatched-complaints", [0]) == "c9"
    expect run_command(once)
      == CommandResult { exit_code: 1, stderr: "call-draw: another worker is using this desk\n" }

    process.signal(:term)
    expect process.wait_for_exit(1s) == 143 and process.stderr() == ""
  })
}

test "a mistake in the setup is explained" with scenarios {
  (file, text, message) = each(
    ("config", `{"seed":"nile"}`, "retention_days"),
    ("config", `{"seed":"nile","retention_days":30,"fetchs":2}`, "fetchs"),
    ("config", `{"seed":"other","retention_days":30,"calls_per_type":2}`, "redraw the sample"),
    ("reviewers", `[{"id":"hana"}]`, "languages"),
  )
  with_desk(() => {
    expect run_command(once).exit_code == 0
    write_file("desk/{file}.json", text)
    result = run_command(once)
    expect result.exit_code == 1 and result.stderr.contains(message)
  })
}

test "each refused line is set aside with its reason, and the rest are taken" with scenarios {
  with_desk(() => {
    events = [review_of(:sample, "c3", "hana", 70), report_of(call("c3"))]
    write_file("desk/inbox/1.jsonl", "\{\"type\":\"chat\"}\n" + lines_of(events))
    expect run_command(once).stderr.contains("refused 2 of")
    expect read_file("desk/rejected/2027-01-11.log") is some(log)
      and log.contains("1.jsonl:1: ")
      and log.contains("1.jsonl:2: that review isn't assigned")
    expect sampled() == "c3 in_review"
  })
}

test "a week stays open while an inbox file can't be read" with scenarios {
  with_desk(() => {
    deliver("1", reports_of(["c3"]))
    expect run_command(once).exit_code == 0
    deliver("2", [review_of(:sample, "c3", "hana", 70)])
    main_host().edit_disk((edit disk) => disk.denied = ["desk/inbox/2.jsonl"])
    go_to(closing)
    expect run_command(once).exit_code == 3 and scores() == "amr  thin 0 1 provisional"

    main_host().edit_disk((edit disk) => disk.denied = [])
    expect run_command(once).exit_code == 0 and scores() == "amr 70.00 thin 1 1 final"
  })
}

test "a review that comes just in time counts, whatever the worker is doing then" with scenarios {
  head_start = 50ms * each(1..=10)
  with_desk(() => {
    deliver("1", reports_of(["c3"]))
    expect run_command(once).exit_code == 0
    go_to(closing - head_start - 1ms)
    _ = start_command("run desk")
    wait(head_start)
    deliver("2", [review_of(:sample, "c3", "hana", 70)])
    wait(5s)
    expect scores() == "amr 70.00 thin 1 1 final"
  })
}

test "a week from its calls to its score, with a lost recording and a complaint" with scenarios {
  Peers.gone["c3"] = each(404, 410, 200)  // The last is an empty recording.
  with_desk(() => {
    deliver("1", reports_of(["c1", "c2", "c3", "c4", "c5"]) + [complaint_about("c4")])
    expect run_command(once) == CommandResult {}
    expect sampled() == "c5 in_review; c1 in_review; c3 unavailable"
    expect queue("hana") == "complaint c4; sample c5" and queue("omar") == "sample c1"
    expect recording("sample/c5") == "c5" and recording("complaint/c4") == "c4"

    deliver("2", [
      review_of(:sample, "c5", "Hana", 90),
      review_of(:sample, "c1", "omar", 75),
      review_of(:complaint, "c4", "hana", 0),
    ])
    expect run_command(once) == CommandResult {}
    expect scores() == "amr 82.50 enough 2 5 provisional" and queue("hana") == ""
    expect recording("sample/c5") is none and recording("complaint/c4") is none
    expect Peers.asked.sorted() == ["c1", "c3", "c4", "c5"]
  })
}

test "a recording that's lost when a complaint asks for it stays in the sample" with scenarios {
  with_desk(() => {
    deliver("1", reports_of(["c3", "c5", "c1"]))
    expect run_command(once).exit_code == 0
    Peers.gone["c3"] = 404
    deliver("2", [complaint_about("c3")])
    expect run_command(once).exit_code == 0
    expect sheet("reports/2027-01-03/complaints", [2, 4]) == "c3 unavailable"
    expect sampled() == "c3 in_review; c5 in_review"
  })
}

test "a call that was asked for too soon, before its last leg was known, is asked for again"
    with scenarios {
  first_leg = call("c3")
  Peers.gone["c3"] = 404
  Peers.delay = each(0s, 30s)  // The answer comes before the last leg does, or after it.
  with_desk(() => {
    go_to(first_leg.ended + 1h)
    deliver("1", [report_of(first_leg), complaint_about("c3")])
    _ = start_command("run desk")
    wait(10s)
    _ = Peers.gone.swap_remove("c3")
    deliver("2", [report_of(Call { ..first_leg, ended: first_leg.ended + 20s })])
    wait(3m)
    expect queue("hana") == "complaint c3"
  })
}

test "an empty file isn't taken for a recording" with scenarios {
  with_desk(() => {
    write_file("desk/recordings/sample/c3.wav", "")
    deliver("1", reports_of(["c3"]))
    expect run_command(once).exit_code == 0 and recording("sample/c3") == "c3"
  })
}

test "an archive that's down, refuses us or isn't there replaces nothing" with scenarios {
  with_desk(() => {
    set_peer("archive", each(:down, :stall, :status(401), :status(404), :status(503)))
    deliver("1", reports_of(["c1", "c3", "c5"]))
    expect run_command(once).exit_code == 3
    expect sampled() == "c3 not_fetched; c5 not_fetched"
  })
}

test "an archive that says it's unhealthy isn't believed about a missing recording" with scenarios {
  Peers.health = 503
  Peers.gone["c3"] = each(404, 410, 200)  // The last is an empty recording.
  with_desk(() => {
    deliver("1", reports_of(["c1", "c3", "c5"]))
    expect run_command(once).exit_code == 3 and sampled() == "c3 not_fetched; c5 in_review"

    Peers.health = 200
    Peers.gone = Map()
    expect run_command(once).exit_code == 0 and sampled() == "c3 in_review; c5 in_review"
  })
}

test "a running worker keeps trying until the archive is back" with scenarios {
  with_desk(() => {
    set_peer("archive", :status(503))
    deliver("1", reports_of(["c3"]))
    _ = start_command("run desk")
    wait(10s)
    set_peer("archive", :ok)
    wait(70s)
    expect sampled() == "c3 in_review"
  })
}

test "recordings that never come don't keep the others from being fetched" with scenarios {
  Peers.stuck = ["c1", "c2", "c3", "c4", "c5"]
  with_desk(() => {
    write_file(
      "desk/config.json",
      `{"seed":"nile","retention_days":30,"calls_per_type":6,"fetches":1}`,
    )
    deliver("1", reports_of(["c1", "c2", "c3", "c4", "c5", "c6"]))
    _ = start_command("run desk")

    // Each of the five is given ten minutes.
    wait(55m)
    expect queue("hana") == "sample c6"
  })
}

test "the stream is read while fetches are slow, and a displaced call isn't assigned"
    with scenarios {
  Peers.delay = 30s
  with_desk(() => {
    deliver("1", reports_of(["c3", "c5"]))
    _ = start_command("run desk")
    wait(5s)
    deliver("2", reports_of(["c8"]))
    wait(5s)
    expect sampled() == "c8 not_fetched; c3 not_fetched"

    wait(35s)
    expect sampled() == "c8 in_review; c3 in_review" and recording("sample/c5") is none
    expect Peers.asked.sorted() == ["c3", "c5", "c8"]
  })
}

test "a review moves when its reviewer leaves or turns out to have taken part" with scenarios {
  with_desk(() => {
    deliver("1", reports_of(["c3"]))
    _ = start_command("run desk")
    wait(5s)
    expect queue("hana") == "sample c3"

    deliver("2", [
      report_of(Call { ..call("c3"), others: ["hana"] }),
      review_of(:sample, "c3", "hana", 99),
    ])
    wait(5s)
    expect queue("hana") == "" and queue("omar") == "sample c3" and sampled() == "c3 in_review"

    write_file("desk/reviewers.json", `[{"id":"hana","languages":["ar"]}]`)
    wait(5s)
    expect queue("omar") == "no sheet" and queue("_unassigned") == "sample c3"
  })
}

test "a review of one agent isn't given to another, when a correction overtakes it" with scenarios {
  with_desk(() => {
    deliver("1", reports_of(["c3"]))
    expect run_command(once).exit_code == 0
    deliver("2", [report_of(Call { ..call("c3"), agent: "dina" })])
    expect run_command(once).exit_code == 0

    deliver("3", [review_of(:sample, "c3", "hana", 10, agent: "amr")])
    expect run_command(once).exit_code == 0
    expect scores() == "dina  thin 0 1 provisional" and queue("hana") == "sample c3"

    deliver("4", [review_of(:sample, "c3", "hana", 90, agent: "Dina")])
    expect run_command(once) == CommandResult {} and scores() == "dina 90.00 thin 1 1 provisional"
  })
}

test "a call that's being fetched again isn't listed as one that nobody may review" with scenarios {
  with_desk(() => {
    deliver("1", reports_of(["c3"]))
    expect run_command(once).exit_code == 0
    deliver("2", [review_of(:sample, "c3", "hana", 70)])
    expect run_command(once).exit_code == 0

    set_peer("archive", :status(503))
    deliver("3", [report_of(Call { ..call("c3"), agent: "dina" })])
    expect run_command(once).exit_code == 3 and queue("_unassigned") == ""

    set_peer("archive", :ok)
    expect run_command(once).exit_code == 0 and queue("omar") == "sample c3"
  })
}

test "a recording is fetched again if it's deleted, and is deleted when it expires" with scenarios {
  with_desk(() => {
    deliver("1", reports_of(["c3"]))
    _ = start_command("run desk")
    wait(5s)
    remove_file("desk/recordings/sample/c3.wav")
    wait(65s)
    expect recording("sample/c3") == "c3"

    go_to(call("c3").ended + 720h)
    wait(65s)
    expect recording("sample/c3") is none and queue("hana") == "" and sampled() == "c3 missed"
  })
}

test "whatever fails while calls come in, each counts once and only the lost one is replaced"
    with scenarios {
  set_time_limit(120s)
  Peers.gone["c3"] = 404
  with_desk(() => {
    deliver("1", reports_of(["c1", "c2", "c3"]))
    deliver("2", reports_of(["c4", "c5", "c1"]) + [complaint_about("c4")])
    _ = simulate(() => run_command(once))

    go_to(next_monday)
    expect run_command(once).exit_code == 0
    expect sampled() == "c5 in_review; c1 in_review; c3 unavailable"
    expect scores() == "amr  thin 0 5 provisional"
    expect sheet("reports/2027-01-03/complaints", [2, 3, 4]) == "c4 rude in_review"
    expect recording("sample/c5") == "c5" and recording("sample/c1") == "c1"
  })
}

test "whatever fails while a week closes, its last review is in the final score" with scenarios {
  set_time_limit(120s)
  with_desk(() => {
    deliver("1", reports_of(["c3"]) + [complaint_about("c3")])
    expect run_command(once).exit_code == 0
    go_to(closing)
    deliver("2", [review_of(:sample, "c3", "hana", 70), review_of(:complaint, "c3", "hana", 10)])
    _ = simulate(() => run_command(once))

    go_to(closing + 1h)
    expect run_command(once).exit_code == 0
    power_loss()
    expect scores() == "amr 70.00 thin 1 1 final"
    expect sheet("reports/2027-01-03/complaints", [2, 4, 6]) == "c3 scored 10"

    expect run_command(once).exit_code == 0
    expect read_file("desk/saved/calls/2027-01-03.jsonl") is none and recording("sample/c3") is none
    expect sheet("reports/unmatched-complaints", [0]) == ""
  })
}

test "whatever fails while a week closes, what it counted isn't also refused or left unmatched"
    with scenarios {
  set_time_limit(120s)
  with_desk(() => {
    expect run_command(once).exit_code == 0
    go_to(closing)
    deliver("1", reports_of(["c3"]) + [complaint_about("c3")])
    _ = simulate(() => run_command(once))

    go_to(closing + 1h)
    expect run_command(once).exit_code == 0 and scores() == "amr  thin 0 1 final"
    expect read_file("desk/rejected/2027-02-08.log") is none
    expect sheet("reports/unmatched-complaints", [0]) == ""
  })
}

test "whatever fails while a week closes, a score that was shown as final never changes"
    with scenarios {
  set_time_limit(120s)
  with_desk(() => {
    deliver("1", reports_of(["c3"]))
    expect run_command(once).exit_code == 0
    go_to(closing)
    _ = simulate(() => run_command(once))
    shown = scores()

    go_to(closing + 1h)
    deliver("2", [review_of(:sample, "c3", "hana", 70)])
    expect run_command(once).exit_code == 0
    expect scores().ends_with("final") and (shown.ends_with("provisional") or scores() == shown)
  })
}

test "whatever fails, a score that a correction made void doesn't come back" with scenarios {
  set_time_limit(120s)
  with_desk(() => {
    write_file("desk/reviewers.json", `[{"id":"hana","languages":["ar"]}]`)
    deliver("1", reports_of(["c3"]))
    expect run_command(once).exit_code == 0
    deliver("2", [
      review_of(:sample, "c3", "hana", 70),
      report_of(Call { ..call("c3"), agent: "dina" }),
    ])
    _ = simulate(() => run_command(once))

    go_to(next_monday + 1h)
    expect run_command(once).exit_code == 0
    expect scores() == "dina  thin 0 1 provisional" and queue("hana") == "sample c3"
  })
}

test "send passes on each line once it's whole, and the last even with no newline" with scenarios {
  with_desk(() => {
    _ = start_command("run desk")
    sender = start_command("send desk")
    second = json.encode(report_of(call("c3")))
    sender.type_text(lines_of(reports_of(["c5"])) + second[..20])
    wait(8s)
    expect sampled() == "c5 in_review"

    sender.type_text(second[20..])
    sender.close_input()
    wait(8s)
    expect sender.exit_code() == 0 and sampled() == "c3 in_review; c5 in_review"
    expect run_command("send dsek", input: second).exit_code == 1
  })
}

test "several senders and the worker can act at once" with scenarios {
  with_desk(() => {
    _ = start_command("run desk")
    simulate(only: [], () => {
      _ = tasks.map_index(3, i => {
        batch = reports_of(["c{i + 1}", "c{i + 2}", "c{i + 3}"])
        expect run_command("send desk", input: lines_of(batch)) == CommandResult {}
      })

      wait(10s)
    })

    // The simulation resumes tasks late, so the worker may have a round still to go.
    wait(10s)
    expect sampled() == "c3 in_review; c5 in_review" and scores() == "amr  thin 0 5 provisional"
  })
}
