// These tests run the real main on a simulated machine.
import json
import server/scenarios {
  CommandResult, checkpoint, move_clock, read_file, run_command, start_command, wait, write_file,
}
import ./calls { Call, CallId }
import ./events { Event }
import ./helpers { at, call, complaint_about, next_monday, report_of, tuesday }

const config_json = `{"seed":"nile","retention_days":30,"calls_per_type":2,"min_reviews":2}`
const reviewers_json = `[{"id":"hana","languages":["ar","en"]},{"id":"omar","languages":["ar"]}]`
const once = "run desk --once"
const closing = at("2027-02-09T00:00:00+02:00")

fn go_to(moment: Moment) { move_clock(moment - Moment.from_ms(checkpoint().at)) }

// The story begins on the Monday after the week of the helpers' calls.
fn with_desk(story: fn()) {
  scenarios.run(
    main,
    autostart: false,
    files: [("desk/config.json", config_json), ("desk/reviewers.json", reviewers_json)],
    () => {
      go_to(next_monday)
      story()
    },
  )
}

fn lines_of(batch: [Event]) -> Text { batch.map(event => "{json.encode(event)}\n").join("") }
fn deliver(name: Str, batch: [Event]) { write_file("desk/inbox/{name}.jsonl", lines_of(batch)) }
fn reports_of(ids: [CallId]) -> List<Event> { ids.map(id => report_of(call(id))) }

// Returns these columns of a sheet, with a semicolon between rows.
fn sheet(path: Str, columns: [Size]) -> Text {
  text = read_file("desk/{path}.csv") else return "no sheet"
  rows = text.lines()[1..].map(line => line.split(',').map(cell => copy cell))
  rows.map(cells => copy columns.map(column => cells[column]).join(" ").trim()).join("; ")
}

fn sampled() -> Text { sheet("reports/2027-01-03/sample", [2, 4]) }
fn scores() -> Text { sheet("reports/2027-01-03/scores", [0, 1, 2, 3, 4, 6]) }

test "a week is published when it ends, and is final when its recordings have expired"
    with scenarios {
  with_desk(() => {
    go_to(tuesday)
    deliver("1", reports_of(["c1", "c2", "c3"]))
    expect run_command(once) == CommandResult {}
    expect scores() == "no sheet" and read_file("desk/inbox/1.jsonl") is none

    go_to(at("2027-01-10T00:00:00+02:00"))
    deliver("2", reports_of(["c5", "c3"]))
    expect run_command(once) == CommandResult {}
    expect sampled() == "c3 not_fetched; c5 not_fetched" and scores() == "amr  thin 0 4 provisional"

    go_to(closing)
    expect run_command(once).exit_code == 0
    expect read_file("desk/saved/calls/2027-01-03.jsonl") is none

    deliver("3", reports_of(["c8"]))
    expect run_command(once).stderr.contains("refused 1 of")
    expect read_file("desk/rejected/2027-02-08.log") is some(log) and log.contains("week is closed")
    expect scores() == "amr  thin 0 4 final"
  })
}

test "a running worker takes in new files, keeps a second one out, and stops at a signal"
    with scenarios {
  with_desk(() => {
    process = start_command("run desk")
    wait(5s)
    deliver("1", [complaint_about("c9")])
    wait(5s)
    expect sheet("reports/unmatched-complaints", [0]) == "c9"
    expect run_command(once)
      == CommandResult { exit_code: 1, stderr: "call-draw: another worker is using this desk\n" }

    process.signal(:term)
    expect process.wait_for_exit(1s) == 143 and process.stderr() == ""
  })
}

test "a mistake in the setup is explained" with scenarios {
  (file, text, message) = each(
    ("config", `{"seed":"nile"}`, "retention_days"),
    ("config", `{"seed":"nile","retention_days":30,"fetchs":2}`, "fetchs"),
    ("config", `{"seed":"other","retention_days":30,"calls_per_type":2}`, "redraw the sample"),
    ("reviewers", `[{"id":"hana"}]`, "languages"),
  )
  with_desk(() => {
    expect run_command(once).exit_code == 0
    write_file("desk/{file}.json", text)
    result = run_command(once)
    expect result.exit_code == 1 and result.stderr.contains(message)
  })
}
