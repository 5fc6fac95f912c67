import system { FakeDisk }
import ./events
import ./helpers { call, complaint_about, hana, next_monday, report_of, terms, tuesday }

with Fs, Disk, FileInfo, FileControl = FakeDisk.new()

const log = "saved/calls/2027-01-03.jsonl"

fn reopened() -> Desk { open("saved", terms, tuesday).1 }

// Opens the store, adds these calls with a complaint and a reviewer for each, and commits.
fn save(batch: [Call]) -> Desk {
  var (store, state) = open("saved", terms, tuesday)
  for each_call in batch {
    if state.apply(report_of(each_call), next_monday) is some(changed) { store.stage(changed) }
    _ = state.apply(complaint_about(each_call.id), next_monday)
  }

  on_disk = Set.of(batch.map(each_call => each_call.id))
  for purpose in events.Purpose.all { state.advance(purpose, next_monday, [hana], on_disk) }
  store.commit(state)
  state
}

test "a desk comes back as it was saved" {
  _ = save([call("c1"), call("c2")])
  expect save([call("c3"), Call { ..call("c1"), others: ["zein"] }]) == reopened()
}

test "what a crash left at the end of a log is ignored, and then written over" {
  first = save([call("c1")])
  Fs.files[log].extend(`{"id":"c`)
  expect reopened() == first
  expect save([call("c2")]) == reopened()
}

test "damage is reported, and never taken for an empty desk" {
  _ = save([call("c1")])
  match each(0..5) {
    0 => Fs.files[log].truncate(10)
    1 => Fs.files[log][0] = 0
    2 => Fs.files["saved/reviews"].truncate(10)
    3 => _ = Fs.files.swap_remove("saved/reviews")
    else => _ = Fs.files.swap_remove("saved/index")
  }

  expect reopened() fails Unusable.damaged(_)
}

test "the calls aren't deleted if the index and the reviews are both missing" {
  _ = save([call("c1")])
  for name in ["saved/index", "saved/reviews"] { _ = Fs.files.swap_remove(name) }
  expect reopened() fails Unusable.damaged(_)
  expect Fs.files.has(log)
}

test "whichever files are lost or cut short, the desk is refused and the rest are left alone" {
  _ = save([call("c1"), Call { ..call("c2"), ended: next_monday }])
  whole = copy Fs.files
  for name in ["saved/index", "saved/reviews", log, "saved/calls/2027-01-10.jsonl"] {
    match each(0..4) {
      0 => {}
      1 => _ = Fs.files.swap_remove(name)
      2 => Fs.files[name].clear()
      else => _ = Fs.files[name].pop()
    }
  }

  // With nothing left, it's a new desk.
  left = copy Fs.files
  if left == whole or left.is_empty() { return }
  expect reopened() fails
  expect Fs.files == left
}

test "a log that's cut short while the store is open isn't added to" {
  _ = save([call("c1")])
  var (store, state) = open("saved", terms, tuesday)
  Fs.files[log].truncate(10)
  store.stage(call("c2"))
  expect store.commit(state) fails Unusable.damaged(_)
}

test "the draw can't be changed once it has begun" {
  _ = reopened()
  changed = each(Config { ..terms, seed: "other" }, Config { ..terms, calls_per_type: 3 })
  expect open("saved", changed, tuesday) fails Unusable.draw_changed
}

test "a call that moved to a later week outlasts its first week's log" {
  _ = save([call("c1"), call("c2")])
  _ = save([Call { ..call("c1"), ended: next_monday, agent: "dina" }])
  var (store, _) = open("saved", terms, tuesday)
  store.forget(store.weeks()[0])

  expect not Fs.files.has(log)
  expect reopened().sample.known.calls.values()
    == [Call { ..call("c1"), ended: next_monday, agent: "dina", others: ["amr"] }]
}
