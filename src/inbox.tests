import system { FakeDisk, FakeLog }

with Fs, Disk, FileInfo, FileControl = FakeDisk.new(), Log = FakeLog.new()

fn put(name: Str, text: Str) { Fs.files["desk/inbox/{name}"] = copy text.bytes }

// Returns the lines that were accepted, which is all but "bad".
fn Inbox.drain(edit self) -> Text {
  var seen = ""
  finished = @read(line => {
    if line == "bad" { return "no good" }
    seen.add(line.utf8_lossy())
    none
  })

  @remove(finished)
  seen
}

test "complete files are read and removed, and a bad line is set aside" {
  var inbox = Inbox.open("desk")
  put("1.jsonl", "a\r\n\nbad\nb")
  for name in ["2.jsonl", ".3.jsonl", "4.part", "5.jsonl/inner.jsonl"] { put(name, "c\n") }

  expect inbox.drain() == "abc" and inbox.drain() == ""
  expect io.list_names("desk/inbox") == [".3.jsonl", "4.part", "5.jsonl"]
  expect io.read_text("desk/rejected/{time.date(Clock.now())}.log") == "1.jsonl:3: no good\tbad\n"
}

test "a file that grows while it's being saved is read again" {
  var inbox = Inbox.open("desk")
  put("1.jsonl", "a\n")
  finished = inbox.read(_ => none)
  put("1.jsonl", "a\nb\n")
  inbox.remove(finished)
  expect inbox.drain() == "ab"
}

test "a file that can't be read is reported once, and holds up no other" {
  var inbox = Inbox.open("desk")
  put("1.jsonl", "a\n")
  put("2.jsonl", "b\n")
  Fs.denied = ["desk/inbox/1.jsonl"]
  expect inbox.drain() == "b" and inbox.drain() == "" and Log.lines.size == 1

  Fs.denied = []
  expect inbox.drain() == "a"
}
