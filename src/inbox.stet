// The folder through which the stream arrives. A file stays there until what it said is saved, so
// a crash can only make it be read again.
import codec
import io
import tasks
import time

pub type Inbox {
  folder: Path,
  rejected: Path,
  unreadable: Set<Text> = Set(),  // These have been logged, and are still tried each time.
}

pub fn Inbox.open(top: Path) -> Inbox {
  inbox = Inbox { folder: "{top}/inbox", rejected: "{top}/rejected" }
  io.make_folders(inbox.folder)
  io.make_folders(inbox.rejected)
  inbox
}

// A file that has been read, as it was just before.
pub type Batch { name: Text, stat: io.Stat, refusals: List<Text> }

// Passes on each line of the files that are here now, and returns those files for `remove`.
// `handle` returns the reason if it refuses a line.
pub fn Inbox.read(edit self, handle: fn([u8]) -> Text?) -> List<Batch> {
  var batches = List<Batch>(), unreadable = Set<Text>()
  for name in io.list_names(@folder).filter(is_ready) {
    found = @read_file(name, handle) catch io.Error(e) {
      if tasks.is_canceled() { fail e }
      if not @unreadable.has(name) { Log.line("skipping an inbox file for now: {e}") }
      unreadable.add(name)
      continue
    }

    if found is some(batch) { batches.push(batch) }
  }

  @unreadable = unreadable
  batches
}

pub fn Inbox.has_unreadable(self) -> Bool { not @unreadable.is_empty() }

// A sender gives a file another name until it's complete.
fn is_ready(name: Str) -> Bool { name.ends_with(".jsonl") and not name.starts_with(".") }

fn Inbox.read_file(self, name: Str, handle: fn([u8]) -> Text?) -> Batch? {
  path: Path = "{@folder}/{name}"
  stat = try io.stat(path)
  if stat.kind is not :file { return none }

  var refusals = List<Text>(), number = 0
  io.open(path).each_line(line => {
    number += 1
    if number % 1000 == 0 and not tasks.yield_now() { fail io.error(path, :canceled) }
    if not line.trim().is_empty() and handle(line) is some(reason) {
      refusals.push("{name}:{number}: {reason}\t{line.utf8_lossy()}\n")
    }
  })

  Batch { name, stat, refusals }
}

// Sets aside the refused lines, and removes the files. One that has changed is left to be read
// again.
pub fn Inbox.remove(self, batches: [Batch]) {
  refusals = batches.flat_map(batch => copy batch.refusals)
  if not refusals.is_empty() {
    log_name = "{time.date(Clock.now())}.log"
    io.append_lines("{@rejected}/{log_name}", refusals.join(""))
    Log.line("refused {refusals.size} of the inbox's lines: see rejected/{log_name}")
  }

  for batch in batches {
    path: Path = "{@folder}/{batch.name}"
    if io.stat(path) == batch.stat { io.remove(path, durable: false) }
  }

  // A file that came back after its week had closed would be refused, and raise a false alarm.
  io.sync(@folder)
}

// Copies standard input to the inbox as its lines come, until it ends.
pub fn forward_stdin(top: Path) {
  folder: Path = "{top}/inbox"
  io.make_folders(folder)
  var pending = List<u8>()
  while io.read_stdin_chunk() is some(chunk) {
    whole_lines = chunk.find_last('\n').map(last => last + 1) else 0
    if whole_lines > 0 {
      drop_off(folder, concat([pending, chunk[..whole_lines]]))
      pending.clear()
    }

    pending.extend(chunk[whole_lines..])
  }

  if not pending.is_empty() { drop_off(folder, pending) }
}

// The names sort by time, and several senders never choose the same one.
fn drop_off(folder: Path, lines: [u8]) {
  io.save("{folder}/{Clock.now().micros()}-{codec.hex(Random.bytes(8))}.jsonl", lines)
}
