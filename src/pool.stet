// The lottery. Each call has a ticket that depends only on the seed and its id, and the lowest
// tickets in a pool win. So the order of arrival can't matter, and a replacement is as random as
// the call that it replaces.
import sha256
import ./calls { CallId }

pub data Entry { ticket: u64, call: CallId }

// Anyone with the seed can check a ticket: it's the first 16 digits of the SHA-256 of "SEED:ID".
pub fn entry_for(seed: Str, call: CallId) -> Entry {
  claim result.call == call

  ticket = sha256.sha256("{seed}:{call}").be64(0) else panic("a hash has 32 bytes")
  Entry { ticket, call }
}

fn is_ahead(a: Entry, b: Entry) -> Bool {
  a.ticket < b.ticket or (a.ticket == b.ticket and a.call < b.call)
}

// The calls of one agent, call type and week, in line for review.
pub type Pool { pub readonly line: List<Entry> = [] }
  claim @line.strictly_sorted(is_ahead)

pub fn Pool.new() -> Pool {
  claim result.line.is_empty()

  Pool {}
}

pub fn Pool.add(edit self, entry: Entry) {
  claim every other: Entry {
    @line.has(other) == (other == entry or (old @line).has(other))
  }

  place = @line.partition_point(other => is_ahead(other, entry))
  if place < @line.size and @line[place] == entry { return }
  @line.insert(place, entry)
}

pub fn Pool.remove(edit self, entry: Entry) {
  claim every other: Entry {
    @line.has(other) == (other != entry and (old @line).has(other))
  }

  if @line.find(entry) is some(place) { _ = @line.remove(place) }
}

// `passed_over` would have been picked, if their recordings hadn't been lost.
pub data Drawn { picked: List<Entry> = [], passed_over: List<Entry> = [] }

pub fn Pool.draw(self, size: Size, is_lost: fn(Entry) -> Bool) -> Drawn {
  // The sample is the front of the line, without the calls that are lost.
  claim result.picked == @line.filter(entry => not is_lost(entry)).first_items(size)

  var drawn = Drawn {}
  for entry in @line {
    if drawn.picked.size == size { break }
    if is_lost(entry) { drawn.passed_over.push(entry) } else { drawn.picked.push(entry) }
  }

  drawn
}

// Two pools that hold the same calls have the same line, however each came to hold them.
pub proof fn history_is_forgotten(a: Pool, b: Pool) {
  require every entry: Entry { a.line.has(entry) == b.line.has(entry) }

  claim identical(a, b)

  // No two entries tie, so there is only one way to sort them.
  same_members_sorted(a.line, b.line, is_ahead)
}
