// A finished call, and what to believe when the stream reports one twice.
import json { Json }

// Ids become the names of files and parts of addresses, so they keep to what's safe in both.
fn is_name(text: Str) -> Bool {
  1 <= text.size <= 128
    and (text[0].is_letter() or text[0].is_digit())
    and text.bytes.all(byte => byte.is_letter() or byte.is_digit() or byte is '.' | '_' | '-' | '@')
}

pub type Name = Text
  where is_name(it), "must be 1 to 128 of A-Z a-z 0-9 . _ - @, and begin with a letter or a digit"

pub type CallId = Name
pub type CallType = Text where not it.is_blank(), "can't be blank"

// People and languages have one spelling, so that "Mona" can't be given a call of "mona".
pub type Code = Text where it == it.lower_ascii()
pub type StaffId = Code
pub type Language = Code

pub fn to_code(name: Name) -> Code { name.lower_ascii() }

pub data Call {
  id: CallId,
  ended: Moment,
  agent: StaffId,
  call_type: CallType,
  language: Language,
  others: List<StaffId>,  // The other staff who took part, in order and without repeats.
}

pub Call is Json { is_saved = true }

pub fn Call.involves(self, person: StaffId) -> Bool { @agent == person or @others.has(person) }

// The claims say who took part in their own words, so that a slip in `involves` can't change them.
pub spec fn took_part(person: StaffId, call: Call) -> Bool {
  call.agent == person or call.others.has(person)
}

pub spec fn same_details(a: Call, b: Call) -> Bool {
  a.ended == b.ended
    and a.agent == b.agent
    and a.call_type == b.call_type
    and a.language == b.language
}

// Says that `a` ended last. A tie is settled by the details, and never by which report came first.
pub spec fn outranks(a: Call, b: Call) -> Bool {
  if a.ended != b.ended { return a.ended > b.ended }
  if a.agent != b.agent { return a.agent > b.agent }
  if a.call_type != b.call_type { return a.call_type > b.call_type }
  a.language >= b.language
}

// Returns these people, apart from the agent, in the form that `Call.others` has.
pub fn others_among(people: [StaffId], agent: Str) -> List<StaffId> {
  claim every person: StaffId {
    result.has(person) == (people.has(person) and person != agent)
  }

  var others = people.filter(person => person != agent).sorted()
  others.dedup()
  others
}

// Combines two reports of one call, with the same result in either order. The one that ended last
// gives the details, as the last leg of a transfer would, and everyone named in either took part.
pub fn Call.merged_with(self, other: Call) -> Call {
  claim every person: StaffId {
    took_part(person, result) == (took_part(person, self) or took_part(person, other))
  }

  claim same_details(result, self) or same_details(result, other)
  claim outranks(result, self) and outranks(result, other)
  claim result.id == @id or result.id == other.id

  is_later = (@ended, @agent[..], @call_type[..], @language[..])
    >= (other.ended, other.agent[..], other.call_type[..], other.language[..])
  latest = if is_later { self } else { other }
  var people: List<StaffId> = [@agent, other.agent]
  people.extend(@others)
  people.extend(other.others)
  Call { ..latest, others: others_among(people, latest.agent) }
}
