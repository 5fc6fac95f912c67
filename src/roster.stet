// The list of reviewers, which the operator may edit while the worker runs.
import error
import io
import json { Json }
import ./calls { Name }
import ./cases { Reviewer }

data Listed is Json { id: Name, languages: List<Name> }

pub type Roster { file: Path, pub readonly reviewers: List<Reviewer>, is_broken: Bool = false }

pub fn Roster.open(file: Path) -> Roster { Roster { file, reviewers: read_reviewers(file) } }

fn read_reviewers(file: Path) -> List<Reviewer> {
  listed = json.decode_strict<List<Listed>>(io.read(file)) catch json.Error(e) {
    fail error.other("reviewers.json: {e}")
  }

  reviewers = listed.map(entry => Reviewer {
    id: calls.to_code(entry.id),
    languages: entry.languages.map(language => calls.to_code(language)),
  })

  if Set.of(reviewers.map(reviewer => reviewer.id)).size < reviewers.size {
    fail error.other("reviewers.json: someone is listed twice")
  }

  reviewers
}

// Returns true if the list has changed. A mistake in the file leaves the last good list in force.
pub fn Roster.reload(edit self) -> Bool {
  reviewers = read_reviewers(@file) catch e {
    if not @is_broken { Log.line("keeping the earlier reviewers: {e}") }
    @is_broken = true
    return false
  }

  @is_broken = false
  replace(edit @reviewers, reviewers) != @reviewers
}
