// The recording archive, which is slow and sometimes down.
import error
import io
import settings
import tasks
import web
import ./calls { CallId }

pub type Archive { api: web.Client }

// The archive may have to restore a recording from cold storage before it answers.
const patience = 10m

// Without this, a download that trickles could hold its turn forever.
const longest_download = 1h

pub fn Archive.from_env() -> Archive {
  url = settings.url("ARCHIVE_URL") else fail error.other("ARCHIVE_URL isn't set")
  var api = web.Client { site: web.site(url), timeout: patience }
  if settings.has("ARCHIVE_TOKEN") { api.auth = web.bearer_from_env("ARCHIVE_TOKEN", url) }
  Archive { api }
}

// Saves a recording as `file`, whole or not at all. Returns false if the archive doesn't have it,
// and fails if that isn't known.
pub fn Archive.fetch(self, id: CallId, file: Path) -> Bool {
  // No recording is given up unless the archive has passed its health check.
  claim if succeeds and not result { web.Client.get(path: "/health") returned _ }

  if @download(id, file) { return true }

  // A wrong address or a broken archive says so of everything, and believing it would use up every
  // pool.
  _ = @api.get("/health") catch cause { fail error.other("the health check failed: {cause}") }
  false
}

// Returns false if the archive says that there's no such recording, or gives an empty one.
fn Archive.download(self, id: CallId, file: Path) -> Bool {
  tasks.limit_waits(longest_download, () => @api.download("/recordings/{id}", file)) catch e {
    if e.source is not :peer or e.code is not "404" | "410" { fail e }
    return false
  }

  if io.stat(file)?.size == 0 {
    io.remove(file, durable: false)
    return false
  }

  true
}
