// The folders that the worker fills for people: sheets and recordings.
import file_changes
import io
import ./calls { CallId }
import ./events { Purpose }
import ./reports { Sheet }
import ./weeks { Week }

pub type Folders { top: Path }

pub fn Folders.open(top: Path) -> Folders {
  folders = Folders { top }
  for purpose in Purpose.all {
    io.make_folders(folders.recordings(purpose))
    _ = file_changes.remove_temps(folders.recordings(purpose))  // A crash left part of a download.
  }

  folders
}

// Also removes the queues of those who have left.
pub fn Folders.publish_queues(self, sheets: [Sheet]) {
  folder: Path = "{@top}/queue"
  update(folder, sheets)
  for name in io.list_names(folder) {
    if name.ends_with(".csv") and not sheets.any(sheet => sheet.name == name) {
      io.remove("{folder}/{name}")
    }
  }
}

pub fn Folders.publish_report(self, sheet: Sheet) { update("{@top}/reports", [sheet]) }

pub fn Folders.publish_week(self, week: Week, sheets: [Sheet]) {
  update("{@top}/reports/{week}", sheets)
}

// Writes the sheets that differ from their files.
fn update(folder: Path, sheets: [Sheet]) {
  io.make_folders(folder)
  for sheet in sheets {
    path: Path = "{folder}/{sheet.name}"
    if not io.exists(path) or io.read(path) != sheet.text.bytes { io.save(path, sheet.text) }
  }

  // A sheet that matched may be from a run that was killed before its save was durable.
  io.sync(folder)
}

fn Folders.recordings(self, purpose: Purpose) -> Path { "{@top}/recordings/{purpose.name}" }

pub fn Folders.recording(self, purpose: Purpose, id: CallId) -> Path {
  "{@recordings(purpose)}/{reports.recording_name(id)}"
}

// The disk is the only record of which recordings are here, so one that's deleted is fetched again.
pub fn Folders.on_disk(self, purpose: Purpose) -> Set<CallId> {
  names = io.list(@recordings(purpose)).filter(file => file.stat.size > 0).map(file => file.name)
  Set.of(names.filter_map(name => CallId.of(try name.strip_suffix(reports.recording_suffix))))
}

pub fn Folders.remove_recordings(self, purpose: Purpose, ids: Set<CallId>) {
  for id in ids { io.remove(@recording(purpose, id), durable: false) }
  io.sync(@recordings(purpose))
}
