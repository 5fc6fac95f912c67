import system { FakeDisk, FakeLog }
import ./helpers { hana }

with Fs, Disk, FileInfo, FileControl = FakeDisk.new(), Log = FakeLog.new()

test "an edit is taken up, unless it has a mistake" {
  io.save("reviewers.json", "[]")
  var roster = Roster.open("reviewers.json")
  io.save("reviewers.json", `[{"id": "Hana", "languages": ["ar", "EN"]}]`)
  expect roster.reload() and not roster.reload()

  twice = `[{"id": "omar", "languages": []}, {"id": "Omar", "languages": []}]`
  io.save("reviewers.json", each("", `[{"id": "omar"}]`, twice))
  expect not roster.reload() and not roster.reload()
  expect roster.reviewers == [hana] and Log.lines.size == 1
}
