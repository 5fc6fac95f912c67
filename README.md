# call-draw

A worker that draws a fair sample from a contact center's stream of finished calls. It fetches the recordings, gives each to a reviewer before it expires, and publishes a weekly score for each agent. Calls with complaints are reviewed separately, and never change a score.

## Try it
Build it with `stet build`, which writes tmp/main and a TLS helper that has to stay beside it. This demo uses a folder as the archive, and needs GNU `date`.

```sh
program=$PWD/tmp/main
cd "$(mktemp -d)"
mkdir -p desk archive/recordings
echo '{"seed": "nile", "retention_days": 30, "calls_per_type": 2, "min_reviews": 2}' > desk/config.json
echo '[{"id": "hana", "languages": ["ar", "en"]}]' > desk/reviewers.json

# The archive has lost c3.
for name in health recordings/c1 recordings/c2 recordings/c4 recordings/c5; do echo audio > archive/$name; done
timeout 30 python3 -m http.server 8077 --bind 127.0.0.1 --directory archive > /dev/null 2>&1 &
export ARCHIVE_URL=http://127.0.0.1:8077
sleep 2

ended=$(date -u -d '9 days ago' +%FT%TZ)
for id in c1 c2 c3 c4 c5; do
  echo '{"type":"call","id":"'$id'","ended":"'$ended'","agent":"amr","call_type":"billing","language":"ar","others":[]}'
done | $program send desk
$program run desk --once
cat desk/queue/hana.csv            # c1 and c5

$program send desk <<END
{"type":"review","purpose":"sample","call":"c1","reviewer":"hana","score":75}
{"type":"review","purpose":"sample","call":"c5","reviewer":"hana","score":90}
END
$program run desk --once
cat desk/reports/*/scores.csv      # amr,82.50,enough,2,5,5,provisional
```

## Running it
`call-draw run DESK` works until it's stopped, and is safe to kill at any time. It exits with 1 if its setup is wrong or its disk fails, so run it under something that restarts it. With `--once`, it does what it can now and exits, with 3 if a fetch failed or an inbox file couldn't be read.

`call-draw send DESK` passes the lines on its standard input to the worker as they come. A sender can also write a file under another name, and rename it to an unused name that ends in .jsonl in DESK/inbox.

| In DESK | What it has |
|-|-|
| config.json | The settings below, which are read at the start |
| reviewers.json | Each reviewer's `id` and `languages`. Edits are taken up while it runs |
| queue/REVIEWER.csv | The calls to review, with their deadlines and recordings |
| queue/_unassigned.csv | The calls that nobody on the list may review |
| reports/SUNDAY/ | A week's scores.csv, its working by call type (mix.csv), the draw (sample.csv) and complaints.csv |
| reports/unmatched-complaints.csv | Complaints whose calls haven't arrived |
| rejected/ | Each line that was refused, and why |
| inbox/, recordings/, saved/ | Events to be read, recordings under review, and the worker's state |

| Setting | Default | Meaning |
|-|-|-|
| seed | | Decides the draw. Keep it, and saved/, from anyone who could use it to predict the draw |
| retention_days | | How long after a call its recording expires |
| calls_per_type | 3 | The sample for each agent, call type and week |
| min_reviews | 3 | A weekly score with fewer is thin |
| review_days | 7 | A sampled call is fetched once its week is over, or sooner if it has only this long left |
| fetches | 4 | Downloads at once, up to 256, for the sample and as many again for complaints |

**The events** are JSON, one on each line. Calls and complaints may come in any order, and any event may be repeated.

    {"type":"call","id":"c1","ended":"2027-01-04T10:00:00+02:00","agent":"amr","call_type":"billing","language":"ar","others":["zein"]}
    {"type":"complaint","call":"c1","reason":"was cut off"}
    {"type":"review","purpose":"complaint","call":"c1","reviewer":"hana","score":40}

`others` is every other member of staff who took part, by the ids that reviewers.json uses. A review's `purpose` is `sample` or `complaint`, as the queue says, and its score is a whole number from 0 to 100. It should also have the `agent` from the queue, and is then refused if a correction has given the call to someone else. Without that, it counts for whoever is the call's agent when it arrives.

**The archive** is at ARCHIVE_URL, and is sent ARCHIVE_TOKEN as a bearer token if that's set. `GET /recordings/ID` returns a WAV file. A recording is unavailable if that's empty or the status is 404 or 410, and `GET /health` then succeeds. Any other failure is tried again until the recording expires.

## How it's fair
**The draw.** A call's ticket is the first 16 digits of `printf 'SEED:ID' | sha256sum`. For each agent, call type and week (Sunday to Saturday in Cairo), the lowest tickets are the sample. The next lowest replaces a call that's unavailable, or that expired before it could be fetched.

**The score** is each call type's mean review, to two places, weighted by how many calls of that type the agent took. Types with no review are left out. It's `thin` if it has fewer than `min_reviews` reviews, or if over 20% of the agent's calls are of types with fewer than two. A type whose only call was reviewed doesn't count against it. A score is `provisional` until the week's last recording has expired, and then `final`.

## What's proved and what's tested
Proved, for every input. `stet prove --list-claims` lists the claims themselves.
- **Reports.** A call has the details of its report that ended last, and everyone whom any of its accepted reports named. A report is refused only if it ends more than a day from now, or it and its call are both in closed weeks. This lasts while the call's week is open. Reading the JSON, and getting the calls back after a restart, are only tested.
- **The draw.** Each call is in the pool of its week, agent and type, and in no other. A pool's sample is the front of its line, without the calls that are lost. So the same seed and reports give the same sample, in any order and with any repeats, if the same recordings are lost (NOTES.md says when they may not be). Working out a ticket and a Cairo week is only tested.
- **Replacements.** A call is lost only if it expired with no review opened, or a fetch for the sample was reported as gone. That takes a health check that passed, and a failed fetch never counts. Reading the archive's replies, passing a fetch's outcome between tasks, fetching in time, and asking again after a later leg are only tested.
- **Complaints.** Taking in a complaint, and assigning, scoring or losing its review, leave the random sample and its reviews exactly as they were. No other change to the sample depends on the complaints, and nor does the list of its recordings to fetch. That complaints can't hold up those fetches is only tested.
- **Reviewers.** Each row in a reviewer's queue is for a call that they took no part in, by all the accepted reports so far, and in a language that they're listed with. A call is listed as unassigned only if that rules out everyone. Only the assigned reviewer can score it, and no later score replaces theirs. Before a round shows any score, those that a report has ruled out are made void. A review that names an agent is never taken as another's, and a void score isn't taken again unless its line names the call's agent. That each call which is due reaches a queue, the rest of its row, and the sharing of work are only tested.
- **Scores.** An agent's row in scores.csv is worked out from all their calls of that week, and from the random reviews of the picked calls alone. The score is the weighted mean above, to the nearest hundredth, and lies between the agent's worst and best types. It's thin if it has fewer than `min_reviews` reviews, or at most one of a type with several calls that is over 20% of the mix. It isn't thin with enough reviews and two of every type. The cases in between, writing the number, the row's other columns and the other sheets are only tested.
- **Saving.** A round removes no inbox file, and publishes no queue or week, until its save has succeeded. No week closes until a round has dealt with the inbox files that were read. A week's calls are deleted only after its sheets are published, and their reviews and complaints go with them. That a save survives a crash, and the final sheets that a restart finishes, are only tested.

The proofs about sheets stop at their rows, before those are written as CSV files. Tests also check the whole draw against a plain model, the sheets against the raw reports, the timing, and the worker under simulated crashes, power cuts, disk errors and archive failures. test/run.py checks the built program against an independent calculation, with shuffled input and real kills. The form of each event and setting, and that a saved review's reviewer was eligible, are checked at run time as they're read.

With 1.5 million calls in its open weeks, the worker takes about 500 MB and starts in 4 s. Adding a call takes longer as its pool grows: 300,000 calls of one agent, type and week take 27 s to load, so leave automated lines out of the stream.
