#!/usr/bin/env python3
"""Runs the built program, $PROGRAM, against a real HTTP archive, and checks its sheets against an
independent calculation. Give it a number of calls to try another size."""
import collections
import contextlib
import csv
import datetime
import fractions
import hashlib
import http.server
import json
import math
import os
import pathlib
import random
import subprocess
import sys
import threading
import time

PROGRAM = os.environ["PROGRAM"]
CALLS = int(sys.argv[1]) if len(sys.argv) > 1 else 100_000
AGENTS = max(CALLS // 2500, 3)
SEED = "a seed for the test"
REVIEWERS = {"agent0": ["ar", "en"], "agent1": ["ar"], "lead": ["ar", "en"], "chef": ["fr", "en"]}


def is_lost(call_id):
    return call_id.endswith("7")


def score_of(call_id):
    return int(call_id[1:]) % 101


class Archive(http.server.BaseHTTPRequestHandler):
    def do_GET(self):
        time.sleep(0.005)
        body = self.path.encode()
        with contextlib.suppress(ConnectionError):  # The worker may have been killed.
            self.send_response(404 if is_lost(self.path) else 200)
            self.send_header("Content-Length", str(len(body)))
            self.end_headers()
            self.wfile.write(body)

    def log_message(self, *_):
        pass


def start_archive():
    http.server.ThreadingHTTPServer.request_queue_size = 64
    server = http.server.ThreadingHTTPServer(("127.0.0.1", 0), Archive)
    threading.Thread(target=server.serve_forever, daemon=True).start()
    os.environ["ARCHIVE_URL"] = f"http://127.0.0.1:{server.server_port}"


def make_calls(rng):
    """Returns the calls of four whole weeks, and the week of each. They're stamped at midday in
    UTC, which is the same day in Cairo."""
    day = datetime.datetime.now(datetime.timezone.utc).date() - datetime.timedelta(days=2)
    last_sunday = day - datetime.timedelta(days=day.isoweekday() % 7)
    calls, week_of = {}, {}
    for number in range(CALLS):
        week = last_sunday - datetime.timedelta(weeks=rng.randint(1, 4))
        call = {
            "type": "call",
            "id": f"c{number}",
            "ended": f"{week + datetime.timedelta(days=rng.randrange(7))}T12:00:00Z",
            "agent": f"agent{rng.randrange(AGENTS)}",
            "call_type": rng.choices(["billing", "sales", "دعم"], [80, 19, 1])[0],
            "language": rng.choices(["ar", "en", "fr"], [80, 15, 5])[0],
            "others": rng.choices([[], ["lead"]], [9, 1])[0],
        }
        calls[call["id"]], week_of[call["id"]] = call, str(week)
    return calls, week_of


def make_desk(name):
    desk = pathlib.Path(name)
    desk.mkdir()
    (desk / "config.json").write_text(json.dumps({"seed": SEED, "retention_days": 45}))
    roster = [{"id": who, "languages": speaks} for who, speaks in REVIEWERS.items()]
    (desk / "reviewers.json").write_text(json.dumps(roster))
    return desk


def send(desk, events):
    lines = "".join(json.dumps(event) + "\n" for event in events)
    subprocess.run([PROGRAM, "send", desk], input=lines.encode(), check=True)


def run_once(desk):
    began = time.monotonic()
    subprocess.run([PROGRAM, "run", desk, "--once"], check=True, timeout=900)
    print(f"{desk}: {time.monotonic() - began:.1f} s")


def rows(path):
    with open(path, encoding="utf-8-sig", newline="") as sheet:
        return list(csv.DictReader(sheet))


def review_everything(desk, calls):
    reviews = []
    for who, speaks in REVIEWERS.items():
        for row in rows(desk / "queue" / f"{who}.csv"):
            call = calls[row["call"]]
            assert who != call["agent"] and who not in call["others"] and call["language"] in speaks
            assert (desk / row["recording"]).read_text() == f"/recordings/{call['id']}"
            score = score_of(call["id"]) if row["purpose"] == "sample" else 0
            reviews.append({**row, "type": "review", "reviewer": who, "score": score})
    send(desk, reviews)
    run_once(desk)


def rounded(value):
    return math.floor(value + fractions.Fraction(1, 2))


def expected_results(calls, week_of):
    pools = collections.defaultdict(list)
    for call in calls.values():
        pools[week_of[call["id"]], call["agent"], call["call_type"]].append(call["id"])

    sample, points, weights = set(), collections.Counter(), collections.Counter()
    for (week, agent, _), ids in pools.items():
        ids.sort(key=lambda one: hashlib.sha256(f"{SEED}:{one}".encode()).hexdigest())
        picked = [one for one in ids if not is_lost(one)][:3]
        sample.update(picked)
        if picked:
            mean = rounded(fractions.Fraction(100 * sum(map(score_of, picked)), len(picked)))
            points[week, agent] += len(ids) * mean
            weights[week, agent] += len(ids)
    hundredths = {key: rounded(fractions.Fraction(points[key], weights[key])) for key in weights}
    return sample, {key: f"{n // 100}.{n % 100:02}" for key, n in hundredths.items()}


def published_results(desk):
    sample, scores = set(), {}
    for week in (desk / "reports").glob("2*"):
        drawn = rows(week / "sample.csv")
        sample.update(row["call"] for row in drawn if row["status"] != "unavailable")
        scores.update({(week.name, row["agent"]): row["score"] for row in rows(week / "scores.csv")})
    return sample, scores


def main():
    rng = random.Random(1)
    start_archive()
    calls, week_of = make_calls(rng)
    expected = expected_results(calls, week_of)

    calm = make_desk("calm")
    send(calm, calls.values())
    run_once(calm)
    review_everything(calm, calls)
    assert published_results(calm) == expected

    # The same calls come shuffled, with repeats and complaints, to a worker that keeps being killed.
    stormy = make_desk("stormy")
    events = list(calls.values()) + rng.sample(list(calls.values()), CALLS // 10)
    flagged = rng.sample(sorted(expected[0]), 10) + rng.sample(list(calls), CALLS // 1000)
    events += [{"type": "complaint", "call": one, "reason": "rude"} for one in flagged]
    rng.shuffle(events)
    for part in range(4):
        worker = subprocess.Popen([PROGRAM, "run", stormy])
        try:
            send(stormy, events[part::4])
            time.sleep(rng.uniform(1, 3))
        finally:
            worker.kill()
            worker.wait()
    run_once(stormy)
    review_everything(stormy, calls)
    assert published_results(stormy) == expected

    for desk in calm, stormy:
        for folder in "inbox", "rejected", "recordings/sample", "recordings/complaint":
            assert not os.listdir(desk / folder), f"{desk}/{folder} isn't empty"


main()
