#!/usr/bin/env python3
"""Scans a made-up station with the built program, and checks the log against what really aired.

Any arguments are options for synth. Without them, it makes four hours. If they end with
--varispeed PERCENT, the scan gets that too.
"""
import csv, fnmatch, itertools, subprocess, sys, time
from helpers import RATE, plays, rows_of, run

VARISPEED = sys.argv[-2:] if "--varispeed" in sys.argv else []


def scan(*options, plan="s/plan.csv"):
    began = time.monotonic()
    log = run("scan", "s/library", "s/air.wav", "--plan", plan, *VARISPEED, *options)
    print(f"{time.monotonic() - began:.1f} s to scan", plan, *options)
    return log


def samples(time):
    hours, minutes, seconds = map(float, time.split(":"))
    return RATE * (3600 * hours + 60 * minutes + seconds)


def heard(rows):
    columns = ["track", "start_sample", "end_sample", "cut", "votes", "speed"]
    return [[row.get(column) for column in columns] for row in rows if row["start_sample"]]


def missed(rows):
    return sorted(row["track"] for row in rows if row["status"] == "missed")


run("synth", "s", *(sys.argv[1:] or "--length 4h --songs 20 --jingles 6 --seed 3".split()))
log = scan()
for options in ["--threads 1", "--threads 3", "--threads 2 --chunk 7s"]:
    assert scan(*options.split()) == log, f"the log differs with {options}"

found = rows_of(log)
truth = list(csv.DictReader(open("s/truth.csv")))
assert {"ok", "shortened", "extra", "missed"} <= {row["status"] for row in truth}
assert missed(found) == missed(truth), "the wrong items were missed"

# If an extra play is nearer to an item's time than the play that was planned, the item is the extra's.
for (got, real), (_, later) in itertools.combinations(zip(plays(found), plays(truth)), 2):
    if (got["status"], real["status"], later["status"]) == ("ok", "extra", "ok") and real["track"] == later["track"]:
        due = samples(got["planned"])
        if abs(int(real["start_sample"]) - due) < abs(int(later["start_sample"]) - due) <= 300 * RATE:
            real["status"], later["status"] = "ok", "extra"

errors = []
for got, real in zip(plays(found), plays(truth)):
    assert (got["status"], got["track"]) == (real["status"], real["track"]), (got, real)
    error = max(abs(int(got[edge]) - int(real[edge])) for edge in ["start_sample", "end_sample"])
    # A whole play is exact, or at another speed is rounded either way. A cut can be blurred by a
    # crossfade, or by music that's like the track.
    speed = float(real.get("speed", 0))
    assert error <= (3 * RATE if "shortened" in real["status"] else int(speed != 0)), (got, real)
    if VARISPEED:
        is_long = int(real["end_sample"]) - int(real["start_sample"]) >= 10 * RATE
        assert abs(float(got["speed"]) - speed) <= (0.02 if is_long else 0.1), (got, real)
        assert speed != 0 or got["speed"] == "0.00", (got, real)
    errors.append(error)

assert len(plays(found)) == len(plays(truth)) > 0, "the number of plays is wrong"
close = sum(error <= RATE // 1000 for error in errors)
print(f"{len(errors)} plays: {errors.count(0)} exact, {close} within 1 ms, at worst {max(errors)} samples")
assert close >= 0.99 * len(errors)

# Stars change nothing that was heard, and are only filled by what they allow. First every jingle has one,
# and then stars of each width are mixed with names.
plan = list(csv.reader(open("s/plan.csv")))[1:]
for starred in [
    [(due, "jingle-*" if name.startswith("jingle-") else name) for due, name in plan],
    [(due, [name, "*", name[:-1] + "*", name[0] + "*", name][n % 5]) for n, (due, name) in enumerate(plan)],
]:
    with open("stars.csv", "w") as file:
        csv.writer(file).writerows([("time", "track"), *starred])
    rows = rows_of(scan(plan="stars.csv"))
    assert heard(rows) == heard(found), "the plan changed what was heard"
    assert len(missed(rows)) <= len(missed(found)), "a looser plan missed more"
    assert sorted(row["planned"] for row in rows if row["planned"]) == sorted(due for due, _ in starred)
    for row in plays(rows):
        if row["planned"]:
            assert any(due == row["planned"] and fnmatch.fnmatchcase(row["track"], name) for due, name in starred), row
            assert abs(int(row["start_sample"]) - samples(row["planned"])) <= 300 * RATE, row

# The same seed makes the same audio at any thread count.
for threads in "1", "4":
    run("synth", threads, "--length", "1h", "--songs", "10", "--threads", threads, *VARISPEED)
subprocess.check_call(["diff", "-r", "1", "4"])
