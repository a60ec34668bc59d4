#!/usr/bin/env python3
"""Scans a made-up station with the built program, and checks the log against what really aired.

Any arguments are options for synth. Without them, it makes four hours. If they end with
--varispeed PERCENT, the scan gets that too.
"""
import csv, itertools, os, subprocess, sys, time

RATE = 8000
VARISPEED = sys.argv[-2:] if "--varispeed" in sys.argv else []


def run(*arguments):
    return subprocess.check_output([os.environ["PROGRAM"], *arguments], text=True)


def scan(*options):
    began = time.monotonic()
    log = run("scan", "s/library", "s/air.wav", "--plan", "s/plan.csv", *VARISPEED, *options)
    print(f"{time.monotonic() - began:.1f} s to scan", *options)
    return log


def plays(rows):
    return [row for row in rows if row["track"] and row["start_sample"]]


def missed(rows):
    return sorted(row["track"] for row in rows if row["status"] == "missed")


run("synth", "s", *(sys.argv[1:] or "--length 4h --songs 20 --jingles 6 --seed 3".split()))
log = scan()
for options in ["--threads 1", "--threads 3", "--threads 2 --chunk 7s"]:
    assert scan(*options.split()) == log, f"the log differs with {options}"

found = list(csv.DictReader(log.splitlines()))
truth = list(csv.DictReader(open("s/truth.csv")))
assert {"ok", "shortened", "extra", "missed"} <= {row["status"] for row in truth}
assert missed(found) == missed(truth), "the wrong items were missed"

# If an extra play is nearer to an item's time than the play that was planned, the item is the extra's.
for (got, real), (_, later) in itertools.combinations(zip(plays(found), plays(truth)), 2):
    if (got["status"], real["status"], later["status"]) == ("ok", "extra", "ok") and real["track"] == later["track"]:
        hours, minutes, seconds = map(float, got["planned"].split(":"))
        due = RATE * (3600 * hours + 60 * minutes + seconds)
        if abs(int(real["start_sample"]) - due) < abs(int(later["start_sample"]) - due) <= 300 * RATE:
            real["status"], later["status"] = "ok", "extra"

errors = []
for got, real in zip(plays(found), plays(truth)):
    assert (got["status"], got["track"]) == (real["status"], real["track"]), (got, real)
    error = max(abs(int(got[edge]) - int(real[edge])) for edge in ["start_sample", "end_sample"])
    # A whole play is exact, or at another speed is rounded either way. A cut can be blurred by a
    # crossfade, or by music that's like the track.
    speed = float(real.get("speed", 0))
    assert error <= (3 * RATE if "shortened" in real["status"] else int(speed != 0)), (got, real)
    if VARISPEED:
        is_long = int(real["end_sample"]) - int(real["start_sample"]) >= 10 * RATE
        assert abs(float(got["speed"]) - speed) <= (0.02 if is_long else 0.1), (got, real)
        assert speed != 0 or got["speed"] == "0.00", (got, real)
    errors.append(error)

assert len(plays(found)) == len(plays(truth)) > 0, "the number of plays is wrong"
close = sum(error <= RATE // 1000 for error in errors)
print(f"{len(errors)} plays: {errors.count(0)} exact, {close} within 1 ms, at worst {max(errors)} samples")
assert close >= 0.99 * len(errors)

# The same seed makes the same audio at any thread count.
for threads in "1", "4":
    run("synth", threads, "--length", "1h", "--songs", "10", "--threads", threads, *VARISPEED)
subprocess.check_call(["diff", "-r", "1", "4"])
