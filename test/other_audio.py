#!/usr/bin/env python3
"""Scans audio that the program didn't make: flat sine tones, written by Python's wave module."""
import csv, math, os, random
from helpers import RATE, run, write

rng = random.Random(1)


def tune(seconds, note_seconds=0.25):
    out = []
    while len(out) < seconds * RATE:
        step = 2 * math.pi * 220 * 2 ** (rng.randrange(40) / 12) / RATE
        out += [8000 * math.sin(step * i) for i in range(int(note_seconds * RATE))]
    return out[: int(seconds * RATE)]


def noisy(samples, level):
    return [sample + rng.gauss(0, level) for sample in samples]


def muffled(samples):
    out = [0]
    for sample in samples:
        out.append(0.7 * out[-1] + 0.3 * sample)
    return out[1:]


def scan(*options):
    return run("scan", "library", "air.wav", *options)


tracks = {
    "song": tune(30),
    "slow": tune(30, note_seconds=0.5),
    "sting": tune(2),
    "jingle": tune(4),
    "loop": tune(2) * 30,
}
os.mkdir("library")
for name, samples in tracks.items():
    write(f"library/{name}.wav", samples)

# Each piece is a track's name and how many of its samples air. A stranger has no name.
air, expected = [], []
for name, size in [
    ("jingle", 32000), ("jingle", 32000), (None, 40123), ("song", 240000), ("slow", 240000),
    (None, 8077), ("sting", 16000), ("sting", 16000),
    ("loop", 480000), ("loop", 480000), ("song", 100001), ("song", 240000),
]:
    status = "unknown" if not name else "ok" if size == len(tracks[name]) else "shortened"
    expected.append((status, name or "", len(air), len(air) + size))
    air += (tracks[name] if name else tune(6))[:size]

# Each version of the recording, and by how many samples an edge may be off.
failed = False
for title, samples, slack in [
    ("clean", air, 8),
    ("quiet and inverted", [-sample / 50 for sample in air], 8),
    ("noisy", noisy(air, 2000), 80),
    ("as much noise as music", noisy([sample / 2 for sample in air], 2800), 2 * RATE),
    ("muffled", muffled(air), 2 * RATE),
]:
    write("air.wav", samples)
    printed = scan()
    # Loops and noise leave faint runs at every chunk's edge.
    for options in ["--threads 1 --chunk 1ms", "--threads 3 --chunk 5s", "--threads 8 --chunk 21s"]:
        assert scan(*options.split()) == printed, f"{title}: the log differs with {options}"

    lines = [line.rsplit(",", 1) for line in scan("--varispeed", "4").splitlines()]
    assert [line[0] for line in lines] == printed.splitlines(), f"{title}: --varispeed changes the log"
    assert {line[1] for line in lines} <= {"speed", "", "0.00"}, f"{title}: {lines}"

    rows = [(r[0], r[1], int(r[2]), int(r[3])) for r in list(csv.reader(printed.splitlines()))[1:]]
    # An edge that's off may leave a short gap.
    rows = [row for row in rows if row[1] or row[3] - row[2] > slack]
    wanted = [row for row in expected if row[1] or row[3] - row[2] > slack]
    if len(rows) != len(wanted) or not all(
        a[:2] == b[:2] and abs(a[2] - b[2]) <= slack and abs(a[3] - b[3]) <= slack
        for a, b in zip(rows, wanted)
    ):
        print(f"{title}: expected {wanted}, but got\n{printed}")
        failed = True

raise SystemExit(failed)
