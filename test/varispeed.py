#!/usr/bin/env python3
"""Scans the longest and the shortest tracks at the ends of the range, with a recorder's drift on top.

The tracks are sped up here, by straight lines between their samples, and not by the program.
"""
import array, os
from helpers import RATE, plays, read, rows_of, run, write


def sped(samples, percent):
    step, out = 1 + percent / 100, array.array("h")
    for n in range(int((len(samples) - 1) / step)):
        at, past = divmod(n * step, 1)
        out.append(round(samples[int(at)] * (1 - past) + samples[int(at) + 1] * past))
    return out


run("synth", "s", "--length", "1s", "--songs", "5", "--jingles", "1")
songs = [read(f"s/library/song-00{n}.wav") for n in range(1, 6)]
tracks = {
    "long": sum(songs[:4], array.array("h"))[: 600 * RATE],
    "short": read("s/library/jingle-001.wav")[: 3 * RATE],
    "ballad": songs[4][: 20 * RATE],
}
tracks["ballad-up"] = sped(tracks["ballad"], 2)
os.mkdir("library")
for name, samples in tracks.items():
    write(f"library/{name}.wav", samples)

# Each play has the track that airs, its speed, the seconds that are cut off, and what's logged.
air, expected = songs[4][-12_345:], []
for name, speed, cut, logged_name, logged_speed in [
    ("long", 4.0104, 0, "long", 4.01),
    ("long", -4.0096, 0, "long", -4.01),
    ("short", 4.0104, 0, "short", 4.01),
    ("short", -4.0096, 0, "short", -4.01),
    ("short", 0, 0, "short", 0),
    ("long", 0.013, 500, "long", 0.01),
    ("ballad", 0.5, 0, "ballad", 0.5),
    ("ballad", 2.5, 0, "ballad-up", 0.49),
    ("long", -2.75, 540, "long", -2.75),
]:
    start = len(air)
    air += sped(tracks[name][: len(tracks[name]) - cut * RATE], speed)
    expected.append((logged_name, start, len(air), cut, logged_speed))

write("air.wav", air + array.array("h", bytes(2 * RATE)))
log = run("scan", "library", "air.wav", "--varispeed", "4")
assert run("scan", "library", "air.wav", "--varispeed", "4", "-j", "3", "--chunk", "21s") == log
rows = plays(rows_of(log))
assert len(rows) == len(expected), log
for row, (name, start, end, cut, speed) in zip(rows, expected):
    assert (row["status"], row["track"]) == ("shortened" if cut else "ok", name), row
    assert abs(int(row["start_sample"]) - start) <= RATE // 100, row
    assert abs(int(row["end_sample"]) - end) <= (RATE // 10 if cut else RATE // 100), row
    assert abs(float(row["speed"]) - speed) <= (0.1 if name == "short" else 0.02), row
    if cut:
        _, minutes, seconds = row["cut"].split(":")
        assert abs(60 * int(minutes) + float(seconds) - cut) <= 0.1, row
