#!/usr/bin/env python3
"""Scans ten-minute tracks in recordings that drift and slip as far as they may."""
import array, os
from helpers import RATE, plays, read, rows_of, run, write

LONGEST = 600 * RATE


def recorded(samples, sign, slip_at):
    """Gains or loses a sample in each 10,000, and 40 more in one place."""
    out = array.array("h")
    for at in range(0, len(samples), 10_000):
        piece = samples[at : at + 10_000]
        count = 41 if at == slip_at else 1
        out += piece[:count] + piece if sign > 0 else piece[count:]
    return out


run("synth", "s", "--length", "1s", "--songs", "5", "--jingles", "1")
songs = [read(f"s/library/song-00{n}.wav") for n in range(1, 6)]
track = sum(songs[:4], array.array("h"))[:LONGEST]
stranger = songs[4][: 10 * RATE]
os.mkdir("library")
write("library/long.wav", track)

for sign in 1, -1:
    for slip_at in 10_000, LONGEST // 2, LONGEST - 10_000:
        air, expected = stranger[:12_345], []
        for size in LONGEST, LONGEST, LONGEST - 5 * RATE:
            start = len(air)
            air += recorded(track[:size], sign, slip_at)
            expected.append(("ok" if size == LONGEST else "shortened", start, len(air)))

        write("air.wav", air + stranger)
        log = run("scan", "library", "air.wav")
        assert run("scan", "library", "air.wav", "--threads", "3", "--chunk", "21s") == log
        rows = plays(rows_of(log))
        assert len(rows) == len(expected), (sign, slip_at, log)
        for row, (status, start, end) in zip(rows, expected):
            error = max(abs(int(row["start_sample"]) - start), abs(int(row["end_sample"]) - end))
            assert row["status"] == status and error <= RATE // 100, (sign, slip_at, expected, log)
