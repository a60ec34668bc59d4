#!/usr/bin/env python3
"""Scans a week of songs that aren't in a library of 1,060 tracks, and prints the false rows.

It takes about five minutes, and 14 GB in a temporary folder. PROGRAM is the full path of the built
program. The argument is a seed.
"""
import glob, os, pathlib, shutil, struct, sys, tempfile

sys.path.insert(0, str(pathlib.Path(__file__).resolve().parents[1] / "test"))
from helpers import RATE, plays, rows_of, run

WEEK = 168 * 3600 * RATE
SEED = int(sys.argv[1]) if sys.argv[1:] else 1


def header(size):
    sizes = struct.pack("<IQQQI", 28, 2 * size + 72, 2 * size, size, 0)
    pcm = struct.pack("<IHHIIHH", 16, 1, 1, RATE, 2 * RATE, 2, 16)
    return b"RF64\xff\xff\xff\xffWAVEds64" + sizes + b"fmt " + pcm + b"data\xff\xff\xff\xff"


with tempfile.TemporaryDirectory() as folder:
    os.chdir(folder)
    run("synth", "known", "--length", "1s", "--songs", "1000", "--jingles", "60", "--seed", str(SEED))
    with open("air.wav", "wb") as air:
        air.write(header(WEEK))
        left, seed = 2 * WEEK, 1000 * SEED
        while left > 0:
            seed += 1
            run("synth", "other", "--length", "1s", "--songs", "100", "--seed", str(seed))
            for path in sorted(glob.glob("other/library/song-*.wav")):
                with open(path, "rb") as song:
                    left -= air.write(song.read()[44:][:left])
            shutil.rmtree("other")

    for options in [], ["--varispeed", "4"]:
        log = run("scan", "known/library", "air.wav", *options)
        rows = plays(rows_of(log))
        seconds = [(int(row["end_sample"]) - int(row["start_sample"])) / RATE for row in rows]
        print(len(rows), "false rows with", options, "of", seconds, "seconds")
        assert len(rows) <= 10 and all(each < 10 for each in seconds), rows
