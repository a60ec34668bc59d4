#!/usr/bin/env python3
"""Scans small made-up stations, whose whole logs are known to the sample and the vote.

The owner's files of cases change between tickets, so no test reads them. Each case is here once.
"""
import os, subprocess
from helpers import PROGRAM, run

SMALL = "--length 15m --songs 4 --jingles 3"
COLUMNS = "status,track,start_sample,end_sample,time,planned,length,cut,votes"


def synth(arguments):
    assert run("synth", *arguments.split()) == ""


def write_plan(text):
    with open("mine.csv", "wb") as file:
        file.write(text.encode())


def expect_log(arguments, rows):
    """Expects a scan to print just these rows, and the same with other threads and chunks."""
    wanted = COLUMNS + (",speed\n" if "--varispeed" in arguments else "\n") + rows
    for command in f"scan {arguments}", f"scan {arguments} --threads 3 --chunk 21s":
        log = run(*command.split())
        assert log == wanted, f"{command} should print\n{wanted}but printed\n{log}"


def expect_refusal(command, reason):
    """Expects exit code 1, no log, and a message that has `reason` in it."""
    result = subprocess.run([PROGRAM, *command.split()], capture_output=True, text=True)
    assert (result.returncode, result.stdout) == (1, "") and reason in result.stderr, result


# A station that keeps to its plan but for a cut, and one that doesn't.
synth(f"faithful {SMALL} --seed 40")
expect_log("faithful/library faithful/air.wav --plan faithful/plan.csv", """\
ok,jingle-003,0,52989,0:00:00.000,0:00:00.000,0:00:06.623,,389
ok,jingle-003,52989,105978,0:00:06.623,0:00:06.000,0:00:06.623,,390
unknown,,105978,402190,0:00:13.247,,0:00:37.026,,
shortened,song-002,402190,1512880,0:00:50.273,0:00:50.000,0:02:18.836,0:00:35.613,3518
ok,song-004,1512880,2980817,0:03:09.110,0:03:09.000,0:03:03.492,,3503
ok,song-003,2980817,4966665,0:06:12.602,0:06:13.000,0:04:08.231,,8895
ok,jingle-003,4960822,5013811,0:10:20.102,0:10:20.000,0:00:06.623,,334
ok,jingle-001,5013811,5064649,0:10:26.726,0:10:27.000,0:00:06.354,,209
ok,jingle-001,5064649,5115487,0:10:33.081,0:10:33.000,0:00:06.354,,221
ok,song-001,5115487,6360915,0:10:39.435,0:10:39.000,0:02:35.678,,3690
unknown,,6360915,7200000,0:13:15.114,,0:01:44.885,,
""")

synth(f"wayward {SMALL} --seed 18")
write_plan("""\
time,track
0:00:00,song-001
0:06:00,song-002
0:11:00,jingle-002
0:11:13,jingle-003
0:13:35,jingle-003
0:15:00,song-004
""")
expect_log("wayward/library wayward/air.wav --plan mine.csv", """\
extra_shortened,song-001,0,1110242,0:00:00.000,,0:02:18.780,0:01:38.220,5235
ok,song-001,1110242,3006248,0:02:18.780,0:00:00.000,0:03:57.000,,8220
ok,song-002,3006248,5155818,0:06:15.781,0:06:00.000,0:04:28.696,,11659
unknown,,5155818,5338195,0:10:44.477,,0:00:22.797,,
missed,jingle-002,,,,0:11:00.000,,,
extra,jingle-001,5338195,5389341,0:11:07.274,,0:00:06.393,,222
ok,jingle-003,5389341,5476776,0:11:13.667,0:11:13.000,0:00:10.929,,518
extra,jingle-003,5476776,5564211,0:11:24.597,,0:00:10.929,,464
unknown,,5564211,6524211,0:11:35.526,,0:02:00.000,,
ok,jingle-003,6524211,6611646,0:13:35.526,0:13:35.000,0:00:10.929,,490
unknown,,6611646,7200000,0:13:46.455,,0:01:13.544,,
unrecorded,song-004,,,,0:15:00.000,,,
""")

# With --varispeed, a station at its own speed gains only a column, and another's tracks stay unknown.
synth(f"steady {SMALL} --seed 25")
expect_log("steady/library steady/air.wav --plan steady/plan.csv --varispeed 4", """\
ok,song-004,0,1299906,0:00:00.000,0:00:00.000,0:02:42.488,,5836,0.00
shortened,song-004,1295558,2199254,0:02:41.944,0:02:42.000,0:01:52.962,0:00:49.526,3527,0.00
shortened,song-003,2199242,3819911,0:04:34.905,0:04:35.000,0:03:22.583,0:00:28.377,4050,0.00
missed,jingle-002,,,,0:04:35.000,,,,
ok,jingle-003,3819911,3912872,0:07:57.488,0:07:57.000,0:00:11.620,,509,0.00
ok,jingle-003,3912872,4005833,0:08:09.109,0:08:09.000,0:00:11.620,,572,0.00
ok,song-003,4005833,5853522,0:08:20.729,0:08:21.000,0:03:50.961,,4262,0.00
ok,jingle-002,5853522,5910595,0:12:11.690,0:12:11.000,0:00:07.134,,284,0.00
unknown,,5910595,7200000,0:12:18.824,,0:02:41.175,,,
""")
expect_log("steady/library steady/air.wav --varispeed 0", """\
ok,song-004,0,1299906,0:00:00.000,,0:02:42.488,,5836,0.00
shortened,song-004,1295558,2199254,0:02:41.944,,0:01:52.962,0:00:49.526,3527,0.00
shortened,song-003,2199242,3819911,0:04:34.905,,0:03:22.583,0:00:28.377,4050,0.00
ok,jingle-003,3819911,3912872,0:07:57.488,,0:00:11.620,,509,0.00
ok,jingle-003,3912872,4005833,0:08:09.109,,0:00:11.620,,572,0.00
ok,song-003,4005833,5853522,0:08:20.729,,0:03:50.961,,4262,0.00
ok,jingle-002,5853522,5910595,0:12:11.690,,0:00:07.134,,284,0.00
unknown,,5910595,7200000,0:12:18.824,,0:02:41.175,,,
""")

synth(f"other {SMALL} --seed 9 --varispeed 2.5")
expect_log("steady/library other/air.wav --varispeed 4", """\
unknown,,0,7200000,0:00:00.000,,0:15:00.000,,,
""")

# Plays at other speeds.
synth(f"varied {SMALL} --seed 25 --varispeed 3")
expect_log("varied/library varied/air.wav --plan varied/plan.csv --varispeed 3", """\
ok,song-004,0,1299906,0:00:00.000,0:00:00.000,0:02:42.488,,5836,0.00
shortened,song-004,1295558,2199242,0:02:41.944,0:02:42.000,0:01:52.960,0:00:49.527,3527,0.00
shortened,song-003,2199242,3792964,0:04:34.905,0:04:35.000,0:03:19.215,0:00:28.797,4107,1.48
missed,jingle-002,,,,0:04:35.000,,,,
ok,jingle-003,3792964,3886665,0:07:54.120,0:07:54.000,0:00:11.712,,652,-0.79
ok,jingle-003,3886665,3979626,0:08:05.833,0:08:05.000,0:00:11.620,,577,0.00
ok,song-003,3979626,5827315,0:08:17.453,0:08:17.000,0:03:50.961,,4184,0.00
ok,jingle-002,5827315,5885245,0:12:08.414,0:12:08.000,0:00:07.241,,333,-1.48
unknown,,5885245,7200000,0:12:15.655,,0:02:44.344,,,
""")

# A spreadsheet's plan, with an item at the tolerance's edge, and then a plan with it just beyond.
one_jingle = "varied/library varied/library/jingle-003.wav --plan mine.csv --tolerance 2s"
write_plan('\ufefftrack,note,time\r\nsong-001,"late, if at all",25:03:00\r\njingle-003,top of the hour,0:00:02\r\n')
expect_log(one_jingle, """\
ok,jingle-003,0,92961,0:00:00.000,0:00:02.000,0:00:11.620,,738
unrecorded,song-001,,,,25:03:00.000,,,
""")
write_plan("time,track\n0:00:02.001,jingle-003\n")
expect_log(one_jingle, """\
extra,jingle-003,0,92961,0:00:00.000,,0:00:11.620,,738
missed,jingle-003,,,,0:00:02.001,,,
""")

# A plan, a recording, a library and a folder that can't be used.
write_plan("time,track\n0:00:00,jingle-003\n0:60:00,song-001\n")
expect_refusal(f"scan {one_jingle}", "0:60:00")
expect_refusal("scan varied/library varied/plan.csv", "WAV")
os.mkdir("bare")
with open("bare/notes.txt", "w") as notes:
    notes.write("not a track\n")
expect_refusal("scan bare varied/air.wav", "library")
expect_refusal("synth varied --length 1s --songs 1 --jingles 1", "empty")

# Plans with stars.
synth(f"stars {SMALL} --seed 31")
write_plan("""\
time,track
0:00:00,jingle-*
0:00:11,jingle-*
0:00:16,song-002
0:03:44,jingle-*
0:03:49,jingle-*
0:03:54,song-001
0:07:46,jingle-*
0:07:51,jingle-*
0:07:57,song-003
0:11:27,song-004
""")
expect_log("stars/library stars/air.wav --plan mine.csv --tolerance 2s", """\
ok,jingle-002,0,87428,0:00:00.000,0:00:00.000,0:00:10.928,,498
ok,jingle-001,87428,128670,0:00:10.928,0:00:11.000,0:00:05.155,,277
ok,song-002,128670,1791909,0:00:16.083,0:00:16.000,0:03:27.904,,5250
ok,jingle-001,1791517,1832759,0:03:43.939,0:03:44.000,0:00:05.155,,291
ok,jingle-003,1832759,1874878,0:03:49.094,0:03:49.000,0:00:05.264,,260
ok,song-001,1874878,3574145,0:03:54.359,0:03:54.000,0:03:32.408,,9026
unknown,,3574145,3730433,0:07:26.768,,0:00:19.536,,
ok,jingle-001,3730433,3771675,0:07:46.304,0:07:46.000,0:00:05.155,,304
ok,jingle-003,3771675,3813794,0:07:51.459,0:07:51.000,0:00:05.264,,261
ok,song-003,3813794,5497461,0:07:56.724,0:07:57.000,0:03:30.458,,5463
ok,song-004,5497461,7181116,0:11:27.182,0:11:27.000,0:03:30.456,,6312
unknown,,7181116,7200000,0:14:57.639,,0:00:02.360,,
""")

write_plan("""\
time,track
0:00:00,*
0:00:16,jingle-*
0:03:44,jingle-001*
0:04:10,jingle-*
0:07:30,*
0:07:57,s*
0:15:00,song-*
""")
expect_log("stars/library stars/air.wav --plan mine.csv --tolerance 2s", """\
ok,jingle-002,0,87428,0:00:00.000,0:00:00.000,0:00:10.928,,498
extra,jingle-001,87428,128670,0:00:10.928,,0:00:05.155,,277
missed,jingle-*,,,,0:00:16.000,,,
extra,song-002,128670,1791909,0:00:16.083,,0:03:27.904,,5250
ok,jingle-001,1791517,1832759,0:03:43.939,0:03:44.000,0:00:05.155,,291
extra,jingle-003,1832759,1874878,0:03:49.094,,0:00:05.264,,260
extra,song-001,1874878,3574145,0:03:54.359,,0:03:32.408,,9026
missed,jingle-*,,,,0:04:10.000,,,
unknown,,3574145,3730433,0:07:26.768,,0:00:19.536,,
missed,*,,,,0:07:30.000,,,
extra,jingle-001,3730433,3771675,0:07:46.304,,0:00:05.155,,304
extra,jingle-003,3771675,3813794,0:07:51.459,,0:00:05.264,,261
ok,song-003,3813794,5497461,0:07:56.724,0:07:57.000,0:03:30.458,,5463
extra,song-004,5497461,7181116,0:11:27.182,,0:03:30.456,,6312
unknown,,7181116,7200000,0:14:57.639,,0:00:02.360,,
unrecorded,song-*,,,,0:15:00.000,,,
""")

write_plan("""\
time,track
0:00:01,song-*
0:02:42,song-00*
0:04:36,jingle-*
0:08:21,song-003
0:12:12,jingle-*
""")
expect_log("steady/library steady/air.wav --plan mine.csv --tolerance 3s --varispeed 1", """\
ok,song-004,0,1299906,0:00:00.000,0:00:01.000,0:02:42.488,,5836,0.00
shortened,song-004,1295558,2199254,0:02:41.944,0:02:42.000,0:01:52.962,0:00:49.526,3527,0.00
extra_shortened,song-003,2199242,3819911,0:04:34.905,,0:03:22.583,0:00:28.377,4050,0.00
missed,jingle-*,,,,0:04:36.000,,,,
extra,jingle-003,3819911,3912872,0:07:57.488,,0:00:11.620,,509,0.00
extra,jingle-003,3912872,4005833,0:08:09.109,,0:00:11.620,,572,0.00
ok,song-003,4005833,5853522,0:08:20.729,0:08:21.000,0:03:50.961,,4262,0.00
ok,jingle-002,5853522,5910595,0:12:11.690,0:12:12.000,0:00:07.134,,284,0.00
unknown,,5910595,7200000,0:12:18.824,,0:02:41.175,,,
""")

for name in "promo-*", "*-001":
    write_plan(f"time,track\n0:00:00,{name}\n")
    expect_refusal("scan stars/library stars/air.wav --plan mine.csv", name)

# Songs that aren't in the library, but have the key, the tempo and a few bars of a track that is.
synth("a --length 1s --seed 16")
synth("b --length 1s --seed 126")
write_plan("time,track\n0:00:04,song-015\n")
expect_log("a/library b/library/song-017.wav --plan mine.csv", """\
unknown,,0,1572667,0:00:00.000,,0:03:16.583,,
missed,song-015,,,,0:00:04.000,,,
""")
expect_log("a/library b/library/song-017.wav --plan mine.csv --varispeed 4", """\
unknown,,0,1572667,0:00:00.000,,0:03:16.583,,,
missed,song-015,,,,0:00:04.000,,,,
""")

# The song itself is still found.
expect_log("a/library a/library/song-015.wav --plan mine.csv", """\
ok,song-015,0,1570099,0:00:00.000,0:00:04.000,0:03:16.262,,10395
""")

# A strange song isn't taken for a jingle either.
synth("c --length 1s --songs 1 --jingles 5 --seed 1079")
synth("d --length 1s --seed 218")
write_plan("time,track\n0:02:00,jingle-005\n")
expect_log("c/library d/library/song-027.wav --plan mine.csv", """\
unknown,,0,1251007,0:00:00.000,,0:02:36.375,,
missed,jingle-005,,,,0:02:00.000,,,
""")
