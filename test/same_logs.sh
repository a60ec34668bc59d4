#!/bin/sh
# Small made-up stations, whose whole logs are known.
set -eu

"$PROGRAM" synth a --length 15m --songs 4 --jingles 3 --seed 40
cat > a.log <<'END'
status,track,start_sample,end_sample,time,planned,length,cut,votes
ok,jingle-003,0,52989,0:00:00.000,0:00:00.000,0:00:06.623,,389
ok,jingle-003,52989,105978,0:00:06.623,0:00:06.000,0:00:06.623,,390
unknown,,105978,402190,0:00:13.247,,0:00:37.026,,
shortened,song-002,402190,1512880,0:00:50.273,0:00:50.000,0:02:18.836,0:00:35.613,3518
ok,song-004,1512880,2980817,0:03:09.110,0:03:09.000,0:03:03.492,,3503
ok,song-003,2980817,4966665,0:06:12.602,0:06:13.000,0:04:08.231,,8895
ok,jingle-003,4960822,5013811,0:10:20.102,0:10:20.000,0:00:06.623,,334
ok,jingle-001,5013811,5064649,0:10:26.726,0:10:27.000,0:00:06.354,,209
ok,jingle-001,5064649,5115487,0:10:33.081,0:10:33.000,0:00:06.354,,221
ok,song-001,5115487,6360915,0:10:39.435,0:10:39.000,0:02:35.678,,3690
unknown,,6360915,7200000,0:13:15.114,,0:01:44.885,,
END
"$PROGRAM" scan a/library a/air.wav --plan a/plan.csv | diff a.log -
"$PROGRAM" scan a/library a/air.wav --plan a/plan.csv --threads 3 --chunk 21s | diff a.log -

"$PROGRAM" synth b --length 15m --songs 4 --jingles 3 --seed 18
cat > mine.csv <<'END'
time,track
0:00:00,song-001
0:06:00,song-002
0:11:00,jingle-002
0:11:13,jingle-003
0:13:35,jingle-003
0:15:00,song-004
END
cat > b.log <<'END'
status,track,start_sample,end_sample,time,planned,length,cut,votes
extra_shortened,song-001,0,1110242,0:00:00.000,,0:02:18.780,0:01:38.220,5235
ok,song-001,1110242,3006248,0:02:18.780,0:00:00.000,0:03:57.000,,8220
ok,song-002,3006248,5155818,0:06:15.781,0:06:00.000,0:04:28.696,,11659
unknown,,5155818,5338195,0:10:44.477,,0:00:22.797,,
missed,jingle-002,,,,0:11:00.000,,,
extra,jingle-001,5338195,5389341,0:11:07.274,,0:00:06.393,,222
ok,jingle-003,5389341,5476776,0:11:13.667,0:11:13.000,0:00:10.929,,518
extra,jingle-003,5476776,5564211,0:11:24.597,,0:00:10.929,,464
unknown,,5564211,6524211,0:11:35.526,,0:02:00.000,,
ok,jingle-003,6524211,6611646,0:13:35.526,0:13:35.000,0:00:10.929,,490
unknown,,6611646,7200000,0:13:46.455,,0:01:13.544,,
unrecorded,song-004,,,,0:15:00.000,,,
END
"$PROGRAM" scan b/library b/air.wav --plan mine.csv | diff b.log -

# With --varispeed, a station at its own speed gains only a column, and another's tracks stay unknown.
"$PROGRAM" synth s --length 15m --songs 4 --jingles 3 --seed 25
cat > s.log <<'END'
status,track,start_sample,end_sample,time,planned,length,cut,votes,speed
ok,song-004,0,1299906,0:00:00.000,0:00:00.000,0:02:42.488,,5836,0.00
shortened,song-004,1295558,2199254,0:02:41.944,0:02:42.000,0:01:52.962,0:00:49.526,3527,0.00
shortened,song-003,2199242,3819911,0:04:34.905,0:04:35.000,0:03:22.583,0:00:28.377,4050,0.00
missed,jingle-002,,,,0:04:35.000,,,,
ok,jingle-003,3819911,3912872,0:07:57.488,0:07:57.000,0:00:11.620,,509,0.00
ok,jingle-003,3912872,4005833,0:08:09.109,0:08:09.000,0:00:11.620,,572,0.00
ok,song-003,4005833,5853522,0:08:20.729,0:08:21.000,0:03:50.961,,4262,0.00
ok,jingle-002,5853522,5910595,0:12:11.690,0:12:11.000,0:00:07.134,,284,0.00
unknown,,5910595,7200000,0:12:18.824,,0:02:41.175,,,
END
"$PROGRAM" scan s/library s/air.wav --plan s/plan.csv --varispeed 4 | diff s.log -
cat > s.log <<'END'
status,track,start_sample,end_sample,time,planned,length,cut,votes,speed
ok,song-004,0,1299906,0:00:00.000,,0:02:42.488,,5836,0.00
shortened,song-004,1295558,2199254,0:02:41.944,,0:01:52.962,0:00:49.526,3527,0.00
shortened,song-003,2199242,3819911,0:04:34.905,,0:03:22.583,0:00:28.377,4050,0.00
ok,jingle-003,3819911,3912872,0:07:57.488,,0:00:11.620,,509,0.00
ok,jingle-003,3912872,4005833,0:08:09.109,,0:00:11.620,,572,0.00
ok,song-003,4005833,5853522,0:08:20.729,,0:03:50.961,,4262,0.00
ok,jingle-002,5853522,5910595,0:12:11.690,,0:00:07.134,,284,0.00
unknown,,5910595,7200000,0:12:18.824,,0:02:41.175,,,
END
"$PROGRAM" scan s/library s/air.wav --varispeed 0 --threads 3 --chunk 21s | diff s.log -

"$PROGRAM" synth t --length 15m --songs 4 --jingles 3 --seed 9 --varispeed 2.5
cat > t.log <<'END'
status,track,start_sample,end_sample,time,planned,length,cut,votes,speed
unknown,,0,7200000,0:00:00.000,,0:15:00.000,,,
END
"$PROGRAM" scan s/library t/air.wav --varispeed 4 | diff t.log -
