#!/bin/sh
# Plans with stars, on small made-up stations whose whole logs are known.
set -eu

"$PROGRAM" synth a --length 15m --songs 4 --jingles 3 --seed 31
cat > mine.csv <<'END'
time,track
0:00:00,jingle-*
0:00:11,jingle-*
0:00:16,song-002
0:03:44,jingle-*
0:03:49,jingle-*
0:03:54,song-001
0:07:46,jingle-*
0:07:51,jingle-*
0:07:57,song-003
0:11:27,song-004
END
cat > known.log <<'END'
status,track,start_sample,end_sample,time,planned,length,cut,votes
ok,jingle-002,0,87428,0:00:00.000,0:00:00.000,0:00:10.928,,498
ok,jingle-001,87428,128670,0:00:10.928,0:00:11.000,0:00:05.155,,277
ok,song-002,128670,1791909,0:00:16.083,0:00:16.000,0:03:27.904,,5250
ok,jingle-001,1791517,1832759,0:03:43.939,0:03:44.000,0:00:05.155,,291
ok,jingle-003,1832759,1874878,0:03:49.094,0:03:49.000,0:00:05.264,,260
ok,song-001,1874878,3574145,0:03:54.359,0:03:54.000,0:03:32.408,,9026
unknown,,3574145,3730433,0:07:26.768,,0:00:19.536,,
ok,jingle-001,3730433,3771675,0:07:46.304,0:07:46.000,0:00:05.155,,304
ok,jingle-003,3771675,3813794,0:07:51.459,0:07:51.000,0:00:05.264,,261
ok,song-003,3813794,5497461,0:07:56.724,0:07:57.000,0:03:30.458,,5463
ok,song-004,5497461,7181116,0:11:27.182,0:11:27.000,0:03:30.456,,6312
unknown,,7181116,7200000,0:14:57.639,,0:00:02.360,,
END
"$PROGRAM" scan a/library a/air.wav --plan mine.csv --tolerance 2s | diff known.log -
"$PROGRAM" scan a/library a/air.wav --plan mine.csv --tolerance 2s --threads 3 --chunk 21s | diff known.log -

cat > mine.csv <<'END'
time,track
0:00:00,*
0:00:16,jingle-*
0:03:44,jingle-001*
0:04:10,jingle-*
0:07:30,*
0:07:57,s*
0:15:00,song-*
END
cat > known.log <<'END'
status,track,start_sample,end_sample,time,planned,length,cut,votes
ok,jingle-002,0,87428,0:00:00.000,0:00:00.000,0:00:10.928,,498
extra,jingle-001,87428,128670,0:00:10.928,,0:00:05.155,,277
missed,jingle-*,,,,0:00:16.000,,,
extra,song-002,128670,1791909,0:00:16.083,,0:03:27.904,,5250
ok,jingle-001,1791517,1832759,0:03:43.939,0:03:44.000,0:00:05.155,,291
extra,jingle-003,1832759,1874878,0:03:49.094,,0:00:05.264,,260
extra,song-001,1874878,3574145,0:03:54.359,,0:03:32.408,,9026
missed,jingle-*,,,,0:04:10.000,,,
unknown,,3574145,3730433,0:07:26.768,,0:00:19.536,,
missed,*,,,,0:07:30.000,,,
extra,jingle-001,3730433,3771675,0:07:46.304,,0:00:05.155,,304
extra,jingle-003,3771675,3813794,0:07:51.459,,0:00:05.264,,261
ok,song-003,3813794,5497461,0:07:56.724,0:07:57.000,0:03:30.458,,5463
extra,song-004,5497461,7181116,0:11:27.182,,0:03:30.456,,6312
unknown,,7181116,7200000,0:14:57.639,,0:00:02.360,,
unrecorded,song-*,,,,0:15:00.000,,,
END
"$PROGRAM" scan a/library a/air.wav --plan mine.csv --tolerance 2s | diff known.log -
"$PROGRAM" scan a/library a/air.wav --plan mine.csv --tolerance 2s --threads 3 --chunk 21s | diff known.log -

for name in 'promo-*' '*-001'; do
  printf 'time,track\n0:00:00,%s\n' "$name" > mine.csv
  code=0
  "$PROGRAM" scan a/library a/air.wav --plan mine.csv > out 2> error || code=$?
  test "$code" = 1
  test ! -s out
  grep -qF -- "$name" error
done

"$PROGRAM" synth b --length 15m --songs 4 --jingles 3 --seed 25
cat > mine.csv <<'END'
time,track
0:00:01,song-*
0:02:42,song-00*
0:04:36,jingle-*
0:08:21,song-003
0:12:12,jingle-*
END
cat > known.log <<'END'
status,track,start_sample,end_sample,time,planned,length,cut,votes,speed
ok,song-004,0,1299906,0:00:00.000,0:00:01.000,0:02:42.488,,5836,0.00
shortened,song-004,1295558,2199254,0:02:41.944,0:02:42.000,0:01:52.962,0:00:49.526,3527,0.00
extra_shortened,song-003,2199242,3819911,0:04:34.905,,0:03:22.583,0:00:28.377,4050,0.00
missed,jingle-*,,,,0:04:36.000,,,,
extra,jingle-003,3819911,3912872,0:07:57.488,,0:00:11.620,,509,0.00
extra,jingle-003,3912872,4005833,0:08:09.109,,0:00:11.620,,572,0.00
ok,song-003,4005833,5853522,0:08:20.729,0:08:21.000,0:03:50.961,,4262,0.00
ok,jingle-002,5853522,5910595,0:12:11.690,0:12:12.000,0:00:07.134,,284,0.00
unknown,,5910595,7200000,0:12:18.824,,0:02:41.175,,,
END
"$PROGRAM" scan b/library b/air.wav --plan mine.csv --tolerance 3s --varispeed 1 | diff known.log -
"$PROGRAM" scan b/library b/air.wav --plan mine.csv --tolerance 3s --varispeed 1 --threads 3 --chunk 21s | diff known.log -
