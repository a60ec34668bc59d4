#!/bin/sh
# Songs that aren't in the library, but have the key, the tempo and a few bars of a track that is.
set -eu

"$PROGRAM" synth a --length 1s --seed 16
"$PROGRAM" synth b --length 1s --seed 126
printf 'time,track\n0:00:04,song-015\n' > mine.csv
cat > want.log <<'END'
status,track,start_sample,end_sample,time,planned,length,cut,votes
unknown,,0,1572667,0:00:00.000,,0:03:16.583,,
missed,song-015,,,,0:00:04.000,,,
END
"$PROGRAM" scan a/library b/library/song-017.wav --plan mine.csv | diff want.log -
cat > want.log <<'END'
status,track,start_sample,end_sample,time,planned,length,cut,votes,speed
unknown,,0,1572667,0:00:00.000,,0:03:16.583,,,
missed,song-015,,,,0:00:04.000,,,,
END
"$PROGRAM" scan a/library b/library/song-017.wav --plan mine.csv --varispeed 4 --threads 3 --chunk 21s | diff want.log -

# The song itself is still found.
cat > want.log <<'END'
status,track,start_sample,end_sample,time,planned,length,cut,votes
ok,song-015,0,1570099,0:00:00.000,0:00:04.000,0:03:16.262,,10395
END
"$PROGRAM" scan a/library a/library/song-015.wav --plan mine.csv | diff want.log -

"$PROGRAM" synth c --length 1s --songs 1 --jingles 5 --seed 1079
"$PROGRAM" synth d --length 1s --seed 218
printf 'time,track\n0:02:00,jingle-005\n' > mine.csv
cat > want.log <<'END'
status,track,start_sample,end_sample,time,planned,length,cut,votes
unknown,,0,1251007,0:00:00.000,,0:02:36.375,,
missed,jingle-005,,,,0:02:00.000,,,
END
"$PROGRAM" scan c/library d/library/song-027.wav --plan mine.csv | diff want.log -
