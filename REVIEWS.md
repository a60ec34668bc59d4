# Reviews

## 2027-01-08, of 5e96e31

### Bugs, worst first
Each starts from this, in an empty folder:

    aired synth s --length 1s --songs 40 --jingles 20 --seed 5

For 2 to 4, `splice.py` copies one song into `lib`, and writes `air.wav` from parts of it, in samples.
There's no noise, voice or drift. Then run `aired scan lib air.wav`.

    import os, shutil, sys, wave
    path = f"s/library/{sys.argv[1]}.wav"
    shutil.rmtree("lib", ignore_errors=True); os.mkdir("lib"); shutil.copy(path, "lib")
    song = wave.open(path); samples = song.readframes(song.getnframes())
    with wave.open("air.wav", "wb") as air:
        air.setparams(song.getparams())
        for part in sys.argv[2:]:  # FROM:TO, FROM:, or a count of silent samples
            start, colon, end = part.partition(":")
            air.writeframes(samples[2 * int(start) : 2 * int(end) if end else None] if colon else bytes(2 * int(start)))

**1. A stray copy of a file takes all of the original's plays, though the original is first by name.**
- Input: `cp s/library/song-001.wav "s/library/song-001 copy.wav"`, a plan of `0:00:00,song-001`, and
  `aired scan s/library s/library/song-001.wav --plan plan.csv`.
- Right: `ok,song-001`. README.md gives identical files' plays to the first by name, and the name
  `song-001` comes before `song-001 copy`.
- Got: `extra,song-001 copy` and `missed,song-001`, with no warning. It happens every time, and with
  `song-001 (1)` and `song-001-old` too, which are the names that copies usually get. `song-001_old` is right.

**2. A song that skips on the beat can lose nearly half of its airtime, or be marked `ok`.** NOTES.md says
that a track that skips a part is two shortened plays, unless it lands in step with a repeat. A station
that trims a song does so on the beat.
- Input: `splice.py song-027 0:904000 944000:`, which leaves out five seconds at 1:53.
- Right: two shortened rows, 0 to 904000 and 904000 to 1714557, with nothing unknown.
- Got: one shortened row, 0 to 937984, with a `cut` of 1:42, and then 97 seconds of the song as `unknown`.
  With silence in place of the first part (`904000 944000:`), the second is found, with over 3,000 votes.
- Input: `splice.py song-027 72000 0:592000 600000: 40000`, which leaves out one second at 1:14.
- Right: two shortened rows, 72000 to 664000 and 664000 to 1818557.
- Got: one `ok` row, 64000 to 1818557. It starts a second before any sound, and nothing marks the loss.
- Of 3,000 skips of random lengths in 39 songs, 8 lost a row or over five seconds, and the worst lost 58.
  song-027, whose beat is half a second, didn't get its two rows in 13 of 28 skips of whole seconds.

**3. A song that's started again can lose its first play altogether.** SPEC.md and rule 2 keep
back-to-back plays separate, and rule 6 marks the cut one.
- Input: `splice.py song-009 8000 0:376000 0: 40000`, which is the song's first 47 seconds and then all of it.
- Right: shortened from 8000 to 384000, and then `ok`.
- Got: `unknown` from 0 to 384000, and then `ok`. Without the replay, those 47 seconds are a shortened
  play with 1,036 votes.
- It's rare: 2 of 4,000 random restarts. The other is `splice.py song-032 41145 0:308309 0: 8000`.

**4. A song that's joined in the middle can have seconds of clean music marked unknown at both ends.**
- Input: `splice.py song-030 24000 392000: 40000`, which is the song from 0:49 to its end.
- Right: one shortened row, 24000 to 1621431, with a `cut` of 0:49. NOTES.md lets any repeat be reported
  if only a repeated part airs, but this one doesn't cover what aired.
- Got: 88793 to 1610775, with a `cut` of 0:58.431. So it starts 8.1 seconds late and ends 1.3 early.
- It's rare: 4 of 4,000 random joins lost over five seconds, all in this song.

### For the owner to decide
- **A named song can be `missed` though it aired on time.** With `0:00:16,song-*` and `0:00:20,song-002`,
  and one play of song-002 at 0:00:16, the log has `ok,song-002` and then `missed,song-002`. The slot that
  went unfilled was really the star's. NOTES.md chooses this. Should a name have first call?
- **Dead air inside a song is hidden.** With 18 seconds of a song replaced by silence, the log has one `ok`
  row and nothing else. NOTES.md counts that as a talk-over. Should the log show it?
- **Files that are nearly identical split their plays by luck.** With a second file of a song at half the
  level, or with under half a second of silence in front, some plays of the first go to the second: in 16
  and 38 of 60 recordings. Its planned items would be missed. Should they count as identical, or get a warning?
- **A library track that's other tracks end to end is logged either way.** With a jingle, a song and a file of
  the two together, the same audio was logged as the two in 26 of 100 recordings, and otherwise as the one.
  Two songs and a jingle that aired whole were also logged as a shortened play of a show that contains
  them, with 53 votes. Which is wanted?
- **A cut under another play** isn't always where the overlap starts, as README.md has it. A song that was
  cut at 1:40, under one that came in at 1:32 at full level, was logged to 1:38.4.
- **Promos on one bed are slow.** 2,000 plays of 20 such promos took 63 seconds, where README.md gives 6 for
  a week. With 100 on one bed, 100 plays took 16 seconds.

### Tried, and found right
- 1,500 random plans with nested stars, names, ties and cut plays, against a search of all pairings.
- Plans with a BOM, CRLF, blank lines, bad cells and huge times, and the options at their extremes.
- Links, pipes, odd file names, empty and tiny tracks, and a recording cut short before and during a scan.
- 100 recordings each of radio edits, muted words, hooks, montages, shared logos and false starts. Fewer
  with hum, clipping and filtering.
- 200 recordings at speeds up to 4% either way, each the same at three chunk sizes and thread counts.
- A two-hour track, an hour of one loop, 3,000 jingles in a row, and a made-up day.

## 2027-01-08, second review, of c36ae33
The code is the same as above. This looked where that review didn't, and its bugs weren't tried again.

### Bugs, worst first
For 2 and 4, run these in an empty folder, and then the Python:

    aired synth s --length 1s --songs 40 --jingles 20 --seed 5
    aired synth t --length 50s --seed 1    # t/air.wav is all talk

    import array, os, wave
    def read(path): return list(array.array("h", wave.open(path).readframes(1 << 30)))
    def write(path, samples):
        os.makedirs(os.path.dirname(path), exist_ok=True)
        with wave.open(path, "wb") as file:
            file.setparams((1, 2, 8000, 0, "NONE", ""))
            file.writeframes(array.array("h", map(round, samples)))

    song, talk = read("s/library/song-034.wav"), read("t/air.wav")
    for n in range(280000): song[848000 + n] = 0.3 * song[848000 + n] + talk[n]
    write("talk/air.wav", [0] * 4000 + song + [0] * 8000)

    jingle = read("s/library/jingle-019.wav")
    write("hiss/library/jingle.wav", jingle + [n * 7919 % 81 - 40 for n in range(48000)])
    write("hiss/air.wav", jingle * 3 + [0] * 80000)

**1. A song that isn't in the library can be logged as a known track, for minutes or as `ok`, and hide a miss.**
Rule 8 and README.md keep other audio unknown. These rows do have the votes that NOTES.md asks for.
- Input: `aired synth a --length 1s --seed 16`, `aired synth b --length 1s --seed 126`, a plan of
  `0:00:00,song-015`, and `aired scan a/library b/library/song-017.wav --plan plan.csv`.
- Right: all `unknown`, and `missed,song-015`. They're different songs: in five seconds that I sampled from
  the row, song-015 explained at most 31% of the air.
- Got: `shortened,song-015` for 1:24.861, with 167 votes, and nothing missed. With `--varispeed 4` the row
  grows to 2:23.487, at a speed of 0.06, though that option should only add its column here.
- Input: `aired synth c --length 1s --songs 1 --jingles 5 --seed 1079`, `aired synth d --length 1s --seed 218`,
  a plan of `0:02:00,jingle-005`, and `aired scan c/library d/library/song-027.wav --plan plan.csv`.
- Right: all `unknown`, and `missed,jingle-005`. Got: `ok,jingle-005` at 0:02:12.701, with 51 votes.
- Against 3,000 tracks, 9,600 unknown songs (over three weeks of them) gave 38 false rows. Four were of 18 to
  85 seconds, and the rest under ten. Against 6,000 tracks, one unknown song gave eight `ok` rows of a jingle.

**2. A long talk-over can erase all of the song before it, though that aired clean.**
- Input: `aired scan s/library talk/air.wav`. All of song-034 airs, and from 1:46 it's under a voice for 35
  seconds, at 0.3 of its level.
- Right: one `ok` row, 4000 to 1965410, as `--talk-over 60s` gives. If the song counts as lost under the
  voice, NOTES.md makes it two shortened plays. Either way, the first 1:46 is logged.
- Got: `unknown` up to 1132000, and then one shortened row, with a `cut` of 2:22.336. With silence after the
  first 1:46, that part is found, with 2,258 votes.
- Of 3,000 such talk-overs of 16 to 50 seconds, 52 left the song marked shortened. With hiss, other voices and
  other levels, 7 of 1,500 did. None of 2,000 that lasted up to 15 seconds did.

**3. Of recordings that are joined with `cat`, only the first is scanned, with no warning.**
- Input: `aired synth h --length 1h`, `cat h/air.wav h/air.wav > two.wav`, a plan of `1:30:00,song-001`, and
  `aired scan h/library two.wav --plan plan.csv`.
- Right: exit code 1. NOTES.md refuses a file with a second or more of audio past the size in its header, and
  this has an hour. It is refused if the second file's 44-byte header is left out.
- Got: exit code 0, a log that ends at 1:00:00, and `unrecorded,song-001`.

**4. Back-to-back plays of a jingle are lost if its file ends in a long, faint hiss.**
- Input: `aired scan hiss/library hiss/air.wav`. The file is a 5.3-second jingle and then six seconds of hiss,
  58 dB below full scale. The station skips the hiss, and airs the jingle three times in a row.
- Right: three rows, from 0, 42244 and 84488, by SPEC.md and rule 2. Digital silence in place of the hiss gives
  those. The hiss is just too loud to be padding, so they could fairly be marked shortened.
- Got: two `ok` rows, 0 to 90244 and 84488 to 174732. The second play isn't in the log.
- One sample of 33 at the end of six silent seconds does the same. With two to eight seconds of hiss, 142 of
  400 such recordings didn't have their three rows.

**5. Under drift, an edge can be 20 ms off, where README.md promises 10.** This one is slight.
- Input: 12,448 silent samples, then s/library/song-036.wav resampled by a windowed sinc to run 76.43576 parts
  in a million slow, and then a second of silence.
- Right: `ok`, from within 80 samples of 12448. Got: `ok`, from 12608.
- 3 of 2,000 drifting songs had an edge over 10 ms off, and none by more than this.

### For the owner to decide
- **A song that's faded in is marked shortened,** though all of it aired. A two-second fade did that in 81 of 97
  recordings, with a `cut` of about 0.9 seconds, and a one-second fade in 17 of 102. Is a fade a cut?
- **A song that's faded out early ends too soon in the log.** With fades of one to six seconds, 104 of 400 ended
  over two seconds before the fade did. Where should such a play end?
- **A jingle of three or four seconds can go unlogged if a second of it is covered.** That happened in 8 of
  2,000 recordings with a voice over up to a third of a jingle, and in 3 of 2,000 where a jingle's plays
  overlapped by up to a second. NOTES.md only warns of jingles under two seconds. Is that acceptable?

### Tried, and found right
- 400 to 3,000 recordings each of long crossfades, jingles over songs and in place of part of one, several
  talk-overs in a song, compression, quiet intros, long fades, a DC offset and slips.
- 500 each of clean and explicit versions, instrumentals, ads that differ in a spoken tag or that start and end
  with a jingle, spoken tracks, and tracks with pauses of up to two minutes.
- With `--varispeed 4`, 150 to 600 each of back-to-back jingles at mixed speeds, talk-overs, cuts, speeds near 0,
  radio edits and ten-minute tracks.
- 4,000 libraries and recordings made of beeps, clicks, noise, silence and tiny loops. None panicked or was slow,
  and each log was the same at another chunk size and thread count.
- A made-up day with `--talk-over` from 1m to 24h, and a library of 6,000 tracks with only 64 open files allowed.
