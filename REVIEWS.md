# Reviews

## 2027-01-08, of 5e96e31

### Bugs, worst first
Each starts from this, in an empty folder:

    aired synth s --length 1s --songs 40 --jingles 20 --seed 5

For 2 to 4, `splice.py` copies one song into `lib`, and writes `air.wav` from parts of it, in samples.
There's no noise, voice or drift. Then run `aired scan lib air.wav`.

    import os, shutil, sys, wave
    path = f"s/library/{sys.argv[1]}.wav"
    shutil.rmtree("lib", ignore_errors=True); os.mkdir("lib"); shutil.copy(path, "lib")
    song = wave.open(path); samples = song.readframes(song.getnframes())
    with wave.open("air.wav", "wb") as air:
        air.setparams(song.getparams())
        for part in sys.argv[2:]:  # FROM:TO, FROM:, or a count of silent samples
            start, colon, end = part.partition(":")
            air.writeframes(samples[2 * int(start) : 2 * int(end) if end else None] if colon else bytes(2 * int(start)))

**1. A stray copy of a file takes all of the original's plays, though the original is first by name.**
- Input: `cp s/library/song-001.wav "s/library/song-001 copy.wav"`, a plan of `0:00:00,song-001`, and
  `aired scan s/library s/library/song-001.wav --plan plan.csv`.
- Right: `ok,song-001`. README.md gives identical files' plays to the first by name, and the name
  `song-001` comes before `song-001 copy`.
- Got: `extra,song-001 copy` and `missed,song-001`, with no warning. It happens every time, and with
  `song-001 (1)` and `song-001-old` too, which are the names that copies usually get. `song-001_old` is right.

**2. A song that skips on the beat can lose nearly half of its airtime, or be marked `ok`.** NOTES.md says
that a track that skips a part is two shortened plays, unless it lands in step with a repeat. A station
that trims a song does so on the beat.
- Input: `splice.py song-027 0:904000 944000:`, which leaves out five seconds at 1:53.
- Right: two shortened rows, 0 to 904000 and 904000 to 1714557, with nothing unknown.
- Got: one shortened row, 0 to 937984, with a `cut` of 1:42, and then 97 seconds of the song as `unknown`.
  With silence in place of the first part (`904000 944000:`), the second is found, with over 3,000 votes.
- Input: `splice.py song-027 72000 0:592000 600000: 40000`, which leaves out one second at 1:14.
- Right: two shortened rows, 72000 to 664000 and 664000 to 1818557.
- Got: one `ok` row, 64000 to 1818557. It starts a second before any sound, and nothing marks the loss.
- Of 3,000 skips of random lengths in 39 songs, 8 lost a row or over five seconds, and the worst lost 58.
  song-027, whose beat is half a second, didn't get its two rows in 13 of 28 skips of whole seconds.

**3. A song that's started again can lose its first play altogether.** SPEC.md and rule 2 keep
back-to-back plays separate, and rule 6 marks the cut one.
- Input: `splice.py song-009 8000 0:376000 0: 40000`, which is the song's first 47 seconds and then all of it.
- Right: shortened from 8000 to 384000, and then `ok`.
- Got: `unknown` from 0 to 384000, and then `ok`. Without the replay, those 47 seconds are a shortened
  play with 1,036 votes.
- It's rare: 2 of 4,000 random restarts. The other is `splice.py song-032 41145 0:308309 0: 8000`.

**4. A song that's joined in the middle can have seconds of clean music marked unknown at both ends.**
- Input: `splice.py song-030 24000 392000: 40000`, which is the song from 0:49 to its end.
- Right: one shortened row, 24000 to 1621431, with a `cut` of 0:49. NOTES.md lets any repeat be reported
  if only a repeated part airs, but this one doesn't cover what aired.
- Got: 88793 to 1610775, with a `cut` of 0:58.431. So it starts 8.1 seconds late and ends 1.3 early.
- It's rare: 4 of 4,000 random joins lost over five seconds, all in this song.

### For the owner to decide
- **A named song can be `missed` though it aired on time.** With `0:00:16,song-*` and `0:00:20,song-002`,
  and one play of song-002 at 0:00:16, the log has `ok,song-002` and then `missed,song-002`. The slot that
  went unfilled was really the star's. NOTES.md chooses this. Should a name have first call?
- **Dead air inside a song is hidden.** With 18 seconds of a song replaced by silence, the log has one `ok`
  row and nothing else. NOTES.md counts that as a talk-over. Should the log show it?
- **Files that are nearly identical split their plays by luck.** With a second file of a song at half the
  level, or with under half a second of silence in front, some plays of the first go to the second: in 16
  and 38 of 60 recordings. Its planned items would be missed. Should they count as identical, or get a warning?
- **A library track that's other tracks end to end is logged either way.** With a jingle, a song and a file of
  the two together, the same audio was logged as the two in 26 of 100 recordings, and otherwise as the one.
  Two songs and a jingle that aired whole were also logged as a shortened play of a show that contains
  them, with 53 votes. Which is wanted?
- **A cut under another play** isn't always where the overlap starts, as README.md has it. A song that was
  cut at 1:40, under one that came in at 1:32 at full level, was logged to 1:38.4.
- **Promos on one bed are slow.** 2,000 plays of 20 such promos took 63 seconds, where README.md gives 6 for
  a week. With 100 on one bed, 100 plays took 16 seconds.

### Tried, and found right
- 1,500 random plans with nested stars, names, ties and cut plays, against a search of all pairings.
- Plans with a BOM, CRLF, blank lines, bad cells and huge times, and the options at their extremes.
- Links, pipes, odd file names, empty and tiny tracks, and a recording cut short before and during a scan.
- 100 recordings each of radio edits, muted words, hooks, montages, shared logos and false starts. Fewer
  with hum, clipping and filtering.
- 200 recordings at speeds up to 4% either way, each the same at three chunk sizes and thread counts.
- A two-hour track, an hour of one loop, 3,000 jingles in a row, and a made-up day.
