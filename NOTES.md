# Notes

## Open questions
None.

## Rules that always hold
1. One airing is one row, wherever the chunks' boundaries fall, however many speeds it nearly fits, and even if someone briefly talks over it.
2. Back-to-back plays of one track are logged as separate plays, with or without drift.
3. A stretch with too few agreeing votes is marked unknown. A track that didn't air isn't logged, at any speed, even if it shares music with one that did, beyond the limits that README.md gives.
4. The log is the same, to the sample and with its speeds, at any thread count and chunk size.
5. Every item of the plan is in the log once, as aired, missed or unrecorded. It's only filled by a play within the tolerance, of the track that it names or, if it's starred, of one whose name begins that way. No play stands for two items, and one that stands for none is marked extra.
6. A play that was cut is marked shortened, and one that aired in full is not.
7. The plan never changes what was heard: the plays and their samples are the same with any plan.
8. A clean stretch of a song isn't lost because of a talk-over or a skip elsewhere in that song. It still needs its own votes, by rule 3.

## Other rules
- A gap that's up to four seconds longer than `--talk-over` may be bridged too.
- A gap is only bridged if the track comes back in step, and is heard alone for a second on each side. If the gap has the track's own opening, it's a replay.
- Silence that pads a file isn't part of its track if there's half a second or more of it, 60 dB below full scale. The play then starts and ends with the sound, and padding that airs is marked unknown. A pause inside a track is part of it, however long.
- If two tracks share their music, as promos on one bed do, the one that aired is the one that fits the air where they differ. If they don't differ, as with a song and its edit or its hook, it's the one that explains over two seconds more of the air, or else the one that aired whole. If back-to-back promos are on a looped bed, about one row in 200 is still some bars off, or never aired.
- Two tracks are copies if they're at different speeds, and match in every half second that aired. Otherwise the air decides, as for promos.
- Wherever the first by name wins, names are compared byte by byte, without `.wav`, and a name comes before any that begins with it.
- A speed that can't be told from 0 shows as 0.00. For a track of under five seconds, that's any up to 0.05.
- A play that's a little beyond the range may still be logged, with its real speed.
- Plays may overlap, as in a crossfade, or a jingle over a song. Two plays of one track may overlap by a quarter second, or in a crossfade: the first's ending into the second's opening for up to 15 seconds, or a whole play into any part for one second. Otherwise each stretch goes to the one whose waveform fits it, and it takes about a second of clear sound to get a row.
- If no waveform can settle two plays of one track that mostly coincide, as in a loop, the one with more votes is logged.
- Hiss at a file's start or end is part of its track. If a second or more of it would be under another play of that track, and 20 dB below that, it was skipped, and its play is shortened.
- A part's `votes` are all that agreed on its place in the track, so they may include some from like bars outside its row.
- A talk-over at a track's start or end is part of the play, as long as the track is under it at a fifth of its level or more. At an eighth or less, it's mostly taken for a cut.
- A track's own silences don't count toward the length of a talk-over. A skip that lands in step with a repeat doesn't split the play.
- A play with under 150 votes plus 6 for each second needs its track's notes, by README.md's rule. A note is missing if the air has under an eighth as much of it as of the other notes near its pitch. Notes that are 30 dB below the play's strongest don't count. The gap that's allowed is a stretch in which over two in five are missing, and that leaves two seconds or more.
- A play needs 50 agreeing votes within about four seconds, all at one speed. A track with few notes needs half of those that it could get, and at least 12. One with about a note a second, or just a steady tone or noise, is never recognized. A jingle of under two seconds sometimes falls short, and is unknown.
- A part of a track needs 50 votes in all, or 100 if its waveform doesn't match the air.
- At another speed, a part needs 50 more unless its waveform matches almost perfectly, since an unknown song can be fitted to a known one there. A whole play counts as a part there if its waveform doesn't match and its votes stop over two seconds short of an end.
- If the waveform doesn't match, as under heavy noise, a play's edges are only good to two or three seconds, and a smaller cut may not be marked. A talk-over at an edge is then now and again taken for a cut.
- In a recording that drifts or slips, about one talk-over in 100 at a track's edge is taken for a cut, and a cut of under two seconds is now and again hidden by the music beside it.
- A loss that amounts to less than a quarter second of the track's usual sound, such as the end of a fade, isn't a cut if it lasts five seconds or less. Under a voice, nor is one of less than a second.
- A play that the recording's start or end cuts into is marked shortened.
- If only a repeated part of a track airs, any of its repeats may be the one that's reported.
- A loop that's joined in the middle of a turn has a shortened first play, counted from that turn's start. Turns that another track starts or ends with are that track's. Where a loop breaks off and comes back in step, it's a talk-over, unless the turns on either side make whole plays by themselves.
- A starred item competes for plays on the same terms as any other. An item that names a track has no first call on it, and nor has a longer prefix.
- If nothing else decides, items get their plays in order, and of two that want one play, the earlier gets it, or the first in the file.
- Only an item's last star is special, so `a**` fits the tracks that begin with `a*`.
- A library is refused if it has no tracks, two of one name, or a .wav file that can't be read. A link that leads out of the folder can't be read. Other files there, and hidden ones, are ignored.
- A WAV file is refused if it has a second or more of audio past the size in its header, as when a recorder was killed. Tags after the audio are skipped, and so is another whole WAV file.
- PERCENT is digits with at most one point, which has a digit after it. It has no sign or exponent.
- `synth --varispeed` draws its speeds in whole hundredths of a percent, for songs that aren't in its library too.
- `synth` makes at most a million songs and a million jingles.
