# Notes

## Open questions
SPEC.md leaves these open. Each has the answer that the program goes by.
- **What is the audio?** WAV files, 16-bit mono at 8,000 samples a second. A week is 9.7 GB, which a plain WAV can't hold, so RF64 is read too. Other formats are refused.
- **Where does the synthetic audio come from?** The command makes it, along with a library, a plan and a list of what it really aired.
- **How brief is a brief talk-over?** Up to 15 seconds in which the track can't be heard, unless the user says otherwise.
- **How far may a play be from its planned time?** Five minutes either way, unless the user says otherwise.

## Rules that always hold
1. A play is logged once, wherever the chunks' boundaries fall, and even if someone briefly talks over it.
2. Back-to-back plays of one track are logged as separate plays.
3. A stretch with too few agreeing votes is marked unknown, and never given a track's name.
4. The log is the same, to the sample, at any thread count.
5. Every item of my plan is in the log once, as aired or as missed, and no play stands for two items.
6. A play that wasn't planned is marked extra, and one that was cut is marked shortened.
