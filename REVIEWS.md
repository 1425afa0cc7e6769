# Reviews

## 2027-01-07, at 28332f3
One small bug, in setup's report for crowded scales. None in the volume.

### Bug: a note with twice the room that it needs is reported as too close
Give the performer this line, or `reed_Voice_set_up` the same scale:

    scale 44100 513.03 519.43 525.94 529.60 536.40

- **The right answer.** Notes have to be about 21 cents apart here. Note 1 is right at that limit, so NOTES.md lets it go either way. But if it's given up, it gets no hole, and note 2 is 43 cents above the nearest one. So note 2 should be in tune. NOTES.md gives up the upper of two close notes "unless the lower one is out of reach itself", and README.md says that a crowded scale loses no note that it has room for.
- **What it did.** Notes 1, 2 and 4 are all "too close to the note below", and only notes 0 and 3 play. Note 2's fingering sounds 43 cents flat. Yet `scale 44100 513.03 525.94 536.40` has all three in tune, and `scale 44100 513.03 519.43 525.94` gives up note 1 and reaches note 2.
- **Another input.** `scale 48000 2283.67 2404.20 2537.75 2652.98 2815.91` loses notes 1, 2 and 4 too, though note 2 is 183 cents above note 0. Notes 0, 2 and 4 alone are all in tune.
- **How often.** In 60 of 43,000 scales whose steps were drawn at or under the limit, and in none of 3,000 equal-tempered or uneven microtonal ones. The firmware is always told that the note is lost.

### Gaps for the owner to decide
Unless they say otherwise, these use the ticket's D major at 48 kHz.
- **A second voice starts at full volume.** README.md says to set one up to change scale as she plays, and doesn't say to set its volume. If she was at -40, note 5 goes from a peak of 0.002 to 0.204 in her headphones. The firmware can't read the first voice's volume back.
- **Turned up, loud notes are squeezed.** At +12, note 5 gains 10.8 dB at half breath and 7.6 dB at the hardest, so the swell between them shrinks from 6 dB to 2.8. A breath sensor that's stuck high then holds a peak of 0.71.
- **Turned up at a low sample rate, loud notes gain stray tones** that aren't harmonics. At 8 or 16 kHz, the strongest beside note 21 at the hardest breath is 25 dB under the note at +12, and 40 to 44 dB under at 0. At 48 kHz it's 55 dB under at +12. NOTES.md only says that such notes are brighter.
- **An accepted setup clicks** if a note is sounding. It went from 0.37 to 0 in one sample.
- **A slight leak far up the bore changes the note.** In two chromatic octaves from 146.83 Hz, a cover of 0.93 on the top hole makes note 0 squeak at 444 Hz.
- **A very high note may be called in tune and not speak softly.** A scale of just 9,900 Hz peaks at 0.0006 at a breath of 0.2.

### What was tried
All of it ran on a release build, from C, with a pitch detector of the reviewer's own.
- About 4,000 random scales at rates from 8 to 192 kHz, including wide, crowded, very low and very high ones, with and without registers. Notes were checked for pitch, level and dying away, and slurs for landing in the right register, at several breaths and lips. About 750 more were checked for half holes, leaks and very soft breaths.
- Breath, lip, fingers and key shaken in time with the note. The highest peak was 0.52, and the voice played in tune afterward.
- The volume at +12. Every soft note gained 12 dB to within 0.1, and a harder breath was always louder.
- About 1,000 crowded scales of up to 64 notes, for the reasons given and the time. The slowest setup took 32 s, as README.md warns.
- Four voices at once on threads with 20 KB stacks, one with another rounding mode, which all gave the same samples. Also an empty block, and a rest of two minutes.
- The performer with bad volumes, numbers that aren't finite, carriage returns, an empty script, a folder and a full disk.

Nothing was judged by ear.
