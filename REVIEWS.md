# Reviews

## 2027-01-07, at 28332f3
One small bug, in setup's report for crowded scales. None in the volume.

### Bug: a note with twice the room that it needs is reported as too close
Give the performer this line, or `reed_Voice_set_up` the same scale:

    scale 44100 513.03 519.43 525.94 529.60 536.40

- **The right answer.** Notes have to be about 21 cents apart here. Note 1 is right at that limit, so NOTES.md lets it go either way. But if it's given up, it gets no hole, and note 2 is 43 cents above the nearest one. So note 2 should be in tune. NOTES.md gives up the upper of two close notes "unless the lower one is out of reach itself", and README.md says that a crowded scale loses no note that it has room for.
- **What it did.** Notes 1, 2 and 4 are all "too close to the note below", and only notes 0 and 3 play. Note 2's fingering sounds 43 cents flat. Yet `scale 44100 513.03 525.94 536.40` has all three in tune, and `scale 44100 513.03 519.43 525.94` gives up note 1 and reaches note 2.
- **Another input.** `scale 48000 2283.67 2404.20 2537.75 2652.98 2815.91` loses notes 1, 2 and 4 too, though note 2 is 183 cents above note 0. Notes 0, 2 and 4 alone are all in tune.
- **How often.** In 60 of 43,000 scales whose steps were drawn at or under the limit, and in none of 3,000 equal-tempered or uneven microtonal ones. The firmware is always told that the note is lost.

### Gaps for the owner to decide
Unless they say otherwise, these use the ticket's D major at 48 kHz.
- **A second voice starts at full volume.** README.md says to set one up to change scale as she plays, and doesn't say to set its volume. If she was at -40, note 5 goes from a peak of 0.002 to 0.204 in her headphones. The firmware can't read the first voice's volume back.
- **Turned up, loud notes are squeezed.** At +12, note 5 gains 10.8 dB at half breath and 7.6 dB at the hardest, so the swell between them shrinks from 6 dB to 2.8. A breath sensor that's stuck high then holds a peak of 0.71.
- **Turned up at a low sample rate, loud notes gain stray tones** that aren't harmonics. At 8 or 16 kHz, the strongest beside note 21 at the hardest breath is 25 dB under the note at +12, and 40 to 44 dB under at 0. At 48 kHz it's 55 dB under at +12. NOTES.md only says that such notes are brighter.
- **An accepted setup clicks** if a note is sounding. It went from 0.37 to 0 in one sample.
- **A slight leak far up the bore changes the note.** In two chromatic octaves from 146.83 Hz, a cover of 0.93 on the top hole makes note 0 squeak at 444 Hz.
- **A very high note may be called in tune and not speak softly.** A scale of just 9,900 Hz peaks at 0.0006 at a breath of 0.2.

### What was tried
All of it ran on a release build, from C, with a pitch detector of the reviewer's own.
- About 4,000 random scales at rates from 8 to 192 kHz, including wide, crowded, very low and very high ones, with and without registers. Notes were checked for pitch, level and dying away, and slurs for landing in the right register, at several breaths and lips. About 750 more were checked for half holes, leaks and very soft breaths.
- Breath, lip, fingers and key shaken in time with the note. The highest peak was 0.52, and the voice played in tune afterward.
- The volume at +12. Every soft note gained 12 dB to within 0.1, and a harder breath was always louder.
- About 1,000 crowded scales of up to 64 notes, for the reasons given and the time. The slowest setup took 32 s, as README.md warns.
- Four voices at once on threads with 20 KB stacks, one with another rounding mode, which all gave the same samples. Also an empty block, and a rest of two minutes.
- The performer with bad volumes, numbers that aren't finite, carriage returns, an empty script, a folder and a full disk.

Nothing was judged by ear.

## 2027-01-07, at 687c8b3
A second review, of what the first didn't try. One more bug, in long microtonal scales. The bug and the gaps above still stand, since the code hasn't changed.

### Bug: a cleanly fingered low note can go on sounding a twelfth too high
All of these are at 48 kHz and half breath, and are set up with `reed_Voice_set_up`. Pitches are rounded to 0.01 Hz, and every note is reported in tune.

Set up two octaves of 31 equal steps, which is the 63 pitches 146.83 × 2^(i/31). Hold note 0 for 0.8 s with a lip of 0. Let hole 48's cover slip to 0.9 for half a second, and then put it back to 1, and keep blowing.

- **The right answer.** Note 0 again, which is 146.0 Hz at that lip. The leak itself may squeak, but NOTES.md says that "the note comes back in tune once the hole is sealed". Its rule 7 says that with a clean fingering, the key alone decides the register, "whatever I played before".
- **What it did.** With every hole covered and the key up, it played 438 Hz at full level, and still did 5 minutes later. A new breath brought note 0 back. A slip of just 50 ms sets it off too. With a neutral lip, the wrong note lasts 2.5 s.
- **In quarter tones.** With the 49 pitches 146.83 × 2^(i/24) and the slip at hole 37, it lasts 0.9 s at a neutral lip, and 4 s at a lip of 0.
- **With no leak at all.** A clean slur down a wide leap does it too, though NOTES.md says that a slur between any two notes lands in tune. The script below plays 440 Hz in place of 146.83 for about 0.6 s, or for over 2 s with a lip of 0. From note 40, the same slur lands within 50 ms.

      python3 -c "print('scale 48000', *('%.2f' % (146.83 * 2**(i/24)) for i in range(64)))" > slur.txt
      printf 'hold 500 0.5 0.5 63\nhold 6000 0.5 0.5 0\n' >> slur.txt

- **How widely.** It showed in scales of 17 to 36 steps to the octave that reach a twelfth or more above the note, and lasts longer the finer they are. In semitone and major scales of two or three octaves with no key, the squeak outlasts the leak by up to about half a second. In the ticket's D major, with its registers, the note came back promptly. The firmware is never told.

### More gaps for the owner to decide
- **A tight lip speaks a little under the stated breath.** NOTES.md says that there's only hiss up to about 0.09. In the ticket's D major, a breath sensor that rests at 0.085 holds a steady tone with a peak of 0.005 to 0.01, if the lip is 1.
- **The performer overwrites its own script** if that's also named as the sound file, and exits with 0.

### What was tried
It ran on a release build, from C, with another pitch detector, at rates from 8 to 192 kHz. These found nothing else.
- About 4,000 notes held for longer than setup listens, and again after a bend of the lip or a hard breath. All kept their tuning.
- About 7,500 slurs in random scales, at slack, neutral and tight lips, measured for clicks. Also leaps of up to five octaves, and a search for the worst trill of the fingers and the key. Corners over 1.5 times the held notes' own came only at a breath of 0.2 or less, and the sharpest was 3 times.
- A search for the loudest run of readings, on 65 scales. The highest peak was 0.53, and each died away in time while the other controls went on moving.
- The swell, the lip's bend and the level against the partner on 770 notes, and 2,000 slow half holes and leaks in both registers. Also 6,000 leaks and 32,000 slurs down a twelfth in long, dense scales, and letting go of the key under 50 Hz at 192 kHz.
- Soft notes at a volume of 12 with the lip at either end, which all gained 12 dB.
- About 1,200 ordinary scales, and 40,000 high notes at common and odd rates, for notes lost without cause.
- A `--freestanding` build linked with no C library, and callers with flush-to-zero or floating-point traps on, which all gave the same samples. Also valgrind, and the header from C++.
- The performer with a piped script, a linked sound file, the same script twice over, and a sound file as its script.

Nothing was judged by ear.
