# Notes

## Open questions
Should a note that's right at the limit of crowding get another try when a note further down is lost? At 96,000, the scale 1063.285, 1089.438, 1116.091, 1145.016, 1174.604, 1206.771 loses notes 2 and 4 as too close, but note 4 is reached if note 2 is left out. It has only 0.6% more room than the limit, so the line on that under "Setup" allows it. But rule 3 read strictly doesn't, and nor does `check_crowded_scales` in hosts/c/reach.c when it draws such a scale. Setup is as it was, since a retry would change reports.

## Rules that must always hold
1. However wild the readings of any sensor, I never get a blast in my headphones.
2. Every note of either register plays in tune, measured from the sound, or I'm told that it can't be reached. In tune means within 2 cents, at half breath and a neutral lip.
3. A crowded scale loses no note that it has room for. A note is only called too close if it's too close to the nearest reached note below it.
4. Moving my fingers never clicks, and nor does the key, however it moves or misreads.
5. When I stop blowing, the note dies away, just as quickly whatever the key does.
6. A note of either register swells as I blow harder, and bends toward the next note as I half cover the next hole.
7. With a clean fingering of a reachable note, I soon get that note with no new breath, whatever I played before. So any slur lands in tune, and the key alone decides the register.
8. The sound never stalls: asking for a block can't crash, hang or use the heap.
9. The volume never changes a note's pitch or register, or setup's report. If it's only ever set to 0, it changes no sample.
10. The performer never changes my script.

## Other rules
### Readings
- A reading below 0 or above 1 counts as 0 or 1. So a breath sensor that's stuck high plays as loudly as the hardest breath.
- If the lip's or a hole's reading is NaN or infinite, the last good one is kept.
- A hole is sealed from a cover of 0.95, and fully open up to 0.05.
- The controls take about 15 ms to follow a jump in their readings.
- A breath sensor has to rest at 0.05 or less. From there to 0.08 there's only hiss, and putting fingers down soon after a bass note can thump, about 30 dB under it. Firmware whose sensor rests that high has to subtract its offset.

### Playing
- The lip bends the top hole's note and every upper note by about 35 cents each way, and other notes by less. Over about 2 kHz it bends by more, which is up to 75 cents at 4 kHz.
- Breaths other than a half keep a note of either register within about 10 cents, up to 4 kHz. Above that, a breath of 0.2 plays 10 to 17 cents flat, and from about 8.5 kHz may not speak. Such notes are still reported as in tune.
- Low notes are quieter than high ones, and more so in a wide scale.
- A leak at a hole whose own note is up to an octave higher bends the note up toward that one, and leaves it at least half as loud. No leak blares.
- A leak from more than an octave above the note, even a cover of 0.93, may make it squeak or choke. So may half covering the hole for a leap of more than about 17 semitones. Firmware that would rather forgive that has to round its covers up to 1.
- A fingering is clean if the holes are fully open up to its note's, and sealed above that. README.md's time for its note to come back holds in any scale, at any lip, and at any breath from 0.2 to 1 at which it speaks. Back means within 10 cents of what a new breath gives, and staying there.
- If a squeak lasts about 30 ms plus 12 cycles under a clean fingering, the tone is dulled for a moment to bring the note back. Under any other fingering, the squeak goes on.

### Setup
- A voice is silent until it's set up. A setup that's accepted cuts off any note that's sounding.
- A bad rate or scale is named before a bad size for the lower register.
- An unreachable lower note gets no hole, and the other notes keep their fingerings. Its own fingering sounds the nearest reachable note below, or the lowest if there's none below.
- A note is too low under 12 to 25 Hz, depending on the sample rate. It's too high over a quarter of the sample rate, or over about 10 kHz at 48 kHz. An upper note over 12 kHz is too high at any rate, since the output's filter would leave it far quieter than its partner.
- At 48 kHz, two notes that need holes have to be about 17 cents apart at 440 Hz, and twice that for each octave higher. So a scale of semitones loses such notes from about 2.5 kHz, at 44.1 or 48 kHz. Right at the limit, the rest of the scale can tip a note either way.

### The register key
- The key is up after setup. It goes down at a reading of about 0.6 and up at about 0.4, and between those stays as it was.
- An upper note is reported with its partner's hole. If neither of its own two reasons applies, it can still be unreachable for any reason that a lower note can be. But it needs no hole, so it's never too close, and never costs a lower note its place.
- At 44.1 and 48 kHz, equal-tempered major and minor scales (L = 11) and semitone scales (L = 19) within 55 to 2,000 Hz lose no note.
- With the key down, a fingering that has no reachable upper note has no promised pitch, but usually sounds an untuned twelfth.
- Upper notes speak from a breath of 0.2 to 1, apart from the very high ones above, and stay in their register at any lip.
- At half breath, each peaks within 6 dB of its partner. From rest or by a slur, it reaches half its level within 40 ms plus 12 cycles of its partner.

### The volume
- README.md's gains hold to 0.1 dB in either register, and those notes keep their tone.
- Turned up, everything is louder. Rounding off the peaks shrinks a loud note's swell, but a harder breath is still louder.
- Setting the same volume again changes nothing.
- A volume that's set between an accepted setup and its first sample applies from that sample.
