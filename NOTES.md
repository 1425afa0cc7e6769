# Notes

## Open questions
None.

## Rules that must always hold
1. However wild the sensor readings, I never get a blast in my headphones.
2. Every note of either register plays in tune, measured from the sound, or I'm told that it can't be reached. In tune means within 2 cents, at half breath and a neutral lip.
3. Moving my fingers never clicks.
4. When I stop blowing, the note dies away.
5. The note swells as I blow harder, and bends as I half cover a hole.
6. The sound never stalls: asking for a block can't crash, hang or use the heap.
7. With a clean fingering of a reachable note, I soon get that note, whatever I played before. The key alone decides its register.
8. However the key moves or misreads, it never clicks or blasts, and the note dies away as quickly as it would with no key.
9. A volume that's only ever set to 0 gives the very samples of one that's never set.
10. The volume never changes a note's pitch or register, or setup's report.
11. A crowded scale loses no note that it has room for.
12. The performer never changes my script.

## Other rules
- A reading below 0 or above 1 counts as 0 or 1. So a breath sensor that's stuck high plays as loudly as the hardest breath.
- A breath that's NaN or infinite counts as no breath. For the lip, a hole or the key, such a reading keeps the last good one.
- A hole is sealed from a cover of 0.95, and fully open up to 0.05.
- A leak at a hole whose own note is up to an octave higher bends the note up toward that one, and leaves it at least half as loud. No leak blares, and the note comes back in tune once the hole is sealed.
- A fingering is clean if the holes are fully open up to its note's, and sealed above that. Its note is then back within 100 ms plus 70 of its own cycles, with no new breath, in any scale, at any lip, and at any breath from 0.2 to 1 at which it speaks. Back means within 10 cents of what a new breath gives, and staying there.
- If a squeak lasts about 30 ms plus 12 cycles under a clean fingering, the tone is dulled for a moment to bring the note back. Under any other fingering it's left alone.
- The controls take about 15 ms to follow a jump in their readings. The size of a block doesn't affect the sound.
- The lip bends the top hole's note and every upper note by about 35 cents each way, and other notes by less. Over about 2 kHz it bends by more, which is up to 75 cents at 4 kHz.
- An unreachable lower note gets no hole, and the other notes keep their fingerings. Its own fingering sounds the nearest reachable note below, or the lowest if there's none below.
- A note is too low under 12 to 25 Hz, depending on the sample rate. It's too high over a quarter of the sample rate, or over about 10 kHz at 48 kHz.
- A note is only called too close if it's too close to the nearest reached note below it. At 48 kHz the two have to be about 17 cents apart at 440 Hz, and twice that for each octave higher. Right at that limit, the rest of the scale can tip it either way.
- A voice is silent until it's set up, and if none of its notes can be reached.
- A setup that's accepted cuts off any note that's sounding.
- Low notes are quieter than high ones, and more so in a wide scale.

### The register key
- Of a scale's N notes, the first L form the lower register, and only those get holes. Upper note L + j is fingered like its partner, note j, with the key down.
- Such a setup is refused unless L ≤ N ≤ 2L. A bad rate or scale is named first.
- An upper note is tuned to the scale's own pitch, and is reported with its partner's hole. It's unreachable if its partner is, or else if it's over 120 cents from three times its partner's pitch in the scale, or else for any reason that a lower note can be. But it needs no hole, so it's never too close.
- Upper notes never cost a lower note its place. At 44.1 and 48 kHz, equal-tempered major and minor scales (L = 11) and semitone scales (L = 19) within 55 to 2,000 Hz lose no note.
- The key is fully up at 0.05 or less, and after setup, and fully down from 0.95. It's a switch, which goes down at about 0.6 and up at about 0.4, and between those stays as it was.
- With the key down, a fingering that has no reachable upper note has no promised pitch, but usually sounds an untuned twelfth. If no upper note is reachable, the key does nothing.
- Upper notes speak from a breath of 0.2 to 1, within the limits below, and stay in their register at any lip. At a neutral lip they keep within 10 cents, up to 4 kHz.
- They swell with the breath and bend with the lip, and half covering the next hole bends toward the next upper note.
- At half breath, each peaks within 6 dB of its partner. From rest or by a slur, it reaches half its level within 40 ms plus 12 cycles of its partner.
- A slur between any two notes, up or down across the registers, lands in tune without a new breath.

### The volume
- It's any number of decibels from -40 to 12, and a new voice is at 0. Anything else is refused, and leaves the voice unchanged.
- Turned down, everything is quieter by that many decibels. Turned up, everything is louder, and a note at a breath of 0.2 gains that many. Both hold to 0.1 dB in either register, and those notes keep their tone.
- The ceiling is 0.75 at every volume. Turned up, any part of a wave that would pass 0.42 is rounded off under it. That shrinks a loud note's swell, but a harder breath is still louder.
- A sounding note moves smoothly to a new volume within 100 ms. Setting the same volume again changes nothing.
- Each voice has its own. Firmware that changes scale with a second voice has to pass it on, and README.md's way of doing that does.
- It outlasts any setup. After an accepted one it applies from the first sample, and so does one that's set between that setup and its first sample.

### Limits
- An upper note over 12 kHz is too high at any sample rate, since the output's filter would leave it far quieter than its partner.
- Breaths other than a half keep a note within about 10 cents, up to 4 kHz. Above that, a breath of 0.2 plays 10 to 17 cents flat, and from about 8.5 kHz may not speak. Such notes are still reported as in tune.
- A leak from more than an octave above the note, even a cover of 0.93, may make it squeak or choke. So may half covering the hole for a leap of more than about 17 semitones. Firmware that would rather forgive that has to round its covers up to 1.
- A scale of semitones loses notes that need a hole from about 2.5 kHz, at 44.1 or 48 kHz.
- A breath sensor has to rest at 0.05 or less. From there to about 0.09 there's only hiss, and putting fingers down soon after a bass note can thump, about 30 dB under it. Firmware whose sensor rests that high has to subtract its offset.
- It only builds for 64-bit processors.
