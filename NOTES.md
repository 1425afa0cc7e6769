# Notes

## Open questions
- The spec doesn't say how close "in tune" is. Here it's 2 cents, at half breath and a neutral lip. Other breaths keep a note within about 10 cents, up to 4 kHz. Above that, a breath of 0.2 plays 10 to 17 cents flat, and from about 8.5 kHz may not speak. Such notes are still reported as in tune, where they could be called too high.
- It doesn't give a fingering system. Here each note above the lowest has its own hole, and there's no register key.
- It doesn't say what a leak far above the note does. Here it acts as on a real reed: from more than an octave up, even a cover of 0.93 may make the note squeak or choke. So may half covering the hole for a leap of more than about 17 semitones. Firmware that would rather forgive that has to round its covers up to 1.
- It doesn't say how high a scale of semitones has to go. Here it loses notes from about 2.5 kHz at 44.1 or 48 kHz, which is within a piccolo's range. Running the model twice as fast would gain an octave, for twice the processor's time, and the lowest note would go up an octave too.
- It doesn't say what a breath sensor reads at rest. Here anything up to 0.05 is no breath. From there to about 0.09 there's only hiss, and putting fingers down soon after a bass note can thump, about 30 dB under it. Firmware whose sensor rests that high has to subtract its offset.
- It doesn't name the firmware's processor. Stet only builds for 64-bit ones, so this won't run on a 32-bit microcontroller.

## Rules that must always hold
1. However wild the sensor readings, I never get a blast in my headphones.
2. Every note of my scale plays in tune, or I'm told which ones can't be reached.
3. Moving my fingers never clicks.
4. When I stop blowing, the note dies away.
5. The note swells as I blow harder, and bends as I half cover a hole.
6. The sound never stalls: asking for a block can't crash, hang or use the heap.

## Other rules
- A reading below 0 or above 1 counts as 0 or 1. So a breath sensor that's stuck high plays as loudly as the hardest breath.
- A breath that's NaN or infinite counts as no breath. For the lip or a hole, such a reading keeps the last good one.
- A hole is sealed from a cover of 0.95, and fully open up to 0.05.
- A leak at a hole whose own note is up to an octave higher bends the note up toward that one, and leaves it at least half as loud. No leak blares, and the note comes back in tune once the hole is sealed.
- The controls take about 15 ms to follow a jump in their readings. The size of a block doesn't affect the sound.
- The lip bends the top note by about 35 cents each way, and lower notes by less. Over about 2 kHz it bends by more, which is up to 75 cents at 4 kHz.
- An unreachable note gets no hole, and the other notes keep their fingerings. Its own fingering sounds the nearest reachable note below, or the lowest if there's none below.
- A note is too low under 12 to 25 Hz, depending on the sample rate. It's too high over a quarter of the sample rate, or over about 10 kHz at 48 kHz.
- Of two notes that are too close, the upper one is given up, unless the lower one is out of reach itself. At 48 kHz they have to be about 17 cents apart at 440 Hz, and twice that for each octave higher. Right at that limit, the rest of the scale can tip it either way.
- A voice is silent until it's set up, and if none of its notes can be reached.
- A setup that's accepted cuts off any note that's sounding.
- Low notes are quieter than high ones, and more so in a wide scale.
