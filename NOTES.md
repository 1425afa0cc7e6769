# Notes

## Open questions
- The spec doesn't say how close "in tune" is. Here it's 2 cents, at half breath and a neutral lip.
- It doesn't give a fingering system. Here each note above the lowest has its own hole, and there's no register key.
- It doesn't name the firmware's processor. Stet only builds for 64-bit ones, so this won't run on a 32-bit microcontroller.

## Rules that must always hold
1. However wild the sensor readings, I never get a blast in my headphones.
2. Every note of my scale plays in tune, or I'm told which ones can't be reached.
3. Moving my fingers never clicks.
4. When I stop blowing, the note dies away.
5. The note swells as I blow harder, and bends as I half cover a hole.
6. The sound never stalls: asking for a block can't crash, hang or use the heap.
