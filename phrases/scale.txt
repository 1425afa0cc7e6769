# D major, slurred up the octave and then left to die away.
scale 44100 293.66 329.63 369.99 392.00 440.00 493.88 554.37 587.33

hold 400 0.5 0.5 0
hold 400 0.5 0.5 1
hold 400 0.5 0.5 2
hold 400 0.5 0.5 3
hold 400 0.5 0.5 4
hold 400 0.5 0.5 5
hold 400 0.5 0.5 6
hold 400 0.5 0.5 7
hold 400 0   0.5 7
