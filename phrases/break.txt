# Three octaves of D major on ten holes, with the register key.
registers 48000 11 146.83 164.81 185.00 196.00 220.00 246.94 277.18 293.66 329.63 369.99 392.00 440.00 493.88 554.37 587.33 659.26 739.99 783.99 880.00 987.77 1108.73 1174.66

# The key alone takes the low D up a twelfth, and back.
hold 600 0.5 0.5 0
hold 600 0.5 0.5 0 1
hold 600 0.5 0.5 0
hold 200 0 0.5 0

# An arpeggio and a run go over the break, and on to the top D, in one breath.
hold 200 0.4 0.5 0
hold 200 0.4 0.5 2
hold 200 0.45 0.5 4
hold 200 0.5 0.5 7
hold 200 0.5 0.5 9
hold 200 0.55 0.5 10
hold 200 0.6 0.5 0 1
hold 200 0.65 0.5 1 1
hold 200 0.7 0.5 3 1
hold 200 0.65 0.5 5 1
hold 200 0.6 0.5 7 1
hold 600 0.5 0.5 10 1

# The high A is scooped from a half-covered hole.
hold 200 0.7 0.5 6.5 1
ramp 250 0.9 0.5 7 1
hold 350 0.9 0.5 7 1

# Back down over the break, and away.
hold 200 0.7 0.5 3 1
hold 200 0.6 0.5 0 1
hold 200 0.6 0.5 9
hold 200 0.6 0.5 4
hold 400 0.6 0.5 0
ramp 800 0 0.5 0
hold 300 0 0.5 0
