# A slow blues line on the D minor pentatonic scale.
scale 48000 146.83 174.61 196.00 220.00 261.63 293.66 349.23 392.00 440.00

# A low note swells from nothing.
ramp 200 0.15 0.5 0
ramp 1100 0.9 0.5 0
ramp 300 0.5 0.5 0

# A slurred run up to A, which is scooped from a half-covered hole.
hold 160 0.5 0.5 1
hold 160 0.55 0.5 2
hold 250 0.7 0.5 2.5
ramp 250 0.8 0.5 3
hold 300 0.8 0.5 3

# Three tongued notes.
hold 70 0 0.5 4
hold 170 0.7 0.5 4
hold 70 0 0.5 5
hold 170 0.8 0.5 5
hold 70 0 0.5 6
hold 170 0.9 0.5 6

# A long smear to the top, with vibrato from the lip.
ramp 600 1 0.5 8
hold 200 1 0.5 8
ramp 90 1 0.2 8
ramp 90 1 0.8 8
ramp 90 0.9 0.2 8
ramp 90 0.9 0.8 8
ramp 90 0.8 0.2 8
ramp 90 0.8 0.5 8

# Back down, and away.
hold 140 0.7 0.5 7
hold 140 0.6 0.5 6
hold 500 0.6 0.5 5
hold 180 0.5 0.5 1
hold 400 0.6 0.5 0
ramp 1000 0 0.5 0
hold 300 0 0.5 0
