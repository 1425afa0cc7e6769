// A reed instrument's voice for C firmware.
