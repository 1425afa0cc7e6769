// Plays the built library as real hands would, and checks NOTES.md's rules from the sound alone.

#include "studio.h"

// Holes that are far apart, or far above the note that's sounding, do things that others don't.
static const Scale wide_scales[] = {
  {"42 semitones", 48000, 42, 146.83, {1}},
  {"a leap of four octaves", 48000, 3, 55.00, {1, 48}},
};

// Once the breath stops, a note has this many seconds to fall by 60 dB.
static double dying_time(void) { return 0.052 + 11 / pitches[0]; }

// The breath's steady flow can coast on unheard beyond an open hole. If it's still there when she
// puts her fingers down in a rest, they stop it with a thump.
static void check_fingers_in_a_rest(int note, double seconds) {
  voice = at_rest;
  play(fingering(0, 1), 0.1 + 20 / pitches[0]);
  play(fingering(note, 1), seconds);
  double loud = peak();
  play(fingering(note, 0), dying_time());
  play(fingering(0, 0), 0.1);
  EXPECT(peak() < loud / 1000, "%g s of note %d leaves a thump of %.0f dB", seconds, note,
         20 * log10(peak() / loud));
}

static void check_scale(const Scale *chosen) {
  use_scale(chosen);
  for (int note = 1; note < scale->count; note++) check_fingers_in_a_rest(note, 0.1);
  check_fingers_in_a_rest(scale->count - 1, 5);
}

int main(void) {
  for (size_t i = 0; i < sizeof scales / sizeof *scales; i++) check_scale(&scales[i]);
  for (size_t i = 0; i < sizeof wide_scales / sizeof *wide_scales; i++) check_scale(&wide_scales[i]);

  printf("fingers: %d failures\n", failures);
  return failures > 0;
}
