// Scales, and the ones that several of the C tests play.

#pragma once
#include "reed.h"
#include <math.h>

#define COUNT(array) ((int)(sizeof(array) / sizeof *(array)))

// As in the library, a scale with no registers has a `lower_count` of all its notes.
typedef struct {
  const char *name;
  int rate, count, lower_count;
  double pitches[reed_max_notes];
  // Every note is played with the key down. This is for an upper register that's taken by itself.
  bool is_key_held;
} Scale;

// A scale as it's written down. The steps between its notes repeat, up to the first 0.
typedef struct { const char *name; int rate, count, lower_count; double lowest_hz, semitones[12]; } Pattern;

static const Pattern
  major = {"major", 44100, 8, 8, 261.63, {2, 2, 1, 2, 2, 2, 1}},
  chromatic = {"two chromatic octaves", 48000, 25, 25, 146.83, {1}},
  bass_pentatonic = {"bass pentatonic", 16000, 6, 6, 32.70, {3, 2, 2, 3, 2}},
  piccolo = {"piccolo", 192000, 8, 8, 1174.66, {2, 1, 2, 2, 1, 2, 2}},
  quarter_tones = {"quarter tones", 8000, 9, 9, 392.00, {1.5, 0.5, 2, 1.5}},
  wide_leaps = {"wide leaps", 22050, 6, 6, 110.00, {12, 1, 6, 5, 12}},
  wide_chromatic = {"42 semitones", 48000, 42, 42, 146.83, {1}},

  clarinet = {"clarinet", 48000, 38, 19, 146.83, {1}},
  d_major = {"three octaves of D major", 48000, 22, 11, 146.83, {2, 2, 1, 2, 2, 2, 1}},
  bass_minor = {"bass minor", 44100, 22, 11, 55.00, {2, 1, 2, 2, 1, 3, 1}},
  high_leaps = {"high leaps", 16000, 6, 3, 660.00, {7, 5, 7}},
  longest_bore = {"the longest bore", 192000, 4, 2, 25.50, {12, 8.2, 9.7}};

// Most checks are run on all of these, which have one register and two.
static const Pattern *const plain_patterns[] = {
  &major, &chromatic, &bass_pentatonic, &piccolo, &quarter_tones, &wide_leaps,
};
static const Pattern *const keyed_patterns[] = {&clarinet, &d_major, &bass_minor, &high_leaps, &longest_bore};

static inline Scale scale_of(Pattern pattern) {
  Scale made = {pattern.name, pattern.rate, pattern.count, pattern.lower_count, .pitches = {pattern.lowest_hz}};
  for (int note = 1, step = 0; note < made.count; note++, step++) {
    if (pattern.semitones[step] == 0) step = 0;
    made.pitches[note] = made.pitches[note - 1] * exp2(pattern.semitones[step] / 12);
  }
  return made;
}

// The least that two notes' cycles have to differ by, in seconds. Their holes need 1.05 of the
// model's steps between them, there and back, and it takes at least 88,200 steps a second.
static inline double least_gap(int rate) { return 2 * 1.05 / (rate * ceil(88200.0 / rate)); }
