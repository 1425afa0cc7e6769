// What counts as a click. A recording is judged against the same notes when they're simply held.

#pragma once
#include "studio.h"

// How loud and how sharp some notes are when they're held.
typedef struct { double peak, corner; } Held;

// A recording's highest peak and sharpest corner have to stay under these multiples of the held notes'.
typedef struct { double peak, corner; } ClickBounds;

// The fingers and the key go straight from one clean fingering to another.
static const ClickBounds slur_bounds = {.peak = 1.2, .corner = 1.5};

// The controls move in any order, or before the sound has settled, so the note may overshoot more.
static const ClickBounds untidy_bounds = {.peak = 1.3, .corner = 1.5};

// A soft note hardly beats the reed against the mouthpiece, so it has few corners of its own. In the
// bass, untidy fingers can make the reed beat for a cycle, with a corner like a half breath's.
static const ClickBounds soft_untidy_bounds = {.peak = 1.3, .corner = 2.5};

// Only the volume moves, which leaves the reed alone, so nothing should overshoot.
static const ClickBounds volume_bounds = {.peak = 1.05, .corner = 1.5};

// Wherever a jolt is measured, it has to stay under this share of the held notes' peak.
static const double most_jolt = 0.01;

// Returns the size of the sound's sharpest corner. A click is a far sharper one than a tone has.
static inline double sharpness(void) {
  double most = 0;
  for (int i = 2; i < sound_size; i++) most = fmax(most, fabs(sound[i] - 2.0 * sound[i - 1] + sound[i - 2]));
  return most;
}

// Measures the recording, which is of a held note.
static inline Held as_held(void) { return (Held){peak(), sharpness()}; }

// Holds a note from rest, and leaves it sounding.
static inline Held held_note(int note, float breath) {
  voice = at_rest;
  hold(fingering(note, breath), scale.pitches[note]);
  return as_held();
}

static inline Held most_of(Held a, Held b) { return (Held){fmax(a.peak, b.peak), fmax(a.corner, b.corner)}; }

// Returns how many samples there are in a quarter of a millisecond.
static inline int jolt_size(void) { return scale.rate / 4000; }

// Adds to the recording with new readings, and returns their jolt. That's the most that they alter the
// next quarter of a millisecond, against what would have followed had they not changed.
static inline double change_readings(reed_Controls from, reed_Controls to, double seconds) {
  static reed_Voice unchanged;
  float expected[reed_max_sample_rate / 4000];
  int start = sound_size, size = jolt_size();
  unchanged = voice;
  reed_Voice_render(&unchanged, &from, (reed_MutableF32Slice){expected, size});

  play_on(to, seconds);
  double jolt = 0;
  for (int i = 0; i < size && start + i < sound_size; i++) jolt = fmax(jolt, fabs(sound[start + i] - expected[i]));
  return jolt;
}

// Each of these ends with printf's arguments, which say what was played.
#define EXPECT_NO_CLICK(held, bounds, what, ...) \
  do { \
    double bump = peak() / (held).peak, corner = sharpness() / (held).corner; \
    EXPECT(bump < (bounds).peak && corner < (bounds).corner, what " clicks, with a peak of %.2f and a corner of %.2f", \
           __VA_ARGS__, bump, corner); \
  } while (0)

#define EXPECT_NO_JOLT(held, jolt, what, ...) \
  EXPECT((jolt) / (held).peak < most_jolt, what " jolts by %.3f", __VA_ARGS__, (jolt) / (held).peak)
