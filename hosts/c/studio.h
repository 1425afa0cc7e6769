// What the C tests share: a voice to play a scale on, and ways to measure its sound. Pitch is
// measured by matching the waveform with itself, which isn't how the library's tuner does it.

#pragma once
#include "scales.h"
#include <stdio.h>
#include <stdlib.h>
#include <string.h>

// The instrument under test, which `set_up` makes: its scale, setup's report, and the voice as setup
// left it.
static Scale scale;
static reed_Tuning tuning;
static reed_Voice at_rest;

// The voice that's played. A check starts from rest by copying `at_rest` here.
static reed_Voice voice;

static int failures;

// What was played last.
static float sound[1 << 20];
static int sound_size;

#define EXPECT(condition, ...) \
  do { \
    if (condition) break; \
    failures++; \
    printf("%s:%d: %s: ", __FILE__, __LINE__, scale.name); \
    printf(__VA_ARGS__); \
    putchar('\n'); \
  } while (0)

// Adds to the recording.
static inline void play_on(reed_Controls controls, double seconds) {
  int end = sound_size + (int)ceil(seconds * scale.rate);
  if (end > COUNT(sound)) abort();
  while (sound_size < end) {
    size_t size = end - sound_size < 64 ? end - sound_size : 64;
    reed_Voice_render(&voice, &controls, (reed_MutableF32Slice){sound + sound_size, size});
    sound_size += size;
  }
}

// Starts a new recording.
static inline void play(reed_Controls controls, double seconds) {
  sound_size = 0;
  play_on(controls, seconds);
}

static inline bool has_registers(void) { return scale.lower_count < scale.count; }

static inline bool is_upper(int note) { return note >= scale.lower_count; }

// Returns how many holes are open for a note, which for an upper one is its partner's number.
static inline int open_holes(int note) { return is_upper(note) ? note - scale.lower_count : note; }

static inline reed_Controls fingering(int note, float breath) {
  reed_Controls controls = {.breath = breath, .lip = 0.5, .key = scale.is_key_held || is_upper(note)};
  for (int hole = open_holes(note); hole < reed_max_holes; hole++) controls.covers.data[hole] = 1;
  return controls;
}

// Records enough of a note to measure it.
static inline void record(reed_Controls controls, double hz) { play(controls, 0.03 + 14 / hz); }

// Gives a note time to settle, and then records it.
static inline void hold(reed_Controls controls, double hz) {
  play(controls, 0.1 + 40 / hz);
  record(controls, hz);
}

static inline double peak(void) {
  double most = 0;
  for (int i = 0; i < sound_size; i++) {
    if (isnan(sound[i])) return INFINITY;
    most = fmax(most, fabs(sound[i]));
  }
  return most;
}

static inline double power(void) {
  double sum = 0;
  for (int i = 0; i < sound_size; i++) sum += sound[i] * sound[i];
  return sum / sound_size;
}

// Returns how unlike itself the sound is after a lag, which is about 1 for noise and 0 for a period.
static inline double mismatch(int lag) {
  double difference = 0, energy = 0;
  for (int i = 0; i < sound_size / 4; i += 1 + sound_size / 8000) {
    double a = sound[i], b = sound[i + lag];
    difference += (a - b) * (a - b);
    energy += a * a + b * b;
  }
  return difference / energy;
}

// Returns how far the sound is above `hz`, or NaN if it isn't a tone within a few semitones of that.
static inline double cents_above(double hz) {
  double period = scale.rate / hz;

  // A squeak on a harmonic would repeat at this period too, so rule that out. A short lag can be
  // rounded down so far that even a pure tone's mismatch is under 0.3.
  for (int harmonic = 2; harmonic <= 7; harmonic++) {
    int lag = (int)lround(period / harmonic);
    double pure = 1 - cos(2 * M_PI * lag / period);
    if (period / harmonic > 3 && !(mismatch(lag) > fmin(0.3, 0.95 * pure))) return NAN;
  }

  // Each pass matches more periods at once, and so needs to search less widely.
  for (int periods = 1; 1.25 * periods * period < 0.75 * sound_size - 3; periods *= 2) {
    int best = (int)lround(periods * period), reach = 1 + (int)(period / (periods == 1 ? 6 : 200));
    double middle = INFINITY;
    for (int lag = best - reach, last = best + reach; lag <= last; lag++) {
      double here = mismatch(lag);
      if (here < middle) middle = here, best = lag;
    }

    // The best match lies between two samples, at the foot of a parabola.
    double before = mismatch(best - 1), after = mismatch(best + 1);
    double shift = (before - after) / (2 * (before - 2 * middle + after));
    if (!(fabs(shift) <= 1 && middle - shift * (before - after) / 4 < 0.2)) return NAN;
    period = (best + shift) / periods;
  }
  return 1200 * log2(scale.rate / period / hz);
}

// Notes are tuned at half breath, and may stray farther at any other.
static inline bool is_in_tune(double cents, float breath) { return fabs(cents) <= (breath == 0.5 ? 2 : 10); }

// A twin is a voice whose volume is never set. Each sample has to be the twin's at this volume, and
// so the tone and the pitch are the twin's too.
static inline void check_follows_twin(const float *twin_sound, double decibels) {
  double gain = pow(10, decibels / 20);
  int strays = 0;
  for (int i = 0; i < sound_size; i++) strays += !(fabs(sound[i] - gain * twin_sound[i]) <= 1e-6 * fabs(sound[i]));
  EXPECT(strays == 0 && peak() > 0, "%d samples at %d aren't %g dB from the twin's", strays, scale.rate, decibels);
}

static inline double random_share(void) {
  static uint64_t state = 1;
  state = state * 6364136223846793005u + 1442695040888963407u;
  return (state >> 11) / 0x1p53;
}

static inline int random_below(int limit) { return (int)(random_share() * limit); }

static inline double random_between(double low, double high) { return low + random_share() * (high - low); }

// Draws a sample rate, with each octave of the range as likely as another.
static inline int random_rate(void) { return (int)(reed_min_sample_rate * pow(24, random_share())); }

// Once the breath stops, a note has this many seconds to fall by 60 dB.
static inline double dying_time(void) { return 0.052 + 11 / scale.pitches[0]; }

// listen.c, fingers.c and key.c can be run with the volume up, by putting its decibels in VOLUME.
static inline double chosen_volume(void) { return getenv("VOLUME") ? atof(getenv("VOLUME")) : 0; }

// Sets a voice up, by the call that firmware would use for this scale.
static inline reed_Tuning set_up_voice(reed_Voice *target, Scale chosen) {
  reed_F64Slice notes = {chosen.pitches, chosen.count};
  reed_TuningOrProblem result = chosen.lower_count < chosen.count
    ? reed_Voice_set_up_registers(target, chosen.rate, notes, chosen.lower_count)
    : reed_Voice_set_up(target, chosen.rate, notes);
  if (result.kind != reed_TuningOrProblem_ok) abort();
  return result.ok;
}

// Makes the instrument that the checks play from here on.
static inline void set_up(Scale chosen) {
  reed_Voice_new(&at_rest);
  if (chosen_volume() != 0 && !reed_Voice_set_volume(&at_rest, chosen_volume())) abort();
  scale = chosen;
  tuning = set_up_voice(&at_rest, scale);
}

// Returns setup's report for some other scale, and leaves the instrument under test alone.
static inline reed_Tuning tuning_of(Scale other) {
  static reed_Voice spare_voice;
  reed_Voice_new(&spare_voice);
  return set_up_voice(&spare_voice, other);
}

static inline bool is_reached(int note) { return tuning.notes.data[note].kind == reed_Note_in_tune; }

// Checks setup's report against the sound, for a scale that may be partly out of reach.
static inline void check_report(void) {
  int unreachable = 0;
  for (int note = 0; note < scale.count; note++) {
    reed_Note report = tuning.notes.data[note];
    if (report.kind == reed_Note_unreachable) {
      unreachable++;
      continue;
    }

    voice = at_rest;
    hold(fingering(note, 0.5), scale.pitches[note]);
    double cents = cents_above(scale.pitches[note]);
    EXPECT(report.kind == reed_Note_in_tune && fabs(cents) <= 2 && fabs(cents - report.in_tune.cents) < 1,
           "%.2f Hz at %d is %.2f cents off", scale.pitches[note], scale.rate, cents);
    EXPECT(fabs(1200 * log2(report.in_tune.hz / scale.pitches[note]) - report.in_tune.cents) < 1e-9,
           "%.2f Hz is reported as %.2f", scale.pitches[note], report.in_tune.hz);
  }

  EXPECT(tuning.unreachable_count == unreachable, "the count is wrong");
}

static inline void check_all_in_tune(void) {
  check_report();
  EXPECT(tuning.unreachable_count == 0, "some notes are out of reach");
}
