// Plays the built library as firmware would, and checks NOTES.md's rules from the sound alone. It
// measures pitch by matching the waveform with itself, which isn't how the library's tuner does.

#include "reed.h"
#include <math.h>
#include <stdio.h>
#include <stdlib.h>
#include <string.h>

// Firmware has little stack, so setup has to build its instruments inside the voice.
_Static_assert(reed_stet_own_stack < 8192, "a call needs too much stack");
_Static_assert(sizeof(reed_Voice) <= 42000, "a voice is larger than README.md says");

typedef struct { const char *name; int rate, count; double lowest_hz, semitones[12]; } Scale;

// The steps between a scale's notes repeat, up to the first 0.
static const Scale scales[] = {
  {"major", 44100, 8, 261.63, {2, 2, 1, 2, 2, 2, 1}},
  {"two chromatic octaves", 48000, 25, 146.83, {1}},
  {"bass pentatonic", 16000, 6, 32.70, {3, 2, 2, 3, 2}},
  {"piccolo", 192000, 8, 1174.66, {2, 1, 2, 2, 1, 2, 2}},
  {"quarter tones", 8000, 9, 392.00, {1.5, 0.5, 2, 1.5}},
  {"wide leaps", 22050, 6, 110.00, {12, 1, 6, 5, 12}},
};

static const Scale *scale;
static double pitches[reed_max_notes];
static reed_Voice at_rest, voice;
static int failures;

// What was played last.
static float sound[1 << 20];
static int sound_size;

#define EXPECT(condition, ...) \
  do { \
    if (condition) break; \
    failures++; \
    printf("%s, line %d: ", scale->name, __LINE__); \
    printf(__VA_ARGS__); \
    putchar('\n'); \
  } while (0)

// Adds to the recording.
static void play_on(reed_Controls controls, double seconds) {
  int end = sound_size + (int)ceil(seconds * scale->rate);
  if (end > (int)(sizeof sound / sizeof *sound)) abort();
  while (sound_size < end) {
    size_t size = end - sound_size < 64 ? end - sound_size : 64;
    reed_Voice_render(&voice, &controls, (reed_MutableF32Slice){sound + sound_size, size});
    sound_size += size;
  }
}

// Starts a new recording.
static void play(reed_Controls controls, double seconds) {
  sound_size = 0;
  play_on(controls, seconds);
}

static reed_Controls fingering(int note, float breath) {
  reed_Controls controls = {.breath = breath, .lip = 0.5};
  for (int hole = note; hole < reed_max_holes; hole++) controls.covers.data[hole] = 1;
  return controls;
}

// Gives a note time to settle, and then records a stretch of it.
static void hold(reed_Controls controls, double hz) {
  play(controls, 0.1 + 40 / hz);
  play(controls, 0.03 + 14 / hz);
}

static double peak(void) {
  double most = 0;
  for (int i = 0; i < sound_size; i++) {
    if (isnan(sound[i])) return INFINITY;
    most = fmax(most, fabs(sound[i]));
  }
  return most;
}

// Returns how unlike itself the sound is after a lag, which is about 1 for noise and 0 for a period.
static double mismatch(int lag) {
  double difference = 0, energy = 0;
  for (int i = 0; i < sound_size / 4; i += 1 + sound_size / 8000) {
    double a = sound[i], b = sound[i + lag];
    difference += (a - b) * (a - b);
    energy += a * a + b * b;
  }
  return difference / energy;
}

// Returns how far the sound is above `hz`, or NaN if it isn't a tone within a few semitones of that.
static double cents_above(double hz) {
  double period = scale->rate / hz;

  // A squeak on a harmonic would repeat at this period too, so rule that out.
  for (int harmonic = 2; harmonic <= 7; harmonic++)
    if (period / harmonic > 3 && !(mismatch((int)lround(period / harmonic)) > 0.3)) return NAN;

  // Each pass matches more periods at once, and so needs to search less widely.
  for (int periods = 1; 1.25 * periods * period < 0.75 * sound_size - 3; periods *= 2) {
    int best = (int)lround(periods * period), reach = 1 + (int)(period / (periods == 1 ? 6 : 200));
    double middle = INFINITY;
    for (int lag = best - reach, last = best + reach; lag <= last; lag++) {
      double here = mismatch(lag);
      if (here < middle) middle = here, best = lag;
    }

    // The best match lies between two samples, at the foot of a parabola.
    double before = mismatch(best - 1), after = mismatch(best + 1);
    double shift = (before - after) / (2 * (before - 2 * middle + after));
    if (!(middle - shift * (before - after) / 4 < 0.2)) return NAN;
    period = (best + shift) / periods;
  }
  return 1200 * log2(scale->rate / period / hz);
}

static void check_tuning_and_swell(int note) {
  static const float breaths[] = {0.2, 0.3, 0.5, 0.7, 1};
  double softer = 0.005;
  for (int i = 0; i < 5; i++) {
    voice = at_rest;
    hold(fingering(note, breaths[i]), pitches[note]);
    double cents = cents_above(pitches[note]);
    EXPECT(fabs(cents) <= (breaths[i] == 0.5 ? 2 : 10), "note %d is %.2f cents off at breath %.1f",
           note, cents, breaths[i]);
    EXPECT(peak() > 1.3 * softer, "note %d doesn't swell at breath %.1f", note, breaths[i]);
    softer = peak();
  }
}

// Slowly uncovers the hole that takes the note below up to this one.
static void check_bend(int note) {
  double interval = 1200 * log2(pitches[note] / pitches[note - 1]), last = 0;
  reed_Controls controls = fingering(note - 1, 0.5);
  voice = at_rest;
  for (int eighths = 1; eighths <= 8; eighths++) {
    controls.covers.data[note - 1] = 1 - eighths / 8.0;
    double hz = 1 / ((8 - eighths) / 8.0 / pitches[note - 1] + eighths / 8.0 / pitches[note]);
    hold(controls, hz);
    double cents = cents_above(hz) + 1200 * log2(hz / pitches[note - 1]);
    EXPECT(last < cents && cents < last + interval / 4, "note %d bends from %.1f to %.1f", note, last, cents);
    EXPECT(eighths != 4 || fabs(cents / interval - 0.5) < 0.15, "half of hole %d gives %.1f", note - 1, cents);
    last = cents;
  }
}

static void check_dying_away(int note) {
  voice = at_rest;
  hold(fingering(note, 1), pitches[note]);
  double loud = peak();
  play(fingering(note, 0), 0.002);
  play(fingering(note, 0), 1 / pitches[note]);
  EXPECT(peak() > loud / 4, "note %d is cut off", note);

  play(fingering(note, 0), 0.05 + 10 / pitches[0]);
  play(fingering(note, 0), 0.1);
  EXPECT(peak() < loud / 1000, "note %d lingers at %g", note, peak());

  // No sound may be left trapped behind a covered hole.
  play(fingering(0, 0), 0.2 + 120 / pitches[0]);
  play(fingering(scale->count - 1, 0), 0.1);
  EXPECT(peak() == 0, "note %d never falls silent: %g", note, peak());
}

// Returns the size of the sound's sharpest corner. A click is a far sharper one than a tone has.
static double sharpness(void) {
  double most = 0;
  for (int i = 2; i < sound_size; i++) most = fmax(most, fabs(sound[i] - 2.0 * sound[i - 1] + sound[i - 2]));
  return most;
}

// Slurs from every note to every other, with all the fingers jumping at once.
static void check_slurs(float breath) {
  static reed_Voice sounding[reed_max_notes];
  double peaks[reed_max_notes], corners[reed_max_notes];
  for (int note = 0; note < scale->count; note++) {
    voice = at_rest;
    hold(fingering(note, breath), pitches[note]);
    sounding[note] = voice;
    peaks[note] = peak();
    corners[note] = sharpness();
  }

  for (int from = 0; from < scale->count; from++) {
    for (int to = 0; to < scale->count; to++) {
      // The recording starts before the fingers move, so that a jump at that moment is in it.
      voice = sounding[from];
      play(fingering(from, breath), 0.001);
      play_on(fingering(to, breath), 0.1 + 30 / pitches[to]);
      double corner = sharpness() / fmax(corners[from], corners[to]);
      double bump = peak() / fmax(peaks[from], peaks[to]);
      EXPECT(corner < 1.5 && bump < 1.2, "%d to %d clicks: %.2f, %.2f", from, to, corner, bump);

      play(fingering(to, breath), 0.03 + 14 / pitches[to]);
      double cents = cents_above(pitches[to]);
      EXPECT(fabs(cents) <= (breath == 0.5 ? 2 : 10), "%d to %d lands %.2f cents off", from, to, cents);
    }
  }
}

static double random_share(void) {
  static uint64_t state = 1;
  state = state * 6364136223846793005u + 1442695040888963407u;
  return (state >> 11) / 0x1p53;
}

static float wild_reading(void) {
  static const float odd[] = {0, 1, 1, 1, 3e38, 3e38, -3e38, 1e-45, NAN, INFINITY, -INFINITY};
  return random_share() < 0.2 ? random_share() : odd[(int)(random_share() * 11)];
}

// Feeds the voice nonsense, and then shakes each control in time with a note, which is how a swing
// is pumped up. Neither may be much louder than hard blowing, or need the limit at the ceiling.
static void check_wild_readings(void) {
  double hardest = 0, wildest = 0;
  for (int note = 0; note < scale->count; note++) {
    voice = at_rest;
    hold(fingering(note, 1), pitches[note]);
    hardest = fmax(hardest, peak());
  }
  EXPECT(0.35 < hardest && hardest < 0.55, "the hardest breath peaks at %.2f", hardest);

  reed_Controls controls = fingering(0, 1);
  for (int block = 0; block < 1500; block++) {
    controls.breath = wild_reading();
    controls.lip = wild_reading();
    for (int hole = 0; hole < reed_max_holes; hole++)
      if (random_share() < 0.3) controls.covers.data[hole] = wild_reading();
    play(controls, pow(10, -5 + 4 * random_share()));
    wildest = fmax(wildest, peak());
  }

  for (int trial = 0; trial < 42; trial++) {
    int note = (int)(random_share() * scale->count), shaken = 1 + trial % 7;
    for (int half_cycle = 0; half_cycle < 200; half_cycle++) {
      bool is_up = half_cycle % 2;
      controls = fingering(shaken & 1 && is_up ? scale->count - 1 : note, !(shaken & 2) || is_up);
      if (shaken & 4) controls.lip = is_up;
      play(controls, (trial % 2 ? 0.5 : 0.25) / pitches[note]);
      wildest = fmax(wildest, peak());
    }
  }

  EXPECT(wildest < 1.5 * hardest && wildest < 0.75, "%.2f against %.2f", wildest, hardest);
  hold(fingering(0, 0.5), pitches[0]);
  EXPECT(fabs(cents_above(pitches[0])) <= 2, "the voice doesn't recover");
}

// Sets up a scale that may be partly out of reach, and checks the report against the sound. Returns
// how many notes were out of reach.
static int check_report(void) {
  reed_Voice_new(&at_rest);
  reed_TuningOrProblem tuning =
    reed_Voice_set_up(&at_rest, scale->rate, (reed_F64Slice){pitches, scale->count});
  if (tuning.kind != reed_TuningOrProblem_ok) abort();

  int unreachable = 0;
  for (int note = 0; note < scale->count; note++) {
    reed_Note report = tuning.ok.notes.data[note];
    if (report.kind == reed_Note_unreachable) {
      unreachable++;
      continue;
    }

    voice = at_rest;
    hold(fingering(note, 0.5), pitches[note]);
    double cents = cents_above(pitches[note]);
    EXPECT(report.kind == reed_Note_in_tune && fabs(cents) <= 2 && fabs(cents - report.in_tune.cents) < 1,
           "%.2f Hz at %d is %.2f cents off", pitches[note], scale->rate, cents);
    EXPECT(fabs(1200 * log2(report.in_tune.hz / pitches[note]) - report.in_tune.cents) < 1e-9,
           "%.2f Hz is reported as %.2f", pitches[note], report.in_tune.hz);
  }

  EXPECT(tuning.ok.unreachable_count == unreachable, "the count is wrong");
  return unreachable;
}

static void check_random_scales(void) {
  static Scale drawn = {.name = "random"};
  scale = &drawn;
  int notes = 0, unreachable = 0;
  for (int trial = 0; trial < 60; trial++) {
    drawn.rate = (int)(reed_min_sample_rate * pow(24, random_share()));
    drawn.count = 1 + (int)(12 * random_share());
    pitches[0] = 20 * pow(100, random_share());
    for (int note = 1; note < drawn.count; note++)
      pitches[note] = pitches[note - 1] * exp2(pow(300, -random_share()));
    notes += drawn.count;
    unreachable += check_report();
  }

  EXPECT(0 < unreachable && unreachable < notes / 3, "%d of %d are out of reach", unreachable, notes);
}

static void use_scale(const Scale *chosen) {
  scale = chosen;
  pitches[0] = scale->lowest_hz;
  for (int note = 1, step = 0; note < scale->count; note++, step++) {
    if (scale->semitones[step] == 0) step = 0;
    pitches[note] = pitches[note - 1] * exp2(scale->semitones[step] / 12);
  }

  EXPECT(check_report() == 0, "some notes are out of reach");
}

static void check_rules(void) {
  for (size_t i = 0; i < sizeof scales / sizeof *scales; i++) {
    use_scale(&scales[i]);
    for (int note = 0; note < scale->count; note++) {
      check_tuning_and_swell(note);
      if (note > 0) check_bend(note);
      check_dying_away(note);
    }

    check_slurs(0.25);
    check_slurs(0.5);
    check_slurs(1);
    check_wild_readings();
  }
}

static void check_limits(void) {
  check_random_scales();

  static const Scale largest = {"largest", reed_max_sample_rate, reed_max_notes, 25.5, {1}};
  use_scale(&largest);
  check_wild_readings();
}

int main(int argc, char **argv) {
  if (argc == 2 && !strcmp(argv[1], "rules")) check_rules();
  else if (argc == 2 && !strcmp(argv[1], "limits")) check_limits();
  else {
    fputs("usage: listen rules|limits\n", stderr);
    return 2;
  }

  printf("%s: %d failures\n", argv[1], failures);
  return failures > 0;
}
