// Plays the built library, and checks from the sound alone that a clean fingering soon gets its own
// note back, with no new breath.

#include "studio.h"

// A note has this many seconds to come back.
static double recovery_time(int note) { return 0.1 + 70 / pitches[note]; }

// What a note's clean readings give from a new breath.
typedef struct { int note; reed_Controls controls; double hz, peak, corner; } Fresh;

static Fresh fresh_note(int note, float breath, float lip) {
  Fresh fresh = {.note = note, .controls = fingering(note, breath)};
  fresh.controls.lip = lip;
  voice = at_rest;
  play(fresh.controls, recovery_time(note));
  play(fresh.controls, 0.03 + 14 / pitches[note]);
  fresh.hz = pitches[note] * exp2(cents_above(pitches[note]) / 1200);
  fresh.peak = peak(), fresh.corner = sharpness();
  return fresh;
}

// Plays on, and checks that the note has its pitch and its level, and keeps them.
static void check_stays(Fresh fresh) {
  for (int stretch = 0; stretch < 4; stretch++) {
    play(fresh.controls, 0.03 + 14 / fresh.hz);
    double cents = cents_above(fresh.hz), decibels = 20 * log10(peak() / fresh.peak);
    bool is_back = fabs(cents) <= 10 && fabs(decibels) <= 1;
    EXPECT(is_back, "note %d, %.2f Hz at %d, is %.1f cents and %.1f dB off at breath %.2f and lip %.2f", fresh.note,
           fresh.hz, scale->rate, cents, decibels, fresh.controls.breath, fresh.controls.lip);
    if (!is_back) return;
  }
}

static void check_comes_back(Fresh fresh) {
  play(fresh.controls, recovery_time(fresh.note));
  check_stays(fresh);
}

// Sets up equal steps from 146.83 Hz, rounded to 0.01 Hz.
static void use_equal_steps(int in_octave, int count, int lower_notes) {
  static Scale equal = {.name = "equal steps", .rate = 48000};
  scale = &equal, equal.count = count, lower_count = lower_notes;
  for (int note = 0; note < count; note++) pitches[note] = round(14683 * exp2((double)note / in_octave)) / 100;
  EXPECT(check_report() == 0, "some notes are out of reach");
}

// Lets a finger slip under the lowest note.
static void check_slips(int hole) {
  for (float breath = 0.5; breath <= 1; breath += 0.5) {
    for (float lip = 0; lip <= 1; lip += 0.5) {
      Fresh fresh = fresh_note(0, breath, lip);
      reed_Controls slipped = fresh.controls;
      slipped.covers.data[hole] = 0.9;
      for (int ms = 50; ms <= 500; ms *= 10) {
        voice = at_rest;
        play(fresh.controls, 0.8);
        play(slipped, ms / 1000.0);
        check_comes_back(fresh);
      }
    }
  }
}

static void check_slur_from_the_top(float lip) {
  Fresh top = fresh_note(scale->count - 1, 0.5, lip), bottom = fresh_note(0, 0.5, lip);
  voice = at_rest;
  play(top.controls, 0.499);
  play(top.controls, 0.001);
  play_on(bottom.controls, recovery_time(0));
  double corner = sharpness() / fmax(top.corner, bottom.corner), bump = peak() / fmax(top.peak, bottom.peak);
  EXPECT(corner < 1.5 && bump < 1.2, "the slur clicks at lip %.1f: %.2f, %.2f", lip, corner, bump);
  check_stays(bottom);
}

// Duller walls would stop some squeaks too, but a held note has to keep its level.
static void check_level(int note, float breath, double expected) {
  double heard = fresh_note(note, breath, 0.5).peak;
  EXPECT(fabs(20 * log10(heard / expected)) <= 1, "note %d peaks at %.3f at breath %.1f", note, heard, breath);
}

static void check_cases(void) {
  use_equal_steps(31, 63, 0);
  EXPECT(fabs(fresh_note(0, 0.5, 0).hz - 146.05) < 0.1, "a slack lip doesn't give 146.05 Hz");
  check_level(0, 0.2, 0.064);
  check_level(0, 1, 0.354);
  check_level(62, 0.5, 0.229);
  check_slips(48);

  use_equal_steps(24, 49, 0);
  check_slips(37);
  use_equal_steps(24, 64, 38);
  check_slips(36);

  use_equal_steps(24, 64, 0);
  for (float lip = 0; lip <= 1; lip += 0.5) check_slur_from_the_top(lip);
}

int main(int argc, char **argv) {
  if (argc == 2 && !strcmp(argv[1], "cases")) check_cases();
  else {
    fputs("usage: recover cases\n", stderr);
    return 2;
  }

  printf("%s: %d failures\n", argv[1], failures);
  return failures > 0;
}
