// Plays the built library, and checks from the sound alone that a clean fingering soon gets its own
// note back, with no new breath.

#include "clicks.h"
#include "parts.h"
#include "studio.h"

// A note has this many seconds to come back.
static double recovery_time(int note) { return 0.1 + 70 / scale.pitches[note]; }

// What a note's clean readings give from a new breath.
typedef struct { int note; reed_Controls controls; double hz; Held held; } Fresh;

static Fresh fresh_note(int note, float breath, float lip) {
  Fresh fresh = {.note = note, .controls = fingering(note, breath)};
  fresh.controls.lip = lip;
  voice = at_rest;
  play(fresh.controls, recovery_time(note));
  record(fresh.controls, scale.pitches[note]);
  fresh.hz = scale.pitches[note] * exp2(cents_above(scale.pitches[note]) / 1200);
  fresh.held = as_held();
  return fresh;
}

// Plays on, and checks that the note has its pitch and its level, and keeps them.
static void check_stays(Fresh fresh) {
  for (int stretch = 0; stretch < 4; stretch++) {
    record(fresh.controls, fresh.hz);
    double cents = cents_above(fresh.hz), decibels = 20 * log10(peak() / fresh.held.peak);
    bool is_back = fabs(cents) <= 10 && fabs(decibels) <= 1;
    EXPECT(is_back, "note %d, %.2f Hz at %d, is %.1f cents and %.1f dB off at breath %.2f and lip %.2f", fresh.note,
           fresh.hz, scale.rate, cents, decibels, fresh.controls.breath, fresh.controls.lip);
    if (!is_back) return;
  }
}

static void check_comes_back(Fresh fresh) {
  play(fresh.controls, recovery_time(fresh.note));
  check_stays(fresh);
}

// Returns equal steps from 146.83 Hz, rounded to 0.01 Hz.
static Scale equal_steps(int in_octave, int count, int lower_count) {
  Scale equal = {"equal steps", 48000, count, .lower_count = lower_count};
  for (int note = 0; note < count; note++) equal.pitches[note] = round(14683 * exp2((double)note / in_octave)) / 100;
  return equal;
}

// Lets a finger slip under the lowest note.
static void check_slips(int hole) {
  for (float breath = 0.5; breath <= 1; breath += 0.5) {
    for (float lip = 0; lip <= 1; lip += 0.5) {
      Fresh fresh = fresh_note(0, breath, lip);
      reed_Controls slipped = fresh.controls;
      slipped.covers.data[hole] = 0.9;
      for (int ms = 50; ms <= 500; ms *= 10) {
        voice = at_rest;
        play(fresh.controls, 0.8);
        play(slipped, ms / 1000.0);
        check_comes_back(fresh);
      }
    }
  }
}

static void check_slur_from_the_top(float lip) {
  Fresh top = fresh_note(scale.count - 1, 0.5, lip), bottom = fresh_note(0, 0.5, lip);
  voice = at_rest;
  play(top.controls, 0.499);
  play(top.controls, 0.001);
  play_on(bottom.controls, recovery_time(0));
  EXPECT_NO_CLICK(most_of(top.held, bottom.held), slur_bounds, "the slur at lip %.1f", lip);
  check_stays(bottom);
}

// She may leap to another note at any moment while a squeak is being damped. That mustn't click.
static void check_leaving_a_squeak(int hole, int note) {
  static reed_Voice recovering;
  Fresh from = fresh_note(0, 0.5, 0), to = fresh_note(note, 0.5, 0);
  Held held = most_of(from.held, to.held);
  reed_Controls slipped = from.controls;
  slipped.covers.data[hole] = 0.9;
  voice = at_rest;
  play(slipped, 0.5);
  for (int ms = 0; ms < 400; ms += 10) {
    play(from.controls, 0.01);
    recovering = voice;
    play(from.controls, 0);
    double jolt = change_readings(from.controls, to.controls, recovery_time(note));
    EXPECT_NO_CLICK(held, untidy_bounds, "a leap to %d after %d ms", note, ms);
    EXPECT_NO_JOLT(held, jolt, "a leap to %d after %d ms", note, ms);
    check_stays(to);
    voice = recovering;
  }
}

// Duller walls would stop some squeaks too, but a held note has to keep its level.
static void check_level(int note, float breath, double expected) {
  double heard = fresh_note(note, breath, 0.5).held.peak;
  EXPECT(fabs(20 * log10(heard / expected)) <= 1, "note %d peaks at %.3f at breath %.1f", note, heard, breath);
}

// Where every hole is as close as holes can be, even a new breath may start on an overtone. That
// mustn't cost a note its place, and setup has to tune the pitch that it settles on.
static void check_squeaky_start(void) {
  Scale crowded = {"squeaky start", 48000, .count = 48, .lower_count = 48};
  double gap = 1.0377 * least_gap(crowded.rate);
  for (int note = 0; note < crowded.count; note++) crowded.pitches[note] = 1 / (1 / 780.0 - gap * note);
  set_up(crowded);
  check_report();
  for (int note = 0; note < 8; note++) {
    double cents = 1200 * log2(fresh_note(note, 0.5, 0.5).hz / scale.pitches[note]);
    EXPECT(fabs(cents) < 0.3, "note %d settles %.2f cents off", note, cents);
  }
}

// Only a clean fingering gets its note back, so a leak's squeak lasts for as long as the leak.
static void check_squeak_of_a_leak(void) {
  set_up(scale_of(chromatic));
  check_all_in_tune();
  reed_Controls sealed = fingering(0, 0.5), leaking = sealed;
  leaking.covers.data[23] = 0.93;
  voice = at_rest;
  play(sealed, 0.5);
  play(leaking, 1);
  play(leaking, 0.1);
  EXPECT(fabs(cents_above(443.8)) <= 10, "there's no squeak after 1 s");
  play(leaking, 1.9);
  play(leaking, 0.1);
  EXPECT(fabs(cents_above(443.8)) <= 10, "there's no squeak after 3 s");

  play(sealed, 0.577);
  record(sealed, 146.83);
  EXPECT(fabs(cents_above(146.83)) <= 2, "the note isn't back once the hole is sealed");
}

static void check_equal_steps(void) {
  set_up(equal_steps(31, 63, 63));
  check_all_in_tune();
  EXPECT(fabs(fresh_note(0, 0.5, 0).hz - 146.05) < 0.1, "a slack lip doesn't give 146.05 Hz");
  check_level(0, 0.2, 0.064);
  check_level(0, 1, 0.354);
  check_level(62, 0.5, 0.229);
  check_slips(48);
  check_leaving_a_squeak(48, 12);
  check_leaving_a_squeak(48, 62);

  set_up(equal_steps(24, 49, 49));
  check_all_in_tune();
  check_slips(37);

  set_up(equal_steps(24, 64, 38));
  check_all_in_tune();
  check_slips(36);
  check_leaving_a_squeak(36, 63);

  set_up(equal_steps(24, 64, 64));
  check_all_in_tune();
  for (float lip = 0; lip <= 1; lip += 0.5) check_slur_from_the_top(lip);
}

// Half of these are at one end of the range or the other.
static float random_reading(double low, double high) {
  return random_below(2) ? random_between(low, high) : random_below(2) ? low : high;
}

// Draws from two notes to the most, with steps that are even, uneven or as close as holes can be.
static Scale draw_scale(void) {
  Scale drawn = {"random", .rate = random_below(2) ? 48000 : random_rate()};
  drawn.count = random_below(3) ? reed_max_notes - random_below(24) : 2 + random_below(40);
  bool is_keyed = random_below(3) == 0;
  drawn.lower_count = is_keyed ? (drawn.count + 1) / 2 + random_below(1 + drawn.count / 3) : drawn.count;

  // No rate needs a wider gap than 44,100 does, so this is just enough at any.
  double close_gap = 1.0164 * least_gap(44100);

  // The upper notes have to start above the lower ones, so a keyed bore spans under a twelfth.
  int vents = drawn.lower_count, manner = random_below(3);
  double span = is_keyed ? random_between(2, 2.9) : 2.5 * pow(10, random_share() * random_share());
  drawn.pitches[0] = manner == 2 ? 600 / random_between(0.8, 1.5) : 50 * pow(12, random_share());
  for (int note = 1; note < drawn.count; note++) {
    double below = drawn.pitches[note - 1];
    double hz = note >= vents ? 3 * drawn.pitches[note - vents]
              : manner == 2   ? 1 / fmax(1 / below - close_gap, 1e-4)
                              : below * pow(span, random_between(1 - 0.7 * manner, 1) / vents);
    drawn.pitches[note] = fmax(hz, 1.001 * below);
  }
  return drawn;
}

// Returns the first note from about this one's third or fifth harmonic, or else its register's top.
static int note_near_overtone(int note) {
  int top = is_upper(note) ? scale.count - 1 : scale.lower_count - 1, other = note;
  double hz = scale.pitches[note] * (random_below(4) ? 3 : 5) * random_between(0.85, 1.15);
  while (other < top && scale.pitches[other] < hz) other++;
  return other;
}

typedef enum { slip, slur, cross, other_register, flutter, mishap_count } Mishap;

// Plays something that may leave the reed on an overtone of the note.
static void play_mishap(Fresh fresh) {
  reed_Controls controls = fresh.controls;
  int other = note_near_overtone(fresh.note), hole = fmax(open_holes(other) - 1, 0);
  double seconds = 0.03 + random_share() * recovery_time(fresh.note);
  if (random_below(3) == 0) controls.breath = random_reading(0.2, 1), controls.lip = random_reading(0, 1);

  switch (random_below(mishap_count)) {
  case slip:
    controls.covers.data[hole] = random_between(random_below(3) ? 0.8 : 0, 0.95);
    break;
  case slur:
    controls.covers = fingering(other, 0).covers;
    break;
  case cross:
    for (int i = 0; i < 3; i++) controls.covers.data[random_below(scale.count - 1)] = random_below(2);
    break;
  case other_register:
    controls.key = !controls.key;
    break;
  // The fingering stays clean, and the breath alone starts the overtone.
  default:
    for (int half_cycle = 0; half_cycle < 120; half_cycle++) {
      controls.breath = half_cycle % 2;
      play(controls, 0.5 / (3 * fresh.hz));
    }
    return;
  }
  play(controls, seconds);
}

// Sensors that only just call each hole sealed or open still make a clean fingering.
static reed_Controls barely_clean(reed_Controls controls) {
  for (int hole = 0; hole < reed_max_holes; hole++) controls.covers.data[hole] = controls.covers.data[hole] ? 0.95 : 0.05;
  controls.key = controls.key ? 0.95 : 0.05;
  return controls;
}

// Whatever she played before, any note that's in reach comes back, at any lip and breath.
static void check_random_scale(void) {
  set_up(draw_scale());
  check_report();
  for (int trial = 0; trial < 24; trial++) {
    // The lowest notes of each register have the most holes above them.
    int note = (int)(scale.count * pow(random_share(), 4));
    if (has_registers() && trial % 4 == 0) note = (note + scale.lower_count) % scale.count;
    if (!is_reached(note)) continue;

    // From about 8.5 kHz, a soft breath may not speak.
    Fresh fresh = fresh_note(note, random_reading(scale.pitches[note] < 8000 ? 0.2 : 0.5, 1), random_reading(0, 1));

    if (random_below(2)) voice = at_rest;
    for (int mishaps = 1 + random_below(2); mishaps > 0; mishaps--) play_mishap(fresh);
    if (random_below(3) == 0) fresh.controls = barely_clean(fresh.controls);
    check_comes_back(fresh);
  }
}

static void check_random_scales(int trials) {
  for (int trial = 0; trial < trials; trial++) check_random_scale();
}

int main(int argc, char **argv) {
  static const Part parts[] = {
    PART(check_equal_steps),
    PART(check_squeaky_start),
    PART(check_squeak_of_a_leak),
    PART_WITH_TRIALS(check_random_scales),
  };
  return run_part(parts, COUNT(parts), argc, argv);
}
