// Plays the built library as firmware would, and checks its promises from the sound alone.

#include "clicks.h"
#include "parts.h"
#include "studio.h"
#include <fenv.h>

// Firmware has little stack, so setup has to build its instruments inside the voice.
_Static_assert(reed_stet_own_stack < 8192, "a call needs too much stack");
_Static_assert(sizeof(reed_Voice) < 59500, "a voice is larger than README.md says");

static void check_tuning_and_swell(int note) {
  static const float breaths[] = {0.2, 0.3, 0.5, 0.7, 1};
  double softer = 0.005, softer_power = 0;
  for (int i = 0; i < 5; i++) {
    voice = at_rest;
    hold(fingering(note, breaths[i]), scale.pitches[note]);
    double cents = cents_above(scale.pitches[note]);
    EXPECT(is_in_tune(cents, breaths[i]), "note %d is %.2f cents off at breath %.1f",
           note, cents, breaths[i]);

    // Turned up, the peaks have little room under the ceiling, so each step has to add half a decibel of power.
    bool swells = chosen_volume() > 0 ? peak() > softer && power() > 1.13 * softer_power : peak() > 1.3 * softer;
    EXPECT(swells, "note %d doesn't swell at breath %.1f", note, breaths[i]);
    softer = peak(), softer_power = power();
  }
}

// Slowly uncovers the hole that takes the note below up to this one.
static void check_bend(int note) {
  double interval = 1200 * log2(scale.pitches[note] / scale.pitches[note - 1]), last = 0;
  reed_Controls controls = fingering(note - 1, 0.5);
  voice = at_rest;
  for (int eighths = 1; eighths <= 8; eighths++) {
    controls.covers.data[open_holes(note) - 1] = 1 - eighths / 8.0;
    double hz = 1 / ((8 - eighths) / 8.0 / scale.pitches[note - 1] + eighths / 8.0 / scale.pitches[note]);
    hold(controls, hz);
    double cents = cents_above(hz) + 1200 * log2(hz / scale.pitches[note - 1]);
    EXPECT(last < cents && cents < last + interval / 4, "note %d bends from %.1f to %.1f", note, last, cents);
    EXPECT(eighths != 4 || fabs(cents / interval - 0.5) < 0.15, "half of hole %d gives %.1f", note - 1, cents);
    last = cents;
  }
}

static void check_dying_away(int note) {
  double loud = held_note(note, 1).peak;
  play(fingering(note, 0), 0.002);
  play(fingering(note, 0), 1 / scale.pitches[note]);
  EXPECT(peak() > loud / 4, "note %d is cut off", note);

  play(fingering(note, 0), 0.05 + 10 / scale.pitches[0]);
  play(fingering(note, 0), 0.1);
  EXPECT(peak() < loud / 1000, "note %d lingers at %g", note, peak());

  // No sound may be left trapped behind a covered hole.
  play(fingering(0, 0), 0.2 + 120 / scale.pitches[0]);
  play(fingering(scale.count - 1, 0), 0.1);
  EXPECT(peak() == 0, "note %d never falls silent: %g", note, peak());
}

// If a resting voice sank into the subnormal numbers, which are slow, the audio could stall.
static void check_long_rest(void) {
  voice = at_rest;
  hold(fingering(scale.count - 1, 1), scale.pitches[0]);
  play(fingering(1, 0), 0.1 + 10 / scale.pitches[0]);
  feclearexcept(FE_UNDERFLOW);
  for (int second = 0; second < 10; second++) play(fingering(1, 0), 1);
  EXPECT(!fetestexcept(FE_UNDERFLOW), "a long rest underflows");
}

// Slurs from every note to every other, with all the fingers jumping at once.
static void check_slurs(float breath) {
  static reed_Voice sounding[reed_max_notes];
  Held held[reed_max_notes];
  for (int note = 0; note < scale.count; note++) {
    held[note] = held_note(note, breath);
    sounding[note] = voice;
  }

  for (int from = 0; from < scale.count; from++) {
    for (int to = 0; to < scale.count; to++) {
      // The recording starts before the fingers move, so that a jump at that moment is in it.
      voice = sounding[from];
      play(fingering(from, breath), 0.001);
      play_on(fingering(to, breath), 0.1 + 30 / scale.pitches[to]);
      EXPECT_NO_CLICK(most_of(held[from], held[to]), slur_bounds, "%d to %d", from, to);

      record(fingering(to, breath), scale.pitches[to]);
      double cents = cents_above(scale.pitches[to]);
      EXPECT(is_in_tune(cents, breath), "%d to %d lands %.2f cents off", from, to, cents);
    }
  }
}

static float wild_reading(void) {
  static const float odd[] = {0, 1, 1, 1, 3e38, 3e38, -3e38, 1e-45, NAN, INFINITY, -INFINITY};
  return random_share() < 0.2 ? random_share() : odd[(int)(random_share() * 11)];
}

// Feeds the voice nonsense, and then shakes each control in time with a note, which is how a swing
// is pumped up. Neither may be much louder than hard blowing, or need the limit at the ceiling.
static void check_wild_readings(void) {
  double hardest = 0, wildest = 0;
  for (int note = 0; note < scale.count; note++) hardest = fmax(hardest, held_note(note, 1).peak);
  EXPECT(0.35 < hardest && hardest < (chosen_volume() > 0 ? 0.73 : 0.55), "the hardest breath peaks at %.2f", hardest);

  reed_Controls controls = fingering(0, 1);
  for (int block = 0; block < 1500; block++) {
    controls.breath = wild_reading();
    controls.lip = wild_reading();
    if (has_registers()) controls.key = wild_reading();
    for (int hole = 0; hole < reed_max_holes; hole++)
      if (random_share() < 0.3) controls.covers.data[hole] = wild_reading();
    play(controls, pow(10, -5 + 4 * random_share()));
    wildest = fmax(wildest, peak());
  }

  for (int trial = 0; trial < 42; trial++) {
    int note = (int)(random_share() * scale.count), shaken = 1 + trial % 7;
    for (int half_cycle = 0; half_cycle < 200; half_cycle++) {
      bool is_up = half_cycle % 2;
      controls = fingering(shaken & 1 && is_up ? scale.count - 1 : note, !(shaken & 2) || is_up);
      if (shaken & 4) controls.lip = is_up;
      if (trial % 3 == 0) controls.key = is_up;
      play(controls, (trial % 2 ? 0.5 : 0.25) / scale.pitches[note]);
      wildest = fmax(wildest, peak());
    }
  }

  EXPECT(wildest < 1.5 * hardest && wildest < 0.75, "%.2f against %.2f", wildest, hardest);
  hold(fingering(0, 0.5), scale.pitches[0]);
  EXPECT(fabs(cents_above(scale.pitches[0])) <= 2, "the voice doesn't recover");
}

// Returns how loud a note is once it has been held from rest for 4 s.
static double settled_peak(int note, float breath, float lip) {
  reed_Controls controls = fingering(note, breath);
  controls.lip = lip;
  voice = at_rest;
  play(controls, 3.8);
  play(controls, 0.2);
  return peak();
}

// A breath of 0.08 only hisses, however long it lasts, and one of 0.2 speaks.
static void check_faint_breath(void) {
  set_up(scale_of(d_major));
  check_all_in_tune();
  for (int note = 0; note < scale.count; note++) {
    for (float lip = 0; lip <= 1; lip += 0.5) {
      double faint = settled_peak(note, 0.08, lip), soft = settled_peak(note, 0.2, lip);
      EXPECT(faint < 0.0002 && soft > 0.05, "note %d peaks at %.5f and %.3f at lip %.1f", note, faint, soft, lip);
    }
  }
}

static void check_lip_bend(int note, float lip, double expected) {
  reed_Controls controls = fingering(note, 0.5);
  voice = at_rest;
  hold(controls, scale.pitches[note]);
  double neutral = cents_above(scale.pitches[note]);
  controls.lip = lip;
  hold(controls, scale.pitches[note]);
  double bend = cents_above(scale.pitches[note]) - neutral;
  EXPECT(fabs(bend - expected) <= 1, "a lip of %.0f bends note %d by %.1f cents", lip, note, bend);
}

// The lip only stretches the bore above the top hole, which is little of a wide scale's lowest note.
static void check_lip_in_a_wide_scale(void) {
  set_up(scale_of(wide_chromatic));
  check_all_in_tune();
  check_lip_bend(0, 0, -4);
  check_lip_bend(0, 1, 3);
  check_lip_bend(41, 0, -45);
  check_lip_bend(41, 1, 43);
}

static void check_scale(Pattern pattern) {
  set_up(scale_of(pattern));
  check_all_in_tune();
  for (int note = 0; note < scale.count; note++) {
    check_tuning_and_swell(note);
    if (open_holes(note) > 0) check_bend(note);
    check_dying_away(note);
  }

  check_long_rest();
  check_slurs(0.25);
  check_slurs(0.5);
  check_slurs(1);
  check_wild_readings();
}

static void check_plain_scales(void) {
  for (int i = 0; i < COUNT(plain_patterns); i++) check_scale(*plain_patterns[i]);
}

static void check_keyed_scales(void) {
  for (int i = 0; i < COUNT(keyed_patterns); i++) check_scale(*keyed_patterns[i]);
}

static void check_largest_scale(void) {
  set_up(scale_of((Pattern){"largest", reed_max_sample_rate, reed_max_notes, reed_max_notes, 25.5, {1}}));
  check_all_in_tune();
  check_wild_readings();
}

int main(int argc, char **argv) {
  static const Part parts[] = {
    PART(check_plain_scales),
    PART(check_keyed_scales),
    PART(check_largest_scale),
    PART(check_faint_breath),
    PART(check_lip_in_a_wide_scale),
  };
  return run_part(parts, COUNT(parts), argc, argv);
}
