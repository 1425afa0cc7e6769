// Plays the built library as real hands would, and checks its promises from the sound alone.

#include "clicks.h"
#include "parts.h"
#include "studio.h"

// Holes that are far apart, or far above the note that's sounding, do things that others don't.
static const Pattern widest_leap = {"a leap of four octaves", 48000, 3, 3, 55.00, {1, 48}};

// Its low notes squeak until the voicing steps in, so fingers and breath also move while it's at work.
static const Pattern microtonal = {"two octaves of 31 steps", 48000, 63, 63, 146.83, {12.0 / 31}};

// With no breath on it, a sensor may rest anywhere from 0 to 0.05.
static float resting_reading(void) { return fmin(fmax(0.07 * random_share() - 0.01, 0), 0.05); }

// The breath's steady flow can coast on unheard beyond an open hole. If it's still there when she
// puts her fingers down in a rest, they stop it with a thump.
static void check_fingers_in_a_rest(int note, double seconds) {
  voice = at_rest;
  play(fingering(0, 1), 0.1 + 20 / scale.pitches[0]);
  play(fingering(note, 1), seconds);
  double loud = peak();
  play(fingering(note, resting_reading()), dying_time());
  play(fingering(0, resting_reading()), 0.1);
  EXPECT(peak() < loud / 1000, "%g s of note %d leaves a thump of %.0f dB", seconds, note,
         20 * log10(peak() / loud));
}

// A stretch of playing, in which the fingers stay between two notes and the breath under a limit.
typedef struct {
  int low, high;
  float most_breath;
  reed_Controls controls;
  double jolt;  // The largest so far.
} Passage;

static void change_to(Passage *passage, reed_Controls controls, double seconds) {
  passage->jolt = fmax(passage->jolt, change_readings(passage->controls, controls, seconds));
  passage->controls = controls;
}

static void move_finger(Passage *passage, int hole, float cover, double seconds) {
  reed_Controls controls = passage->controls;
  controls.covers.data[hole] = cover;
  change_to(passage, controls, seconds);
}

typedef enum { roll, chatter, half_hole, cross, breath_jump, lip_jump, all_at_once, gesture_count } Gesture;

static void make_gesture(Passage *passage, Gesture gesture) {
  reed_Controls next = passage->controls;
  int low = passage->low, holes = passage->high - low, hole = low + random_below(holes);
  switch (gesture) {
  // The fingers go to another note one after another, in any order, over about 40 ms.
  case roll: {
    int order[reed_max_holes] = {0};
    for (int i = 0; i < holes; i++) {
      int other = random_below(i + 1);
      order[i] = order[other];
      order[other] = low + i;
    }
    next = fingering(low + random_below(holes + 1), 0);
    for (int i = 0; i < holes; i++)
      move_finger(passage, order[i], next.covers.data[order[i]], random_between(0.0003, 0.08 / holes));
    return;
  }
  case chatter:
    for (int bounce = 4 + random_below(12); bounce > 0; bounce--)
      move_finger(passage, hole, passage->controls.covers.data[hole] < 0.5, random_between(0.0003, 0.008));
    return;
  // Most of what a hole does happens as its cover leaves 1, so half of these are slight leaks.
  case half_hole:
    next.covers.data[hole] = random_between(random_below(2) ? 0.85 : 0, 1);
    break;
  case cross:
    for (int i = low; i < passage->high; i++) next.covers.data[i] = random_below(2);
    break;
  case breath_jump:
    next.breath = passage->most_breath * random_below(3) / 2;
    break;
  case lip_jump:
    next.lip = random_below(3) / 2.0;
    break;
  default:
    for (int i = low; i < passage->high; i++) next.covers.data[i] = random_between(-1, 2);
    next.breath = passage->most_breath * random_below(3) / 2;
    next.lip = random_below(3) / 2.0;
  }
  change_to(passage, next, 0.001);
}

// Makes random gestures, each of which may come before the last has settled.
static void improvise(Passage *passage, int gestures) {
  while (gestures--) {
    make_gesture(passage, random_below(gesture_count));
    if (random_below(3)) play_on(passage->controls, random_between(0, 0.03 + 8 / scale.pitches[passage->low]));
  }
}

// Holds a note with each lip, to find the loudest and the sharpest that it gets.
static Held held_at_any_lip(int note, float breath) {
  Held held = {0};
  reed_Controls controls = fingering(note, breath);
  voice = at_rest;
  for (controls.lip = 0; controls.lip <= 1; controls.lip += 0.5) {
    hold(controls, scale.pitches[note]);
    held = most_of(held, as_held());
  }
  return held;
}

// Improvises from a held note, and leaves the voice sounding however the fingers happened to end.
static Passage check_for_clicks(const Held *each_note, float breath, int holes) {
  int low = random_below(scale.count - holes), high = low + holes;
  Held held = {0};
  for (int note = low; note <= high; note++) held = most_of(held, each_note[note]);

  Passage passage = {low, high, breath, fingering(low + random_below(holes + 1), breath), 0};
  voice = at_rest;
  play(passage.controls, 0.1 + 20 / scale.pitches[low]);
  play(passage.controls, 0.001);
  improvise(&passage, 12);
  play_on(passage.controls, 0.03 + 8 / scale.pitches[low]);

  ClickBounds bounds = breath < 0.5 ? soft_untidy_bounds : untidy_bounds;
  EXPECT_NO_CLICK(held, bounds, "a passage on notes %d to %d at breath %.2f", low, high, breath);
  EXPECT_NO_JOLT(held, passage.jolt, "a passage on notes %d to %d at breath %.2f", low, high, breath);
  return passage;
}

// Whatever she did, it's over once she fingers a note cleanly.
static void check_landing(int note, float breath) {
  hold(fingering(note, breath), scale.pitches[note]);
  double cents = cents_above(scale.pitches[note]);
  EXPECT(is_in_tune(cents, breath), "note %d lands %.2f cents off at breath %.2f", note, cents, breath);
}

// When she stops blowing, the sound dies, and neither her fingers nor her lip can bring it back.
static void check_dying_away(Passage passage, double loud, bool is_fidgeting) {
  passage.most_breath = passage.controls.breath = resting_reading();
  play(passage.controls, 0);
  while (is_fidgeting && sound_size < (dying_time() - 0.05) * scale.rate)
    make_gesture(&passage, random_below(gesture_count));
  play_on(passage.controls, dying_time() - (double)sound_size / scale.rate);

  passage.low = 0, passage.high = scale.count - 1;
  play(passage.controls, 0.01);
  improvise(&passage, 4);
  EXPECT(peak() < loud / 1000, "the sound lingers at %.0f dB", 20 * log10(peak() / loud));

  play(passage.controls, 0.1 + 50 / scale.pitches[0]);
  play(passage.controls, 0.01);
  improvise(&passage, 4);
  EXPECT(peak() == 0, "the sound never ends: %g", peak());
}

static void check_passages(float breath, int count) {
  static reed_Voice untidy;
  Held held[reed_max_notes];
  for (int note = 0; note < scale.count; note++) held[note] = held_at_any_lip(note, breath);
  for (int trial = 0; trial < count; trial++) {
    // Most passages are narrow, since a high note's own corners could hide a click in a low one.
    int most_holes = trial % 3 ? fmin(3, scale.count - 1) : scale.count - 1;
    Passage passage = check_for_clicks(held, breath, 1 + random_below(most_holes));
    double loud = peak();
    untidy = voice;
    check_landing(passage.low + random_below(passage.high - passage.low + 1), breath);
    voice = untidy;
    check_dying_away(passage, loud, trial % 2);
  }
}

// Returns how far the sound is above `hz`, if it's a tone from `low` to about `high` cents above.
static double find_cents_above(double hz, double low, double high) {
  for (double guess = low; guess < high + 100; guess += 100) {
    double cents = cents_above(hz * exp2(guess / 1200));
    if (fabs(cents) < 60) return guess + cents;
  }
  return NAN;
}

// Slowly uncovers one of the holes that a note needs covered.
static void check_leak(int note, int hole, float breath) {
  static const float covers[] = {0.94, 0.93, 0.9, 0.8, 0.5, 0};
  static reed_Voice leaking;
  double interval = 1200 * log2(scale.pitches[hole + 1] / scale.pitches[note]);
  double upper_peak = held_note(hole + 1, breath).peak;

  // A sensor that falls a little short isn't a leak.
  reed_Controls controls = fingering(note, breath);
  controls.covers.data[hole] = 0.95;
  voice = at_rest;
  hold(controls, scale.pitches[note]);
  double sealed_peak = peak(), last = cents_above(scale.pitches[note]);
  EXPECT(is_in_tune(last, breath), "hole %d leaks at 0.95: %.2f cents", hole, last);

  for (size_t i = 0; i < sizeof covers / sizeof *covers; i++) {
    controls.covers.data[hole] = covers[i];
    hold(controls, scale.pitches[note]);
    EXPECT(peak() < 1.2 * fmax(sealed_peak, upper_peak), "note %d blares with hole %d at %.2f", note, hole, covers[i]);

    // From farther up than an octave, a leak may make the note squeak or choke instead.
    if (interval < 1201) {
      double cents = find_cents_above(scale.pitches[note], last, interval);
      EXPECT(last - 0.5 < cents && cents < interval + 10 && peak() > sealed_peak / 2,
             "note %d bends from %.1f to %.1f with hole %d at %.2f", note, last, cents, hole, covers[i]);
      last = cents;
    }

    leaking = voice;
    check_landing(note, breath);
    voice = leaking;
  }

  EXPECT(interval >= 1201 || last > 0.8 * interval, "hole %d only raises note %d by %.1f", hole, note, last);
}

// Tries the top hole and about eight others, under the lowest note and one in the middle.
static void check_leaks(float breath) {
  for (int note = 0; note < scale.count - 1; note += scale.count / 2)
    for (int hole = scale.count - 2; hole >= note; hole -= 1 + scale.count / 10) check_leak(note, hole, breath);
}

// Returns the upper register as a scale of its own, which is played with the key held down.
static Scale upper_register(void) {
  int count = scale.count - scale.lower_count;
  Scale upper = {scale.name, scale.rate, count, .lower_count = count, .is_key_held = true};
  memcpy(upper.pitches, scale.pitches + scale.lower_count, count * sizeof *upper.pitches);
  return upper;
}

// Of a scale with two registers, this only plays the upper one.
static void check_scale(Pattern pattern, int passages) {
  set_up(scale_of(pattern));
  check_all_in_tune();
  if (has_registers()) scale = upper_register();

  for (int note = 1; note < scale.count; note++) check_fingers_in_a_rest(note, 0.1);
  check_fingers_in_a_rest(scale.count - 1, 5);
  for (float breath = 0.25; breath <= 1; breath *= 2) {
    check_leaks(breath);
    check_passages(breath, passages);
  }
}

// In each of these, a trial is one random passage for each scale and breath.
static void check_plain_scales(int trials) {
  for (int i = 0; i < COUNT(plain_patterns); i++) check_scale(*plain_patterns[i], trials);
  check_scale(wide_chromatic, trials);
  check_scale(widest_leap, trials);
}

static void check_upper_registers(int trials) {
  for (int i = 0; i < COUNT(keyed_patterns); i++) check_scale(*keyed_patterns[i], trials);
}

static void check_microtonal_scale(int trials) { check_scale(microtonal, trials); }

int main(int argc, char **argv) {
  static const Part parts[] = {
    PART_WITH_TRIALS(check_plain_scales),
    PART_WITH_TRIALS(check_upper_registers),
    PART_WITH_TRIALS(check_microtonal_scale),
  };
  return run_part(parts, COUNT(parts), argc, argv);
}
