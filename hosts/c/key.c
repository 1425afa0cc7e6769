// Plays the built library with a register key, and checks the rules for it from the sound
// alone. listen.c and fingers.c check the rules that both registers share.

#include "clicks.h"
#include "parts.h"
#include "studio.h"

// A note has this many seconds to speak.
static double speaking_time(int note) { return 0.04 + 12 / scale.pitches[open_holes(note)]; }

// Plays on, and checks that what's sounding is this pitch.
static void check_sounds(reed_Controls controls, double hz) {
  record(controls, hz);
  double cents = cents_above(hz);
  EXPECT(is_in_tune(cents, controls.breath), "%.2f Hz at %d is %.2f cents off at breath %.2f",
         hz, scale.rate, cents, controls.breath);
}

// The key moves `lead` seconds before the fingers, or after them if that's negative.
static void check_over_the_break(float breath, double lead) {
  static const int notes[] = {18, 19, 18, 37, 0, 19, 0};
  static const double hz[] = {415.30, 439.99, 415.30, 1244.49, 146.83, 439.99, 146.83};
  Held held[7] = {0};
  for (int i = 1; i < 7; i++) {
    // Unless the key and the fingers move together, she plays a third note on the way.
    int keyed = notes[lead > 0 ? i : i - 1], fingered = notes[lead < 0 ? i : i - 1];
    int on_the_way = open_holes(fingered) + is_upper(keyed) * scale.lower_count;
    held[i] = held_note(notes[i - 1], breath);
    held[i] = most_of(held[i], held_note(on_the_way, breath));
    held[i] = most_of(held[i], held_note(notes[i], breath));
  }

  voice = at_rest;
  play(fingering(notes[0], breath), 0.35);
  check_sounds(fingering(notes[0], breath), hz[0]);
  for (int i = 1; i < 7; i++) {
    reed_Controls from = fingering(notes[i - 1], breath), to = fingering(notes[i], breath);
    reed_Controls between = lead > 0 ? from : to;
    between.key = lead > 0 ? to.key : from.key;
    play(from, 0.001);
    play_on(between, fabs(lead));
    play_on(to, 0.35);
    EXPECT_NO_CLICK(held[i], slur_bounds, "%d to %d at breath %.2f", notes[i - 1], notes[i], breath);
    check_sounds(to, hz[i]);
  }
}

static void check_poor_sensor(void) {
  static const float readings[] = {NAN, 0.95, NAN, 0.05, INFINITY, 7, -3};
  static const double hz[] = {146.83, 439.99, 439.99, 146.83, 146.83, 439.99, 146.83};
  reed_Controls controls = fingering(0, 0.5);
  voice = at_rest;
  for (int i = 0; i < 7; i++) {
    controls.key = readings[i];
    play(controls, 0.35);
    check_sounds(controls, hz[i]);
  }

  for (int trial = 0; trial < 4; trial++) {
    for (int ms = 0; ms < 1000; ms++) {
      controls.key = trial < 2 ? 0.5 : ms % 2;
      play(controls, 0.001);
    }
    controls.key = trial % 2 == 0;
    play(controls, speaking_time(0));
    check_sounds(controls, controls.key ? 439.99 : 146.83);
  }
}

// The key goes down at about 0.6 and up at about 0.4, and between those stays as it was.
static void check_edges_of_the_key(void) {
  static const float readings[] = {0.59, 0.61, 0.41, 0.39};
  static const double hz[] = {225, 675, 675, 225};
  set_up((Scale){"six notes", 48000, .count = 6, .lower_count = 3, .pitches = {200, 225, 250, 600, 675, 760}});
  check_all_in_tune();

  reed_Controls controls = fingering(1, 0.5);
  voice = at_rest;
  for (int i = 0; i < 4; i++) {
    controls.key = readings[i];
    play(controls, 0.5);
    play(controls, 0.1);
    EXPECT(fabs(cents_above(hz[i])) <= 2, "a key of %.2f doesn't sound %.0f Hz", readings[i], hz[i]);
  }
}

static void check_missing_holes(int note) {
  static float expected[4800];
  reed_Controls controls = fingering(note, 0.5);
  voice = at_rest;
  reed_Voice_render(&voice, &controls, (reed_MutableF32Slice){expected, 4800});
  for (int hole = scale.lower_count - 1; hole < reed_max_holes; hole++) controls.covers.data[hole] = hole % 2 * 0.5;
  voice = at_rest;
  play(controls, 4800.0 / scale.rate);
  EXPECT(!memcmp(sound, expected, sizeof expected), "note %d depends on holes that aren't there", note);
}

static void check_clarinet(void) {
  set_up(scale_of(clarinet));
  check_all_in_tune();
  for (int lead = -20; lead <= 20; lead += 20) {
    check_over_the_break(0.2, lead / 1000.0);
    check_over_the_break(0.5, lead / 1000.0);
    check_over_the_break(1, lead / 1000.0);
  }

  check_poor_sensor();
  for (int note = 0; note < scale.count; note++) check_missing_holes(note);
}

static void check_level(int note) {
  Held upper = held_note(note, 0.5), partner = held_note(open_holes(note), 0.5);
  double decibels = 20 * log10(upper.peak / partner.peak);
  EXPECT(fabs(decibels) <= 6, "%.2f Hz at %d is %.1f dB from its partner", scale.pitches[note], scale.rate, decibels);
}

// Starts a note from rest, and by a slur from its partner and from some other note.
static void check_speaking(int note, float breath) {
  Held held = held_note(note, breath);
  for (int start = 0; start < 3; start++) {
    int from = start == 1 ? open_holes(note) : random_below(scale.count);
    voice = at_rest;
    if (start > 0) play(fingering(from, breath), speaking_time(from));
    play(fingering(note, breath), speaking_time(note) - 2 / scale.pitches[note]);
    play(fingering(note, breath), 2 / scale.pitches[note]);
    EXPECT(peak() > held.peak / 2, "%.2f Hz is slow to speak at breath %.2f", scale.pitches[note], breath);
    check_sounds(fingering(note, breath), scale.pitches[note]);
  }
}

// Left to itself, the reed would go on overblowing for up to a hundred cycles after the key is let go.
static void check_release(int note, float breath) {
  reed_Controls controls = fingering(note, breath);
  controls.key = 1;
  voice = at_rest;
  play(controls, speaking_time(note) * (1 + random_share()));
  play(fingering(note, breath), speaking_time(note));
  check_sounds(fingering(note, breath), scale.pitches[note]);
}

static void check_lip(int note, float breath) {
  reed_Controls controls = fingering(note, breath);
  double last = -120;
  for (controls.lip = 0; controls.lip <= 1; controls.lip += 0.5) {
    voice = at_rest;
    hold(controls, scale.pitches[note]);
    double cents = cents_above(scale.pitches[note]);
    EXPECT(last + 15 < cents && cents < 100, "a lip of %.1f takes %.2f Hz from %.1f to %.1f cents at breath %.2f",
           controls.lip, scale.pitches[note], last, cents, breath);
    last = cents;
  }
}

static void check_playable(int note) {
  static const float breaths[] = {0.2, 0.5, 1};
  check_level(note);
  for (int i = 0; i < 3 && scale.pitches[note] <= 4000; i++) {
    check_speaking(note, breaths[i]);
    check_lip(note, breaths[i]);
    check_release(open_holes(note), breaths[i]);
  }
}

// Adds to the recording while the key chatters, creeps or misreads. Returns the largest jolt.
static double fumble_key(reed_Controls *controls, double seconds) {
  static const float odd[] = {0, 1, 0.5, 3e38, -3e38, NAN, INFINITY, -INFINITY};
  int manner = random_below(3), end = sound_size + seconds * scale.rate;
  double pause = 0.0003 * pow(100, random_share()), jolt = 0;
  while (sound_size + jolt_size() < end) {
    reed_Controls before = *controls;
    if (manner == 0) controls->key = !(controls->key > 0.5);
    else if (manner == 1) controls->key = 0.5 + 0.5 * sin(30.0 * sound_size / scale.rate);
    else controls->key = odd[random_below(8)];

    jolt = fmax(jolt, change_readings(before, *controls, fmin(pause, (double)(end - sound_size) / scale.rate)));
  }
  return jolt;
}

// However the key moves under one fingering, there's no click, and the breath's end ends the note.
static void check_fumbled_key(int note, float breath) {
  int from = random_below(2) ? note : open_holes(note);
  Held held = held_note(note + open_holes(note) - from, breath);
  held = most_of(held, held_note(from, breath));  // This is the one that's left sounding.
  reed_Controls controls = fingering(from, breath);
  play(controls, 0.001);
  double jolt = fumble_key(&controls, 0.3);
  EXPECT_NO_CLICK(held, untidy_bounds, "the key under note %d at breath %.2f", note, breath);
  EXPECT_NO_JOLT(held, jolt, "the key under note %d at breath %.2f", note, breath);

  controls.breath = 0.05 * random_below(2);
  play(controls, 0);
  if (random_below(2)) fumble_key(&controls, dying_time());
  else play(controls, dying_time());
  play(controls, 0);
  fumble_key(&controls, 0.1);
  EXPECT(peak() < held.peak / 1000, "note %d lingers at %.0f dB", note, 20 * log10(peak() / held.peak));
}

// Whatever she has played, the key decides the register as soon as her fingering is clean.
static void check_key_decides(int note, float breath) {
  voice = at_rest;
  for (int moves = 1 + random_below(4); moves > 0; moves--) {
    reed_Controls controls = fingering(random_below(2) ? note : random_below(scale.count), random_share());
    controls.lip = random_share();
    for (int leaks = random_below(3); leaks > 0; leaks--)
      controls.covers.data[random_below(scale.lower_count)] = sqrt(random_share());
    play(controls, 0);
    fumble_key(&controls, 0.1 * random_share());
    EXPECT(peak() < 0.75, "the key drives the sound up to the ceiling");
    controls.key = random_below(2);
    if (random_below(2)) play(controls, speaking_time(0) * random_share());
  }

  play(fingering(note, breath), 0.1 + 30 / scale.pitches[note]);
  check_sounds(fingering(note, breath), scale.pitches[note]);
}

static void check_scale(Pattern pattern, int trials) {
  static const float breaths[] = {0.2, 0.5, 1};
  set_up(scale_of(pattern));
  check_all_in_tune();
  for (int note = scale.lower_count; note < scale.count; note++) check_playable(note);
  for (int trial = 0; trial < 3 * trials; trial++) {
    check_fumbled_key(scale.lower_count + random_below(scale.count - scale.lower_count), breaths[trial % 3]);
    check_key_decides(random_below(scale.count), breaths[trial % 3]);
  }
}

// The first twelve trials put each scale, at each rate, at the very ends of 55 to 2,000 Hz.
static void check_ordinary_scales(int trials) {
  static const Pattern kinds[] = {
    {"any major", .count = 22, .lower_count = 11, .semitones = {2, 2, 1, 2, 2, 2, 1}},
    {"any minor", .count = 22, .lower_count = 11, .semitones = {2, 1, 2, 2, 1, 2, 2}},
    {"any semitones", .count = 38, .lower_count = 19, .semitones = {1}},
  };
  for (int trial = 0; trial < trials; trial++) {
    Pattern drawn = kinds[trial % 3];
    drawn.rate = trial % 2 ? 44100 : 48000;
    double highest_start = 2000 / exp2((drawn.count == 38 ? 37 : 36) / 12.0);
    drawn.lowest_hz = 55 * pow(highest_start / 55, trial < 12 ? trial / 6 : random_share());
    set_up(scale_of(drawn));
    check_all_in_tune();
  }
}

// Draws a scale whose notes may be crowded or too high, and whose upper ones may be no twelfth.
static Scale draw_scale(void) {
  Scale drawn = {"random", .rate = random_rate()};
  drawn.lower_count = 1 + random_below(6);
  drawn.count = drawn.lower_count + 1 + random_below(drawn.lower_count);
  drawn.pitches[0] = 60 * pow(60, random_share());
  for (int note = 1; note < drawn.count; note++) {
    int partner = note - drawn.lower_count;
    double hz = partner >= 0 ? 3 * drawn.pitches[partner] * exp2((random_share() - 0.5) / 4)
                             : drawn.pitches[note - 1] * exp2(0.6 * pow(60, -random_share()));
    drawn.pitches[note] = fmax(hz, 1.001 * drawn.pitches[note - 1]);
  }
  return drawn;
}

static void check_random_scale(void) {
  set_up(draw_scale());
  check_report();
  Scale lower_register = scale;
  lower_register.count = scale.lower_count;
  reed_Tuning alone = tuning_of(lower_register);

  for (int note = 0; note < scale.count; note++) {
    reed_Note report = tuning.notes.data[note], lower = alone.notes.data[open_holes(note)];
    bool is_twelfth = fabs(1200 * log2(scale.pitches[note] / 3 / scale.pitches[open_holes(note)])) <= 120;
    bool is_in_reach = !is_upper(note) || (is_twelfth && scale.pitches[note] <= fmin(scale.rate / 4.0, 8000));
    if (report.kind == reed_Note_unreachable) {
      EXPECT(lower.kind == reed_Note_unreachable || !is_in_reach, "%.2f Hz at %d is given up", scale.pitches[note],
             scale.rate);
      continue;
    }

    EXPECT(lower.kind == reed_Note_in_tune && report.in_tune.meters == lower.in_tune.meters,
           "%.2f Hz at %d has moved a hole", scale.pitches[note], scale.rate);
    if (is_upper(note)) check_playable(note);
    else EXPECT(report.in_tune.hz == lower.in_tune.hz, "%.2f Hz at %d has changed", scale.pitches[note], scale.rate);
    check_release(open_holes(note), 0.5);
    check_key_decides(note, 0.5);
  }
}

// A soft breath is flattest just under 4 kHz. From about there, a note is also drawn to any pitch
// whose cycle is a whole number of the model's steps.
static void check_high_notes(int rate) {
  for (double hz = 3999; hz > 3700; hz -= 10) {
    set_up(scale_of((Pattern){"high", rate, 2, 1, hz / exp2(19 / 12.0), {19}}));
    check_all_in_tune();
    check_playable(1);
  }

  for (int steps = 10; steps <= 24; steps++) {
    for (double cents = -4; cents <= 4; cents += 0.5) {
      double hz = 2.0 * rate / steps * exp2(cents / 1200);
      set_up((Scale){"sticky", rate, .count = 2, .lower_count = 1, .pitches = {hz / 3, hz}});
      EXPECT(tuning.unreachable_count == 0, "%.2f Hz at %d is given up", hz, rate);
    }
  }
}

static void check_fixed_scales(int trials) {
  check_clarinet();
  for (int i = 0; i < COUNT(keyed_patterns); i++) check_scale(*keyed_patterns[i], trials);

  set_up(scale_of((Pattern){"largest", reed_max_sample_rate, reed_max_notes, reed_max_notes / 2, 25.5, {0.56}}));
  check_all_in_tune();
}

static void check_other_scales(int trials) {
  check_ordinary_scales(trials);
  check_high_notes(44100);
  check_high_notes(48000);
  for (int trial = 0; trial < 5 * trials; trial++) check_random_scale();
}

int main(int argc, char **argv) {
  static const Part parts[] = {
    PART(check_edges_of_the_key),
    PART_WITH_TRIALS(check_fixed_scales),
    PART_WITH_TRIALS(check_other_scales),
  };
  return run_part(parts, COUNT(parts), argc, argv);
}
