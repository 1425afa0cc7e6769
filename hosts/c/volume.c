// Plays the built library beside a twin whose volume is never set, and checks the rules for
// the volume from the sound alone.

#include "clicks.h"
#include "parts.h"
#include "studio.h"

static reed_Voice twin;
static float twin_sound[COUNT(sound)];

static double decibels_of(double gain) { return 20 * log10(gain); }

static void set_volume(double decibels) {
  EXPECT(reed_Voice_set_volume(&voice, decibels), "%g dB is refused", decibels);
}

// Starts a new recording of each voice.
static void play_both(reed_Controls controls, double seconds) {
  play(controls, seconds);
  reed_Voice_render(&twin, &controls, (reed_MutableF32Slice){twin_sound, sound_size});
}

// Starts both from rest, gives the note time to settle, and then records a stretch of it.
static void hold_both(int note, float breath, double decibels) {
  voice = twin = at_rest;
  set_volume(decibels);
  play_both(fingering(note, breath), 0.1 + 40 / scale.pitches[note]);
  play_both(fingering(note, breath), 0.1 + 14 / scale.pitches[note]);
}

static void check_peak(int note, float breath, double decibels, double expected) {
  hold_both(note, breath, decibels);
  check_follows_twin(twin_sound, decibels);
  EXPECT(fabs(decibels_of(peak() / expected)) < 0.1, "note %d peaks at %.4f at %g dB", note, peak(), decibels);
}

static void check_levels(void) {
  check_peak(5, 0.5, 0, 0.204);
  check_peak(5, 1, 0, 0.406);
  check_peak(5, 1, -20, 0.0406);
  check_peak(5, 0.5, -20, 0.0204);
  EXPECT(fabs(cents_above(246.94)) <= 2, "note 5 is out of tune at -20 dB");
  check_peak(5, 0.5, -40, 0.00204);
  EXPECT(fabs(cents_above(246.94)) <= 2, "note 5 is out of tune at -40 dB");

  check_peak(0, 0.2, 0, 0.058);
  check_peak(0, 0.2, 6, 0.116);
  check_peak(0, 0.2, 12, 0.232);
  hold_both(11, 0.2, 4.5);
  check_follows_twin(twin_sound, 4.5);
}

static void check_refusals(void) {
  static const double refused[] = {12.01, -40.01, NAN, INFINITY, -INFINITY};
  hold_both(5, 0.5, -6);
  for (int i = 0; i < 5; i++) {
    EXPECT(!reed_Voice_set_volume(&voice, refused[i]), "%g dB is accepted", refused[i]);
    play_both(fingering(5, 0.5), 0.05);
    check_follows_twin(twin_sound, -6);
  }
}

// Sets up both voices, which have to give the same report.
static void set_up_both(Scale chosen) {
  reed_Tuning ours = set_up_voice(&voice, chosen), twins = set_up_voice(&twin, chosen);
  for (int note = 0; note < reed_max_notes; note++) {
    reed_Note a = ours.notes.data[note], b = twins.notes.data[note];
    EXPECT(a.kind == b.kind && (a.kind != reed_Note_in_tune || !memcmp(&a.in_tune, &b.in_tune, sizeof a.in_tune)),
           "note %d's report isn't the twin's", note);
  }
}

static void check_through_setup(double decibels, float breath) {
  Scale two_notes = {"two notes", scale.rate, .count = 2, .lower_count = 2, .pitches = {220, 246.94}};
  reed_Voice_new(&voice);
  reed_Voice_new(&twin);
  set_volume(decibels);
  play_both(fingering(0, breath), 0.01);
  EXPECT(peak() == 0, "a voice sounds before it's set up");

  set_up_both(scale);
  play_both(fingering(0, breath), 0.3);
  check_follows_twin(twin_sound, decibels);

  set_up_both(two_notes);
  play_both(fingering(0, breath), 0.3);
  check_follows_twin(twin_sound, decibels);

  reed_TuningOrProblem refused = reed_Voice_set_up(&voice, 7999, (reed_F64Slice){two_notes.pitches, 2});
  EXPECT(refused.kind == reed_TuningOrProblem_failed, "7,999 is accepted");
  play_both(fingering(0, breath), 0.3);
  check_follows_twin(twin_sound, decibels);
}

// Holds a note at each volume, to find the loudest and the sharpest that it gets. The highest volume
// needn't be the sharpest, since it may round off the wave's own corner.
static Held held_up_to(double most_decibels, int note, float breath) {
  Held held = {0};
  voice = at_rest;
  hold(fingering(note, breath), scale.pitches[note]);
  for (double decibels = 0; decibels <= most_decibels; decibels += 3) {
    set_volume(decibels);
    play(fingering(note, breath), 0.1);
    play(fingering(note, breath), 0.03 + 4 / scale.pitches[note]);
    held = most_of(held, as_held());
  }
  return held;
}

// Changes the volume under a held note, which at the new volume has to be too soft to round off.
static void check_change(int note, float breath, Held held, double decibels) {
  // The recording starts before the change, so that a jump at that moment is in it.
  reed_Controls controls = fingering(note, breath);
  play(controls, 0.001 + random_share() / scale.pitches[note]);
  set_volume(decibels);
  play_on(controls, 0.1);
  EXPECT_NO_CLICK(held, volume_bounds, "a change to %g dB under note %d at breath %.1f", decibels, note, breath);

  reed_Voice_render(&twin, &controls, (reed_MutableF32Slice){twin_sound, sound_size});
  play_both(controls, 0.05);
  check_follows_twin(twin_sound, decibels);
}

// Throws the volume from end to end, or all over its range, as a bad knob would.
static void check_shaken_volume(int note, float breath, Held held) {
  reed_Controls controls = fingering(note, breath);
  double pause = 0.0001 * pow(300, random_share());
  bool is_from_end_to_end = random_below(2);
  play(controls, 0.001);
  for (int turn = 0; sound_size < 0.3 * scale.rate; turn++) {
    set_volume(-40 + 52 * (is_from_end_to_end ? turn % 2 : random_share()));
    play_on(controls, pause);
  }
  EXPECT_NO_CLICK(held, volume_bounds, "a shaken knob under note %d at breath %.1f", note, breath);
}

static void check_moving_volume(int note) {
  Held ordinary = held_up_to(0, note, 0.5), soft = held_up_to(12, note, 0.2), hard = held_up_to(12, note, 1);
  hold_both(note, 0.5, 0);
  check_change(note, 0.5, ordinary, -40);
  check_change(note, 0.5, ordinary, 0);

  hold_both(note, 0.2, -40);
  check_change(note, 0.2, soft, 12);
  check_shaken_volume(note, 0.2, soft);

  hold_both(note, 1, 12);
  check_change(note, 1, hard, 0);
  hold_both(note, 1, 12);
  check_change(note, 1, hard, -40);
  check_shaken_volume(note, 1, hard);
}

// Even the hardest breath is louder at each step up, and keeps its pitch and register.
static void check_loud_note(int note) {
  hold_both(note, 1, 0);
  double cents = cents_above(scale.pitches[note]);
  for (double decibels = 3; decibels <= 12; decibels += 3) {
    double last_peak = peak(), last_power = power();
    hold_both(note, 1, decibels);
    double gained = decibels_of(sqrt(power() / last_power)), drift = cents_above(scale.pitches[note]) - cents;
    EXPECT(gained > 0 && last_peak < peak() && peak() < 0.75, "%.2f Hz gains %.2f dB and peaks at %.3f at %g dB",
           scale.pitches[note], gained, peak(), decibels);
    EXPECT(fabs(drift) < 0.5, "%.2f Hz at %d moves by %.2f cents at %g dB", scale.pitches[note], scale.rate, drift,
           decibels);
  }
}

static void check_held_note(int note) {
  hold_both(note, 0.2, 12);
  check_follows_twin(twin_sound, 12);
  double decibels = -40 * random_share();
  hold_both(note, 1, decibels);
  check_follows_twin(twin_sound, decibels);
  check_loud_note(note);
}

static void check_scale(Pattern pattern) {
  set_up(scale_of(pattern));
  check_all_in_tune();
  for (int note = 0; note < scale.count; note++) {
    check_held_note(note);
    check_moving_volume(note);
  }
}

// The top notes of a wide scale are the loudest that a soft breath plays.
static Scale draw_scale(void) {
  Scale drawn = {"random", .rate = random_rate()};
  bool is_keyed = random_below(2);
  int partners = 1 + random_below(3);
  drawn.lower_count = is_keyed ? partners : 1 + random_below(4);
  drawn.count = is_keyed ? 2 * partners : drawn.lower_count;
  drawn.pitches[0] = 25 * pow(200, random_share());
  for (int note = 1; note < drawn.count; note++)
    drawn.pitches[note] = note >= drawn.lower_count ? 3 * drawn.pitches[note - partners]
                                                    : drawn.pitches[note - 1] * pow(is_keyed ? 1.7 : 8, random_share());
  return drawn;
}

static void check_random_scale(void) {
  set_up(draw_scale());
  check_report();
  for (int note = 0; note < scale.count; note++)
    if (is_reached(note)) check_held_note(note);
}

// Returns how strong one frequency is in the sound, through a Hann window.
static double strength(double hz) {
  double real = 0, imaginary = 0;
  for (int i = 0; i < sound_size; i++) {
    double sample = sound[i] * (1 - cos(2 * M_PI * i / sound_size)), angle = 2 * M_PI * hz * i / scale.rate;
    real += sample * cos(angle), imaginary += sample * sin(angle);
  }
  return hypot(real, imaginary);
}

// Rounding a peak off makes harmonics that the sample rate can't carry, which fold back as stray
// tones. README.md says how far under the note the strongest one below 16 kHz is.
static void check_stray_tones(int rate, double expected) {
  Scale at_this_rate = scale_of(d_major);
  at_this_rate.rate = rate;
  set_up(at_this_rate);
  check_all_in_tune();
  hold_both(21, 1, 12);
  double hz = scale.pitches[21] * exp2(cents_above(scale.pitches[21]) / 1200), strongest = 0;
  for (int harmonic = rate / 2 / hz + 1; harmonic < 100; harmonic++) {
    double folded = fabs(remainder(harmonic * hz, rate));
    if (folded < 16000 && fabs(remainder(folded, hz)) > 30) strongest = fmax(strongest, strength(folded));
  }

  double under = decibels_of(strength(hz) / strongest);
  EXPECT(fabs(under - expected) < 1, "a stray tone is %.1f dB under note 21 at %d", under, rate);
}

static void check_d_major(void) {
  set_up(scale_of(d_major));
  check_all_in_tune();
  check_levels();
  check_refusals();
  check_through_setup(-40, 0.5);
  check_through_setup(12, 0.2);
  check_stray_tones(8000, 25);
  check_stray_tones(16000, 25);
  check_stray_tones(22050, 35);
  check_stray_tones(48000, 55);
}

static void check_plain_scales(void) {
  for (int i = 0; i < COUNT(plain_patterns); i++) check_scale(*plain_patterns[i]);
}

static void check_keyed_scales(void) {
  for (int i = 0; i < COUNT(keyed_patterns); i++) check_scale(*keyed_patterns[i]);
}

static void check_random_scales(int trials) {
  for (int trial = 0; trial < trials; trial++) check_random_scale();
}

int main(int argc, char **argv) {
  static const Part parts[] = {
    PART(check_d_major),
    PART(check_plain_scales),
    PART(check_keyed_scales),
    PART_WITH_TRIALS(check_random_scales),
  };
  return run_part(parts, COUNT(parts), argc, argv);
}
