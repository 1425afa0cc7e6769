// Changes scale by README.md's own code, which test/change_scale.sh copies into readme.h, and checks
// from the sound that she keeps her volume.

#include "studio.h"
#include "readme.h"

// Records what the audio callback would play.
static void play_live(reed_Controls controls, double seconds) {
  voice = *playing;
  play(controls, seconds);
  *playing = voice;
}

static void start_firmware(void) {
  reed_Voice_new(&voices[0]);
  reed_Voice_new(&voices[1]);
  if (!prepare_scale((reed_F64Slice){(double[]){220, 246.94}, 2}, 2)) abort();
  switch_scale();
}

static void check_quiet_change_to_d_major(void) {
  set_up(scale_of(d_major));
  check_all_in_tune();
  turn_knob(-40);
  play_live(fingering(0, 0.5), 0.3);
  if (!prepare_scale((reed_F64Slice){scale.pitches, scale.count}, scale.lower_count)) abort();
  switch_scale();

  play_live(fingering(5, 0.5), 0.5);
  EXPECT(peak() < 0.0022, "note 5 starts at a peak of %.4f", peak());
  play_live(fingering(5, 0.5), 0.1);
  EXPECT(fabs(peak() - 0.002) < 0.0001, "note 5 peaks at %.4f", peak());
}

// She may turn the knob or not, and it may misread. Returns the volume that she then has.
static double fiddle_with_knob(double decibels) {
  for (int turns = random_below(3); turns > 0; turns--) {
    if (random_below(4)) turn_knob(decibels = random_between(-40, 12));
    else turn_knob(random_below(2) ? NAN : 13);
    play_live(fingering(0, 0.2), 0.1 * random_share());
  }
  return decibels;
}

// However often she changes scale, and whenever she turns the knob, each sample of the new scale is
// at her latest volume. A soft breath is never rounded off, so a new voice's samples show the gain.
static void check_random_changes(void) {
  static float twin_sound[9600];
  double decibels = -40;
  turn_knob(decibels);
  for (int change = 0; change < 100; change++) {
    Pattern drawn = {"random", 48000, .count = 2, .lowest_hz = random_between(150, 900), .semitones = {19}};
    drawn.lower_count = 1 + random_below(2);
    set_up(scale_of(drawn));
    check_all_in_tune();
    reed_Controls controls = fingering(random_below(2), 0.2);
    reed_Voice_render(&at_rest, &controls, (reed_MutableF32Slice){twin_sound, 9600});

    decibels = fiddle_with_knob(decibels);
    if (!prepare_scale((reed_F64Slice){scale.pitches, 2}, scale.lower_count)) abort();
    decibels = fiddle_with_knob(decibels);
    switch_scale();

    play_live(controls, 0.1);
    check_follows_twin(twin_sound, decibels);
  }
}

int main(void) {
  start_firmware();
  check_quiet_change_to_d_major();
  check_random_changes();
  printf("change of scale: %d failures\n", failures);
  return failures > 0;
}
