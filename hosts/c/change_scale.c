// Changes scale by README.md's own code, which test/volume.sh copies into readme.h, and checks from
// the sound that she keeps her volume.

#include "studio.h"
#include "readme.h"

// Records what the audio callback would play.
static void play_live(reed_Controls controls, double seconds) {
  voice = *playing;
  play(controls, seconds);
  *playing = voice;
}

static void start_firmware(void) {
  reed_Voice_new(&voices[0]);
  reed_Voice_new(&voices[1]);
  if (!prepare_scale((reed_F64Slice){(double[]){220, 246.94}, 2}, 2)) abort();
  switch_scale();
}

static void check_quiet_change_to_d_major(void) {
  use_keyed_scale(&keyed_scales[1].scale, keyed_scales[1].lower_count);
  turn_knob(-40);
  play_live(fingering(0, 0.5), 0.3);
  if (!prepare_scale((reed_F64Slice){pitches, scale->count}, lower_count)) abort();
  switch_scale();

  play_live(fingering(5, 0.5), 0.5);
  EXPECT(peak() < 0.0022, "note 5 starts at a peak of %.4f", peak());
  play_live(fingering(5, 0.5), 0.1);
  EXPECT(fabs(peak() - 0.002) < 0.0001, "note 5 peaks at %.4f", peak());
}

int main(void) {
  start_firmware();
  check_quiet_change_to_d_major();
  printf("change of scale: %d failures\n", failures);
  return failures > 0;
}
