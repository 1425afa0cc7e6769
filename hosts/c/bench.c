// Times setting up, and rendering in blocks of 32 samples at 48 kHz.

#include "reed.h"
#include <math.h>
#include <stdio.h>
#include <time.h>

enum { rate = 48000, block_size = 32, seconds = 10 };

static reed_Voice voice;

static double now(void) { return (double)clock() / CLOCKS_PER_SEC; }

// Returns the percentage of one core that the voice takes.
static double load(float breath, bool is_fidgeting) {
  reed_Controls controls = {.breath = breath, .lip = 0.5};
  float block[block_size];
  double start = now();
  for (int at = 0; at < seconds * rate / block_size; at++) {
    for (int hole = 0; hole < reed_max_holes; hole++)
      controls.covers.data[hole] = is_fidgeting && (at + hole) % 50 < 25 ? 0 : 1;
    reed_Voice_render(&voice, &controls, (reed_MutableF32Slice){block, block_size});
  }
  return 100 * (now() - start) / seconds;
}

static bool time_scale(int count, int lower_count, double lowest_hz) {
  double pitches[reed_max_notes];
  for (int note = 0; note < count; note++) pitches[note] = lowest_hz * exp2(note / 12.0);

  double start = now();
  reed_TuningOrProblem tuning =
    reed_Voice_set_up_registers(&voice, rate, (reed_F64Slice){pitches, count}, lower_count);
  printf("%d notes on %d holes from %.0f Hz: setup %.2f s", count, lower_count - 1, lowest_hz, now() - start);
  printf(", held note %.2f%%", load(0.5, false));
  printf(", all fingers moving %.2f%%", load(0.5, true));
  printf(", at rest %.2f%%\n", load(0, false));
  return tuning.kind == reed_TuningOrProblem_ok && tuning.ok.unreachable_count == 0;
}

int main(void) {
  reed_Voice_new(&voice);
  return !(time_scale(13, 13, 220) && time_scale(reed_max_notes, reed_max_notes, 55)
           && time_scale(38, 19, 146.83));
}
