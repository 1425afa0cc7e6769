// Plays the built library as firmware would, and checks NOTES.md's rules from the sound alone.

#include "clicks.h"
#include "parts.h"
#include "studio.h"
#include <fenv.h>

// Firmware has little stack, so setup has to build its instruments inside the voice.
_Static_assert(reed_stet_own_stack < 8192, "a call needs too much stack");
_Static_assert(sizeof(reed_Voice) < 59500, "a voice is larger than README.md says");

static void check_tuning_and_swell(int note) {
  static const float breaths[] = {0.2, 0.3, 0.5, 0.7, 1};
  double softer = 0.005, softer_power = 0;
  for (int i = 0; i < 5; i++) {
    voice = at_rest;
    hold(fingering(note, breaths[i]), scale.pitches[note]);
    double cents = cents_above(scale.pitches[note]);
    EXPECT(is_in_tune(cents, breaths[i]), "note %d is %.2f cents off at breath %.1f",
           note, cents, breaths[i]);

    // Turned up, the peaks have little room under the ceiling, so each step has to add half a decibel of power.
    bool swells = chosen_volume() > 0 ? peak() > softer && power() > 1.13 * softer_power : peak() > 1.3 * softer;
    EXPECT(swells, "note %d doesn't swell at breath %.1f", note, breaths[i]);
    softer = peak(), softer_power = power();
  }
}

// Slowly uncovers the hole that takes the note below up to this one.
static void check_bend(int note) {
  double interval = 1200 * log2(scale.pitches[note] / scale.pitches[note - 1]), last = 0;
  reed_Controls controls = fingering(note - 1, 0.5);
  voice = at_rest;
  for (int eighths = 1; eighths <= 8; eighths++) {
    controls.covers.data[open_holes(note) - 1] = 1 - eighths / 8.0;
    double hz = 1 / ((8 - eighths) / 8.0 / scale.pitches[note - 1] + eighths / 8.0 / scale.pitches[note]);
    hold(controls, hz);
    double cents = cents_above(hz) + 1200 * log2(hz / scale.pitches[note - 1]);
    EXPECT(last < cents && cents < last + interval / 4, "note %d bends from %.1f to %.1f", note, last, cents);
    EXPECT(eighths != 4 || fabs(cents / interval - 0.5) < 0.15, "half of hole %d gives %.1f", note - 1, cents);
    last = cents;
  }
}

static void check_dying_away(int note) {
  double loud = held_note(note, 1).peak;
  play(fingering(note, 0), 0.002);
  play(fingering(note, 0), 1 / scale.pitches[note]);
  EXPECT(peak() > loud / 4, "note %d is cut off", note);

  play(fingering(note, 0), 0.05 + 10 / scale.pitches[0]);
  play(fingering(note, 0), 0.1);
  EXPECT(peak() < loud / 1000, "note %d lingers at %g", note, peak());

  // No sound may be left trapped behind a covered hole.
  play(fingering(0, 0), 0.2 + 120 / scale.pitches[0]);
  play(fingering(scale.count - 1, 0), 0.1);
  EXPECT(peak() == 0, "note %d never falls silent: %g", note, peak());
}

// If a resting voice sank into the subnormal numbers, which are slow, the audio could stall.
static void check_long_rest(void) {
  voice = at_rest;
  hold(fingering(scale.count - 1, 1), scale.pitches[0]);
  play(fingering(1, 0), 0.1 + 10 / scale.pitches[0]);
  feclearexcept(FE_UNDERFLOW);
  for (int second = 0; second < 10; second++) play(fingering(1, 0), 1);
  EXPECT(!fetestexcept(FE_UNDERFLOW), "a long rest underflows");
}

// Slurs from every note to every other, with all the fingers jumping at once.
static void check_slurs(float breath) {
  static reed_Voice sounding[reed_max_notes];
  Held held[reed_max_notes];
  for (int note = 0; note < scale.count; note++) {
    held[note] = held_note(note, breath);
    sounding[note] = voice;
  }

  for (int from = 0; from < scale.count; from++) {
    for (int to = 0; to < scale.count; to++) {
      // The recording starts before the fingers move, so that a jump at that moment is in it.
      voice = sounding[from];
      play(fingering(from, breath), 0.001);
      play_on(fingering(to, breath), 0.1 + 30 / scale.pitches[to]);
      EXPECT_NO_CLICK(most_of(held[from], held[to]), slur_bounds, "%d to %d", from, to);

      record(fingering(to, breath), scale.pitches[to]);
      double cents = cents_above(scale.pitches[to]);
      EXPECT(is_in_tune(cents, breath), "%d to %d lands %.2f cents off", from, to, cents);
    }
  }
}

static float wild_reading(void) {
  static const float odd[] = {0, 1, 1, 1, 3e38, 3e38, -3e38, 1e-45, NAN, INFINITY, -INFINITY};
  return random_share() < 0.2 ? random_share() : odd[(int)(random_share() * 11)];
}

// Feeds the voice nonsense, and then shakes each control in time with a note, which is how a swing
// is pumped up. Neither may be much louder than hard blowing, or need the limit at the ceiling.
static void check_wild_readings(void) {
  double hardest = 0, wildest = 0;
  for (int note = 0; note < scale.count; note++) hardest = fmax(hardest, held_note(note, 1).peak);
  EXPECT(0.35 < hardest && hardest < (chosen_volume() > 0 ? 0.73 : 0.55), "the hardest breath peaks at %.2f", hardest);

  reed_Controls controls = fingering(0, 1);
  for (int block = 0; block < 1500; block++) {
    controls.breath = wild_reading();
    controls.lip = wild_reading();
    if (has_registers()) controls.key = wild_reading();
    for (int hole = 0; hole < reed_max_holes; hole++)
      if (random_share() < 0.3) controls.covers.data[hole] = wild_reading();
    play(controls, pow(10, -5 + 4 * random_share()));
    wildest = fmax(wildest, peak());
  }

  for (int trial = 0; trial < 42; trial++) {
    int note = (int)(random_share() * scale.count), shaken = 1 + trial % 7;
    for (int half_cycle = 0; half_cycle < 200; half_cycle++) {
      bool is_up = half_cycle % 2;
      controls = fingering(shaken & 1 && is_up ? scale.count - 1 : note, !(shaken & 2) || is_up);
      if (shaken & 4) controls.lip = is_up;
      if (trial % 3 == 0) controls.key = is_up;
      play(controls, (trial % 2 ? 0.5 : 0.25) / scale.pitches[note]);
      wildest = fmax(wildest, peak());
    }
  }

  EXPECT(wildest < 1.5 * hardest && wildest < 0.75, "%.2f against %.2f", wildest, hardest);
  hold(fingering(0, 0.5), scale.pitches[0]);
  EXPECT(fabs(cents_above(scale.pitches[0])) <= 2, "the voice doesn't recover");
}

// Returns how loud a note is once it has been held from rest for 4 s.
static double settled_peak(int note, float breath, float lip) {
  reed_Controls controls = fingering(note, breath);
  controls.lip = lip;
  voice = at_rest;
  play(controls, 3.8);
  play(controls, 0.2);
  return peak();
}

// A breath of 0.08 only hisses, however long it lasts, and one of 0.2 speaks.
static void check_faint_breath(void) {
  set_up(scale_of(d_major));
  check_all_in_tune();
  for (int note = 0; note < scale.count; note++) {
    for (float lip = 0; lip <= 1; lip += 0.5) {
      double faint = settled_peak(note, 0.08, lip), soft = settled_peak(note, 0.2, lip);
      EXPECT(faint < 0.0002 && soft > 0.05, "note %d peaks at %.5f and %.3f at lip %.1f", note, faint, soft, lip);
    }
  }
}

static void check_lip_bend(int note, float lip, double expected) {
  reed_Controls controls = fingering(note, 0.5);
  voice = at_rest;
  hold(controls, scale.pitches[note]);
  double neutral = cents_above(scale.pitches[note]);
  controls.lip = lip;
  hold(controls, scale.pitches[note]);
  double bend = cents_above(scale.pitches[note]) - neutral;
  EXPECT(fabs(bend - expected) <= 1, "a lip of %.0f bends note %d by %.1f cents", lip, note, bend);
}

// The lip only stretches the bore above the top hole, which is little of a wide scale's lowest note.
static void check_lip_in_a_wide_scale(void) {
  set_up(scale_of(wide_chromatic));
  check_all_in_tune();
  check_lip_bend(0, 0, -4);
  check_lip_bend(0, 1, 3);
  check_lip_bend(41, 0, -45);
  check_lip_bend(41, 1, 43);
}

static void check_random_scales(void) {
  int notes = 0, unreachable = 0;
  for (int trial = 0; trial < 60; trial++) {
    Scale drawn = {"random", .rate = random_rate()};
    drawn.count = drawn.lower_count = 1 + random_below(12);
    drawn.pitches[0] = 20 * pow(100, random_share());
    for (int note = 1; note < drawn.count; note++)
      drawn.pitches[note] = drawn.pitches[note - 1] * exp2(pow(300, -random_share()));

    set_up(drawn);
    check_report();
    notes += drawn.count;
    unreachable += tuning.unreachable_count;
  }

  EXPECT(0 < unreachable && unreachable < notes / 3, "%d of %d are out of reach", unreachable, notes);
}

// Moves one note of a scale from where it is to a pitch that's out of reach, closing in on the edge
// between them. On either side of the edge, it mustn't cost any other note its place.
static void check_edge_of_reach(Scale probed, int moved, double beyond) {
  double within = probed.pitches[moved], start = within;
  for (int probe = 0; probe < 14; probe++) {
    double hz = probed.pitches[moved] = sqrt(within * beyond);
    set_up(probed);
    int lost = (int)tuning.unreachable_count - !is_reached(moved);
    EXPECT(lost == 0, "%.2f Hz at %d costs %d other notes their places", hz, scale.rate, lost);
    if (is_reached(moved)) within = hz;
    else beyond = hz;
  }

  EXPECT(within != start, "%.2f Hz at %d is at the edge already", start, scale.rate);
}

// Draws scales whose notes are all within reach, and makes one too high, too close and too low.
static void check_edges_of_reach(int trials) {
  for (int trial = 0; trial < trials; trial++) {
    Scale drawn = {"edge of reach", .rate = (int)(32000 * pow(6, random_share()))};
    drawn.count = drawn.lower_count = 2 + random_below(5);
    int top = drawn.count - 1, crowded = 1 + random_below(top);
    drawn.pitches[top] = 7000 / pow(2, random_share());
    for (int note = top; note > 0; note--) drawn.pitches[note - 1] = drawn.pitches[note] / (1.3 + random_share());

    check_edge_of_reach(drawn, top, 30000);
    check_edge_of_reach(drawn, crowded, drawn.pitches[crowded - 1]);

    // Low notes are slow to set up.
    if (trial % 50 == 0) check_edge_of_reach(drawn, 0, 10);
  }
}

// A note may only be given up if it really can't be played along with the notes that were reached.
static void check_none_is_lost_needlessly(void) {
  for (int lost = 0; lost < scale.count; lost++) {
    if (is_reached(lost)) continue;

    Scale fewer = {scale.name, .rate = scale.rate};
    for (int note = 0; note < scale.count; note++)
      if (note == lost || is_reached(note)) fewer.pitches[fewer.count++] = scale.pitches[note];
    fewer.lower_count = fewer.count;
    EXPECT(tuning_of(fewer).unreachable_count > 0, "%.2f Hz at %d could have been reached", scale.pitches[lost],
           scale.rate);
  }
}

// Draws scales in which each note has barely enough room above the last, or half of that.
static void check_crowded_scales(int trials) {
  for (int trial = 0; trial < trials; trial++) {
    Scale drawn = {"crowded", .rate = trial % 2 ? 48000 : 96000};
    drawn.count = drawn.lower_count = 3 + random_below(5);
    drawn.pitches[0] = 800 * pow(5, random_share());
    for (int note = 1; note < drawn.count; note++) {
      // At these rates, two notes' cycles have to differ by about 22 microseconds.
      double gap = (21e-6 + 2e-6 * random_share()) / (random_share() < 0.2 ? 2 : 1);
      drawn.pitches[note] = 1 / (1 / drawn.pitches[note - 1] - gap);
    }

    set_up(drawn);
    check_none_is_lost_needlessly();
  }
}

// The least that two notes' cycles have to differ by, in seconds. Their holes need 1.05 of the
// model's steps between them, there and back, and it takes at least 88,200 steps a second.
static double least_gap(int rate) { return 2 * 1.05 / (rate * ceil(88200.0 / rate)); }

// A note may only be lost if it's too close to the nearest reached note below it. Within 3% of the
// limit, it may go either way.
static void check_lost_notes_are_crowded(void) {
  for (int note = 0, below = -1; note < scale.count; note++) {
    reed_Note report = tuning.notes.data[note];
    if (report.kind == reed_Note_in_tune) {
      below = note;
      continue;
    }

    double room = below < 0 ? INFINITY : (1 / scale.pitches[below] - 1 / scale.pitches[note]) / least_gap(scale.rate);
    EXPECT(report.unreachable == reed_Reason_too_close && room < 1.03,
           "%.2f Hz at %d is lost, with %.2f times the room that it needs", scale.pitches[note], scale.rate, room);
  }
}

// Draws scales in which most steps are so near the limit that tuning the other notes can tip them
// either way, and the rest are well under it.
static void check_scales_at_the_limit(int trials) {
  for (int trial = 0; trial < trials; trial++) {
    int rate = trial % 3 == 0 ? 44100 : trial % 3 == 1 ? 48000 : (int)(16000 * pow(12, random_share()));
    Scale drawn = {"at the limit", .rate = rate};
    drawn.count = drawn.lower_count = 10 + random_below(15);
    drawn.pitches[0] = random_between(400, 1000);
    for (int note = 1; note < drawn.count; note++) {
      double share = random_below(3) ? random_between(1, 1.005) : random_between(0.3, 1);
      drawn.pitches[note] = 1 / (1 / drawn.pitches[note - 1] - share * least_gap(rate));
    }

    set_up(drawn);
    check_report();
    check_lost_notes_are_crowded();
  }
}

// A high note is drawn to a pitch whose cycle is a whole number of the model's steps, of which there
// are two in a sample at these rates. The pitches around each such one have to be reached too.
static void check_sticky_pitches_at(int rate) {
  for (int steps = 10; steps <= 24; steps++) {
    for (double cents = -4; cents <= 4; cents += 0.25) {
      double hz = 2.0 * rate / steps * exp2(cents / 1200);
      set_up((Scale){"sticky", rate, .count = 1, .lower_count = 1, .pitches = {hz}});
      EXPECT(tuning.unreachable_count == 0, "%.2f Hz at %d is given up", hz, rate);
    }
  }
}

static void check_sticky_pitches(void) {
  check_sticky_pitches_at(44100);
  check_sticky_pitches_at(48000);
}

static void check_scale(Pattern pattern) {
  set_up(scale_of(pattern));
  check_all_in_tune();
  for (int note = 0; note < scale.count; note++) {
    check_tuning_and_swell(note);
    if (open_holes(note) > 0) check_bend(note);
    check_dying_away(note);
  }

  check_long_rest();
  check_slurs(0.25);
  check_slurs(0.5);
  check_slurs(1);
  check_wild_readings();
}

static void check_plain_scales(void) {
  for (int i = 0; i < COUNT(plain_patterns); i++) check_scale(*plain_patterns[i]);
}

static void check_keyed_scales(void) {
  for (int i = 0; i < COUNT(keyed_patterns); i++) check_scale(*keyed_patterns[i]);
}

static void check_largest_scale(void) {
  set_up(scale_of((Pattern){"largest", reed_max_sample_rate, reed_max_notes, reed_max_notes, 25.5, {1}}));
  check_all_in_tune();
  check_wild_readings();
}

int main(int argc, char **argv) {
  static const Part parts[] = {
    PART(check_plain_scales),
    PART(check_keyed_scales),
    PART(check_largest_scale),
    PART(check_faint_breath),
    PART(check_lip_in_a_wide_scale),
    PART(check_random_scales),
    PART_WITH_TRIALS(check_edges_of_reach),
    PART_WITH_TRIALS(check_crowded_scales),
    PART_WITH_TRIALS(check_scales_at_the_limit),
    PART(check_sticky_pitches),
  };
  return run_part(parts, COUNT(parts), argc, argv);
}
