// Brings the reed back to the fingered note when it's stuck on an overtone, as a player would with
// her throat.
//
// A leak or a wide slur can start the reed on the third harmonic or a higher one, and only the
// walls' losses draw it back. Tubes between close holes are too short to lose much, so there it may
// never come back. More loss would change the level and tone of every note. So the voicing does
// nothing until it feels a squeak go on under a clean fingering, and then briefly damps all but the
// note.
//
// Lengths are in steps there and back, as a tube's are. A note's cycle is twice its length.

import math { pi }
import ./glide { Glide, Pace }

// The pressure at the reed has swung once it has gone from this far below zero to this far above.
// That's well over the breath's hiss, and well under a soft note.
const least_swing = 0.04

// A note swings once in a cycle, and a squeak at least twice.
const squeak_gap_cycles = 0.75

// A squeak is left alone for this long, which is enough for an ordinary slur to land by itself.
const patience_seconds = 0.03
const patience_cycles = 12.0

// The damping outlasts the squeak by this much, so that the note has the reed before it's let go.
const holding_cycles = 12.0

// The share of a wave that's damped, apart from the note itself.
const depth = 0.5

// Two poles of a filter that passes one pitch, neither weakened nor delayed.
type BandPass { tangent: F64, scale: F64, band: F64 = 0.0, low: F64 = 0.0 }

fn BandPass.new(cycle: F64) -> BandPass {
  tangent = (pi / cycle).tan()
  BandPass { tangent, scale: 1.0 / (1.0 + tangent * (tangent + 1.0)) }
}

inline fn BandPass.filter(edit self, input: F64) -> F64 {
  band = @scale * (@band + @tangent * (input - @low))
  @band = 2.0 * band - @band
  @low += 2.0 * @tangent * band
  band
}

// Its times are in steps.
pub type Voicing {
  patience: F64,
  cycle: F64? = none,  // This is the fingered note's, if her fingering is clean.
  is_below: Bool = false,
  since_swing: F64 = 0.0,
  squeak_time: F64 = 0.0,
  holding_time: F64 = 0.0,
  pub readonly has_stepped_in: Bool = false,
  grip: Glide = Glide(0.0),  // How far the damping has faded in.
  note: BandPass? = none,    // This passes the note that it last stepped in for.
}

pub fn Voicing.new(step_rate: F64) -> Voicing { Voicing { patience: patience_seconds * step_rate } }

// `length` is the sounding length of the note that she's fingering, if her fingering is clean.
pub fn Voicing.aim(edit self, length: F64?) {
  cycle = length.map(steps => 2.0 * steps)
  if cycle == @cycle { return }
  @cycle = cycle
  @squeak_time = 0.0
  @holding_time = 0.0
}

// Moves on by one sample, which is this many steps.
pub inline fn Voicing.advance(edit self, pace: Pace, steps: F64) {
  @since_swing += steps
  if @cycle is some(cycle) { @watch_for_squeak(cycle, steps) }

  if @holding_time <= 0.0 and @grip.level == 0.0 { return }
  @holding_time -= steps
  @grip.aim(if @holding_time > 0.0 { 1.0 } else { 0.0 })
  @grip.advance(pace)
}

inline fn Voicing.watch_for_squeak(edit self, cycle: F64, steps: F64) {
  @squeak_time = if @since_swing < squeak_gap_cycles * cycle { @squeak_time + steps } else { 0.0 }
  if @squeak_time > @patience + patience_cycles * cycle {
    // Changing the filter with her fingers would click. By now, any earlier grip has faded.
    if @holding_time <= 0.0 { @note = BandPass(cycle) }
    @holding_time = holding_cycles * cycle
    @has_stepped_in = true
  }
}

// Begins a step. Takes the wave that the bore returns, and gives the one that reaches the reed.
pub inline fn Voicing.receive(edit self, from_bore: F64) -> F64 {
  if @grip.level == 0.0 { return from_bore }
  edit note = @note else return from_bore
  from_bore + depth * @grip.level * (note.filter(from_bore) - from_bore)
}

// Ends a step, with the pressure at the reed.
pub inline fn Voicing.feel(edit self, pressure: F64) {
  if not @is_below {
    @is_below = pressure < -least_swing
  } else if pressure > least_swing {
    @is_below = false
    @since_swing = 0.0
  }
}
