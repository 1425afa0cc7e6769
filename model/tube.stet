// A stretch of the bore, as a fractional delay line with losses at its walls.
//
// Lengths are the steps of the model that a wave takes to go there and back. A tube applies all of
// that delay on the way back. The reed can't tell the difference, and it needs half as many lines.

pub const ring_size = 4096

type Delay = F64 where 0.0 <= it <= 3900.0
pub type Stretch = F64 where 0.97 <= it <= 1.03
type Slot = Int where 0 <= it < ring_size

// A voice has 65 tubes, so the two slots that each one keeps share a word.
type FirstSlot = u16 where it < ring_size
type TapSlot = u16 where it < 2 * ring_size

// The walls smear a pulse over this share of the distance that it has gone, so that they dull every
// note alike. With less, a slur down a wide leap can stick on the low note's third harmonic.
const smear = 0.08

// One buffer holds all the tubes' waves, each in its own run of slots. The runs go round together,
// so that one move of `head` advances every tube. Its size is a power of two, up to `ring_size`.
pub type Ring<size> { waves: [F64; size], head: Slot }

pub fn Ring.new() -> Ring<size> { Ring { waves: [0.0; size], head: 0 } }

pub inline fn Ring.advance(edit self) { @head = (@head - 1) & (size - 1) }

inline fn Ring.index(self, slot: Int) -> Slot {
  require 0 <= slot <= 3 * ring_size

  (@head + slot) & (size - 1)
}

pub type Tube {
  first_slot: FirstSlot = 0,
  newer_slot: TapSlot = 1,  // This is past the first by the whole steps of the delay.
  rest_delay: Delay = 1.0,
  // How much is taken of the waves on each side of the delay.
  newer_share: F64 = 1.0,
  older_share: F64 = 0.0,
  wall_pace: F64 = 1.0,
  wall_wave: F64 = 0.0,
}

pub fn Tube.unused() -> Tube { Tube {} }

// Makes the tube that runs from `near` to `far`, as measured from the reed. Its run in the ring
// comes straight after that of `previous`.
pub fn Tube.new(near: F64, far: F64, previous: Tube) -> Tube {
  require 0.0 <= near <= 3800.0, 0.0 <= far <= 3800.0, far - near >= 1.01

  first_slot = (previous.newer_slot + 2) & (ring_size - 1)
  var tube = Tube { first_slot }
  tube.span(near, far, 1.0)
  tube
}

// Moves the tube's ends, and stretches it. It keeps the waves that are in it.
pub inline fn Tube.span(edit self, near: F64, far: F64, factor: Stretch) {
  require 0.0 <= near <= 3800.0, 0.0 <= far <= 3800.0, far - near >= 1.01

  // The walls' filter is late by `lag`, which counts toward the tube's length.
  length = far - near
  variance = smear * smear * length * (far + near)
  lag = min((variance + 0.25).sqrt() - 0.5, (length - 1.0) / 2.0)

  prove 0.0 <= length - lag <= 3900.0

  @rest_delay = length - lag
  @wall_pace = 1.0 / (1.0 + lag)
  @stretch(factor)
}

// Only the last tube in a ring has room to be made longer.
pub inline fn Tube.stretch(edit self, factor: Stretch) {
  // A wave can't come back in the step that it was sent.
  @tap(max(@rest_delay * factor, 1.0), gain: 1.0)
}

// Makes a tube that isn't stretched lose this share of a wave for each step of its delay.
pub inline fn Tube.damp(edit self, damping: F64) {
  @tap(max(@rest_delay, 1.0), gain: 1.0 - damping * @rest_delay)
}

inline fn Tube.tap(edit self, delay: F64, gain: F64) {
  whole_steps = delay.to_int_clamped(1, ring_size - 1)
  @newer_slot = u16(@first_slot + whole_steps)
  @older_share = gain * (delay - F64(whole_steps))
  @newer_share = gain - @older_share
}

// Sends a wave back toward the reed, from the tube's far end.
pub inline fn Tube.send<size>(self, edit ring: Ring<size>, wave: F64) {
  ring.waves[ring.index(@first_slot)] = wave
}

// Returns the wave that arrives at the tube's near end in this step.
pub inline fn Tube.receive<size>(edit self, ring: Ring<size>) -> F64 {
  newer = ring.waves[ring.index(@newer_slot)]
  older = ring.waves[ring.index(@newer_slot + 1)]

  // Unlike a higher order, a straight line between two waves never overshoots them.
  wave = @newer_share * newer + @older_share * older
  @wall_wave += @wall_pace * (wave - @wall_wave)
  @wall_wave
}
