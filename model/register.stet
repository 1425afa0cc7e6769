// The register key and its hole.
//
// A bore overblows by a twelfth when it's opened a third of the way along its sounding length,
// where the third harmonic has no pressure. A real register hole is only there for one fingering.
// This one is ideal: it's moved to that node for every fingering, and turns the whole wave back, so
// the reed has no lower note left to fall to.
//
// The hole doesn't shut where it stands, since the reed would then stay on the third harmonic for
// up to a hundred cycles. It slides out to the full length first, and draws the wave out with it.
//
// Lengths are in steps there and back, as a tube's are.

import ./glide { Glide, Level, Pace, level_of }
import ./tube { Ring, Stretch, Tube }

// The key is a switch, since a hole that stopped part way would sound a note of neither register.
// Between these readings it stays as it was, so that a sensor that wavers doesn't make it flutter.
const release_reading = 0.4
const press_reading = 0.6

// The hole opens over this share of the key's travel. With more, the note dips as the key moves.
const opening_travel = 0.2

// Half a ring reaches every node. Only in a bore's lowest octave does it cut the slide short.
const register_ring_size = 2048
const longest_slide = 2000.0

pub type Register {
  pub readonly key: Glide,
  opening: Level,
  ring: Ring<register_ring_size>,
  tube: Tube,  // This runs from the reed to the hole.
}

// Makes a silent register, with its key up.
pub fn Register.new() -> Register {
  Register { key: Glide(0.0), opening: 0.0, ring: Ring(), tube: Tube.unused() }
}

pub fn Register.aim(edit self, reading: F32) {
  level = level_of(reading) else return
  if level <= release_reading { @key.aim(0.0) }
  if level >= press_reading { @key.aim(1.0) }
}

// `node` is where the hole belongs once the key is down, and `stretch` is what the lip does to
// that.
pub inline fn Register.move_key(edit self, pace: Pace, node: F64, stretch: Stretch) {
  require node >= 1.1

  @key.advance(pace)
  @opening = min(@key.level / opening_travel, 1.0)
  @tube.span(0.0, min(node * (3.0 - 2.0 * @key.level), longest_slide), stretch)
}

// Begins a step. Takes the wave that the bore returns, and gives the one that reaches the reed.
pub inline fn Register.receive(edit self, from_bore: F64) -> F64 {
  (1.0 - @opening) * from_bore + @opening * @tube.receive(@ring)
}

// Ends a step. The tube is fed even while the hole is shut, so that it's never stale when it opens.
pub inline fn Register.send(edit self, from_reed: F64) {
  @tube.send(edit @ring, -from_reed)
  @ring.advance()
}
