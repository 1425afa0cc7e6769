// The register key and its hole.
//
// A bore overblows by a twelfth when it's opened a third of the way along its sounding length,
// where the third harmonic has no pressure. A real register hole is only there for one fingering.
// This one is ideal: it's moved to that node for every fingering, and turns the whole wave back, so
// the reed has no lower note left to fall to.
//
// The hole doesn't shut where it stands, since the reed would then stay on the third harmonic for
// up to a hundred cycles. It slides out to the full length first, and draws the wave out with it.
//
// Lengths are in steps there and back, as a tube's are.

import ./glide { Glide, Level, Pace, approach, level_of }
import ./tube { Ring, Stretch, Tube }

// The key is a switch, since a hole that stopped part way would sound a note of neither register.
// Between these readings it stays as it was, so that a sensor that wavers doesn't make it flutter.
const release_reading = 0.4
const press_reading = 0.6

// The hole opens over this share of the key's travel. With more, the note dips as the key moves.
const opening_travel = 0.2

// A softly blown reed is a little late, which would make notes near 4 kHz over 10 cents flat. The
// hole moves this far with the breath, to make up some of that.
const length_per_breath = 0.06

// Half a ring reaches every node. Only in a bore's lowest octave does it cut the slide short.
const register_ring_size = 2048
const longest_slide = 2000.0
const shortest_slide = 1.25

pub type Register {
  pub readonly key: Glide,
  // Where the hole is, from `shortest_slide` to `longest_slide`. It glides straight from one note
  // to the next. If it followed the fingers and the key, a slur over the break would chirp.
  slide: Glide,
  // These follow the slide and the key through one more short lag. They go so fast that even their
  // turning back would otherwise be a jolt.
  place: Level,
  opening: Level,
  ring: Ring<register_ring_size>,
  tube: Tube,  // This runs from the reed to the hole.
}

// Makes a silent register, with its key up and its hole ready for a fingering with this node.
pub fn Register.new(node: F64) -> Register {
  slide = Glide(slide_for(3.0 * node))
  Register {
    key: Glide(0.0),
    slide,
    place: slide.level,
    opening: 0.0,
    ring: Ring(),
    tube: Tube.unused(),
  }
}

fn slide_for(position: F64) -> Level {
  share = (position - shortest_slide) / (longest_slide - shortest_slide)
  if share > 0.0 { min(share, 1.0) } else { 0.0 }
}

// The key and its hole are within `reach` of where they were before.
pub spec fn Register.has_glided(self, before: Register, reach: F64) -> Bool {
  (@key.level - before.key.level).abs() <= reach
    and (@slide.level - before.slide.level).abs() <= reach
}

// Whether the key is down, or heading there.
pub fn Register.is_key_down(self) -> Bool { @key.target == 1.0 }

// `node` is where the hole belongs for her fingering, once the key is down.
pub fn Register.aim(edit self, reading: F32, node: F64) {
  claim @has_glided(old self, 0.0)

  if level_of(reading) is some(level) {
    if level <= release_reading { @key.aim(0.0) }
    if level >= press_reading { @key.aim(1.0) }
  }

  @slide.aim(slide_for(if @is_key_down() { node } else { 3.0 * node }))
}

// `stretch` is what the lip does to the hole's distance from the reed.
pub inline fn Register.move_key(edit self, pace: Pace, breath: Level, stretch: Stretch) {
  claim @has_glided(old self, pace * 1.001)

  @key.advance(pace)
  @slide.advance(pace)
  quick_pace = min(4.0 * pace, 0.1)
  @place = approach(@place, @slide.level, quick_pace)
  @opening = approach(@opening, min(@key.level / opening_travel, 1.0), quick_pace)

  position = shortest_slide + (longest_slide - shortest_slide) * @place
  @tube.span(0.0, position + length_per_breath * (breath - 0.5), stretch)
}

// Begins a step. Takes the wave that the bore returns, and gives the one that reaches the reed.
pub inline fn Register.receive(edit self, from_bore: F64) -> F64 {
  (1.0 - @opening) * from_bore + @opening * @tube.receive(@ring)
}

// Ends a step. The tube is fed even while the hole is shut, so that it's never stale when it opens.
pub inline fn Register.send(edit self, from_reed: F64) {
  @tube.send(edit @ring, -from_reed)
  @ring.advance()
}
