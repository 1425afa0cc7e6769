// The bore: a cylinder of tubes with a tone hole at each joint, and an open end.
//
// Lengths are in steps there and back, as a tube's are.

import ./glide { Level, Pace, level_of }
import ./hole { Hole }
import ./register { Register }
import ./tube { Ring, Stretch, Tube, ring_size }

// A voice has no heap, so these set its size.
export const max_notes = 64
export const max_holes = max_notes - 1

// The longest bore that fits in the ring, beside each tube's two spare slots and the lip's stretch.
pub const max_length = 3800.0
pub const min_length = 4.0

// A wave needs at least a step to get from one hole to the next and back.
pub const min_spacing = 1.05

// Where a hole sits, as a share of its sounding length. The air in the hole makes up the rest.
const hole_place = 0.98

// The share of a wave that's left after a round trip, even at the lowest frequencies.
const round_trip_gain = 0.96

// Nothing in a tube slows a steady flow, so the breath's would coast on between two openings for
// seconds, and thump when a finger stopped it. So the tubes below the top hole are damped as the
// breath falls from `faint_breath` to nothing, by up to this share over the bore's whole length.
const resting_loss = 0.25
const faint_breath = 0.05

// How much the lip's whole travel changes the length above the top hole.
const lip_reach = 0.04

pub type NoteIndex = Int where 0 <= it < max_notes
pub type NoteCount = Int where 0 <= it <= max_notes
pub type Length = F64 where min_length <= it <= max_length

// The opening that sounds a note. That's the open end for the lowest note, and otherwise a hole.
pub data Vent {
  note: NoteIndex,
  length: Length,
  // The sounding length of the upper note that has the same fingering, if there is one.
  upper_length: Length? = none,
}

// Returns where the register hole goes for this fingering. With no upper note, it's left untuned.
fn Vent.node(self) -> F64 {
  if @upper_length is some(length) { length } else { @length / 3.0 }
}

// The plan of a bore, from its open end up to the reed.
pub type Layout { pub readonly vents: [Vent; max_notes], pub readonly count: NoteCount }
  claim every i in 1..@count { has_room(@vents[i - 1], @vents[i]) }
  claim every i in 0..@count {
    every j in i + 1..@count { @vents[i].note < @vents[j].note }
  }

fn has_room(lower: Vent, upper: Vent) -> Bool {
  lower.note < upper.note and lower.length - upper.length >= min_spacing
}

pub fn Layout.new() -> Layout {
  Layout { vents: [Vent { note: 0, length: min_length }; max_notes], count: 0 }
}

// Adds a vent above the others. Returns false if there's no room for it there.
pub fn Layout.add(edit self, vent: Vent) -> Bool {
  if @count == max_notes or (@count > 0 and not has_room(@vents[@count - 1], vent)) { return false }
  @vents[@count] = vent
  @count += 1
  true
}

// Returns a vent's distance from the reed.
pub fn Layout.position(self, at: NoteIndex) -> F64 {
  claim 3.0 <= result <= max_length

  if at == 0 { @vents[at].length } else { @vents[at].length * hole_place }
}

// A hole, and the tube that runs from it toward the open end.
type Section { hole: Hole, tube: Tube, sensor: Int } where 0 <= sensor < max_holes

// What a clean fingering sounds. `node` is where the register hole goes, and so is the sounding
// length with the key down.
type Fingering { length: F64, node: F64 }

pub type Bore {
  ring: Ring<ring_size>,
  barrel: Tube,                    // This runs from the reed to the top hole.
  sections: [Section; max_holes],  // These go from the open end up.
  section_count: Int,
  resting_damping: F64 = 0.0,
  pub readonly damping: F64 = 0.0,
  // Only a bore with an upper note has a key, and no other spends any time on its register.
  pub readonly has_key: Bool = false,
  pub readonly register: Register,
  fingerings: [Fingering; max_notes],  // These go by how many holes are open.
} where 0 <= section_count <= max_holes

pub fn Bore.new() -> Bore {
  section = Section { hole: Hole.unused(), tube: Tube.unused(), sensor: 0 }
  Bore {
    ring: Ring(),
    barrel: Tube.unused(),
    sections: [section; max_holes],
    section_count: 0,
    register: Register(min_length),
    fingerings: [Fingering { length: min_length, node: min_length }; max_notes],
  }
}

// Makes a silent bore of the given layout, with its holes covered.
pub fn Bore.of(layout: Layout) -> Bore {
  require layout.count > 0

  var bore = Bore(), tube = Tube.unused()
  bore.section_count = layout.count - 1
  bore.resting_damping = resting_loss / layout.vents[0].length
  bore.has_key = layout.vents[..layout.count].any(vent => vent.upper_length is not none)
  bore.fingerings[0] = Fingering { length: layout.vents[0].length, node: layout.vents[0].node() }
  bore.register = Register(bore.fingerings[0].node)
  for at in 1..layout.count {
    vent = layout.vents[at]
    position = layout.position(at)
    prove layout.position(at - 1) - position >= 1.01
    hole = Hole(position, vent.length, length_below: layout.vents[at - 1].length)
    tube = Tube(position, layout.position(at - 1), tube)
    bore.sections[at - 1] = Section { hole, tube, sensor: vent.note - 1 }

    // The hole's length can differ from its vent's in the last bit. Using the vent's would change
    // the samples of a few crowded scales, since the voicing counts whole steps against it.
    bore.fingerings[at] = Fingering { length: hole.length(), node: vent.node() }
  }

  bore.barrel = Tube(0.0, layout.position(layout.count - 1), tube)
  bore
}

// Where a finger is now, and not where its sensor says that it's going.
pub spec fn Bore.cover(self, at: Int) -> F64 { @sections[at].hole.finger.level }

// A finger whose reading isn't finite goes on as it was.
pub fn Bore.aim_fingers(edit self, covers: [F32; max_holes]) {
  claim every at in 0..max_holes { @cover(at) == (old self).cover(at) }

  for edit section in @sections[..@section_count] {
    if level_of(covers[section.sensor]) is some(cover) { section.hole.aim(cover) }
  }
}

pub inline fn Bore.move_fingers(edit self, pace: Pace) {
  claim every at in 0..max_holes { (@cover(at) - (old self).cover(at)).abs() <= pace * 1.001 }

  for edit section in @sections[..@section_count] { section.hole.move_finger(pace) }
}

// A slack reed sweeps more air as it swings, which acts as extra length and flattens the note.
inline fn lip_stretch(lip: Level) -> Stretch {
  factor = 1.0 + lip_reach * (0.5 - lip)
  prove 0.97 <= factor <= 1.03
  factor
}

pub inline fn Bore.fit_lip(edit self, lip: Level) { @barrel.stretch(lip_stretch(lip)) }

// The fingers have to be aimed first.
pub fn Bore.aim_key(edit self, reading: F32) {
  if @has_key { @register.aim(reading, @node()) }
}

pub inline fn Bore.move_key(edit self, pace: Pace, breath: Level, lip: Level) {
  @register.move_key(pace, breath, lip_stretch(lip))
}

// Returns where the register hole goes for the fingering that's aimed at. Like the sounding length,
// that changes in step with each hole's cover.
fn Bore.node(self) -> F64 {
  var node = @fingerings[0].node
  for at, section in @sections[..@section_count] {
    open_node = @fingerings[at + 1].node
    node = open_node + section.hole.finger.target * (node - open_node)
  }

  node
}

// Returns the sounding length of the note that the fingers and the key are aimed at. There's none
// unless the fingering is clean, with the holes open up to that note's and sealed above it.
pub fn Bore.fingered_length(self) -> F64? {
  sections = @sections[..@section_count]
  open = sections.find_where(section => not section.hole.is_open()) else sections.size
  if not sections[open..].all(section => section.hole.is_sealed()) { return none }

  fingering = @fingerings[open]
  if @register.is_key_down() { fingering.node } else { fingering.length }
}

pub inline fn Bore.fit_breath(edit self, breath: Level) {
  claim if breath >= 0.05 { @damping == 0.0 }
  claim every at in 0..max_holes { @cover(at) == (old self).cover(at) }

  faintness = 1.0 - breath / faint_breath
  damping = if breath < faint_breath { @resting_damping * faintness } else { 0.0 }
  if damping == @damping { return }
  @damping = damping
  for edit section in @sections[..@section_count] { section.tube.damp(damping) }
}

// Begins a step, and returns the wave that arrives at the reed.
pub inline fn Bore.receive(edit self) -> F64 {
  wave = @barrel.receive(@ring)
  round_trip_gain * if @has_key { @register.receive(wave) } else { wave }
}

// Ends a step by sending the reed's wave down the bore. Returns the flow out of all the openings.
pub inline fn Bore.send(edit self, from_reed: F64) -> F64 {
  claim every at in 0..max_holes { @cover(at) == (old self).cover(at) }

  if @has_key { @register.send(from_reed) }

  var wave = from_reed, outflow = 0.0, upstream = @barrel
  for at in reverse 0..@section_count {
    edit section = @sections[at]
    scattered = section.hole.scatter(wave, section.tube.receive(@ring))
    upstream.send(edit @ring, scattered.to_reed)
    upstream = section.tube
    wave = scattered.to_bell
    outflow += scattered.outflow
  }

  // The open end turns the wave upside down.
  upstream.send(edit @ring, -wave)
  @ring.advance()
  outflow + 2.0 * wave
}
