// What setup tells the firmware about each note.

// A note is in tune if it's within this many cents of the scale's pitch.
export const tolerance_cents = 2.0

// Why a note can't be reached.
pub type Reason =
  // Its bore wouldn't fit in a voice's memory.
  | too_low
  // It's over a quarter of the sample rate, or its bore would be too short to model, or it's an
  // upper note over 12 kHz.
  | too_high
  // Its hole would run into that of the note below.
  | too_close
  // The reed gave no steady tone.
  | no_tone
  // It sounded, but couldn't be brought into tune.
  | out_of_tune
  // It's an upper note, and the lower one with its fingering is unreachable.
  | no_partner
  // It's an upper note, and is over 120 cents from three times its partner's pitch.
  | not_a_twelfth

// A note as it was heard on the finished instrument.
pub data Placed {
  hz: F64,
  // How far that is above the scale's pitch.
  cents: F64,
  // The distance from the reed to the note's hole, or for the lowest note to the open end. An upper
  // note gives its partner's.
  meters: F64,
}

pub type Note = not_in_scale | in_tune(Placed) | unreachable(Reason)
