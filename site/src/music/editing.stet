// The changes that someone can make while writing. One that would go too far gives none.
import ./pitch { Accidental, Name, Octave, Pitch, twelve_names }
import ./rhythm { Bars, Length, Meter }
import ./tune { Note }

pub fn transposed(note: Note, semitones: Int, spelling: Accidental) -> Note? {
  midi = (try note.pitch).midi() + semitones
  pitch = Pitch { name: twelve_names(spelling)[midi % 12], octave: try Octave.of(midi / 12 - 1) }
  Note { ..note, pitch }
}

// Moves along the list of lengths, so one step up from a quarter is a dotted quarter.
pub fn resized(note: Note, steps: Int) -> Note? {
  Note { ..note, length: try Length.all.get(Int(note.length) + steps) }
}

// Gluing a loosened note presses it back.
pub fn with_glue_toggled(note: Note) -> Note {
  claim result.is_glued != note.is_glued and not result.is_loosened
  claim never panics

  Note { ..note, is_glued: not note.is_glued, is_loosened: false }
}

// Loosening takes off any glue. A rest can't be loosened.
pub fn with_loosening_toggled(note: Note) -> Note? {
  claim (result is none) == (note.pitch is none)
  claim if result is some(it) { it.is_loosened != note.is_loosened and not it.is_glued }
  claim never panics

  if note.pitch is none { return none }
  Note { ..note, is_glued: false, is_loosened: not note.is_loosened }
}

// A typed letter has no octave, so it takes the one that's closest to the note before it.
pub fn nearest_pitch(name: Name, earlier: [Note]) -> Pitch {
  previous = earlier.filter_map(note => note.pitch).last() else return Pitch { name, octave: 4 }
  octave = (previous.staff_height() - Int(name.letter) + 3) / 7
  Pitch { name, octave: Octave.of(octave) else previous.octave }
}

pub fn pickups_for(meter: Meter) -> List<Length> {
  Length.all.filter(length => length.ticks < meter.bar)
}

// A pickup that wouldn't fit in the new bar is dropped.
pub fn with_meter(bars: Bars, meter: Meter) -> Bars {
  Bars { meter, pickup: pickups_for(meter).first_where(length => bars.pickup == length) }
}
