// Whether a move from one pitch to another is a step.
import ./pitch { Pitch }
import ./scale { Key }

pub type Direction = up | down

// Returns none for a leap or a repeat. A chromatic move, such as F to F♯, counts as a step, and
// so does any whole tone, since someone who means B♭ to C may well enter A♯. A wider move goes by
// its degrees if there's a key, and else by its letters.
pub fn step_between(from: Pitch, to: Pitch, key: Key?) -> Direction? {
  semitones = to.midi() - from.midi()
  is_step = semitones.abs() <= 2
    or if key is some(it) {
      semitones.abs() == 3 and it.degree_of(from.name).is_next_to(it.degree_of(to.name))
    } else {
      (to.staff_height() - from.staff_height()).abs() <= 1
    }

  if not is_step or semitones == 0 { return none }
  if semitones > 0 { :up } else { :down }
}

// With a key, a step to or from a note is one for any other of the same sound and degree.
pub proof fn steps_ignore_spelling(key: Key, pitch: Pitch, respelled: Pitch, other: Pitch) {
  require respelled.midi() == pitch.midi()
  require key.degree_of(respelled.name) == key.degree_of(pitch.name)
  claim step_between(respelled, other, key) == step_between(pitch, other, key)
  claim step_between(other, respelled, key) == step_between(other, pitch, key)
}
