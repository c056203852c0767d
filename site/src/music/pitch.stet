// Pitches keep their spelling, since with no key, F to G♯ is a step and F to A♭ is a leap.
import ./scale { Key }

pub table Letter | label: Str | semitone: Int {
  c              | "C"        | 0
  d              | "D"        | 2
  e              | "E"        | 4
  f              | "F"        | 5
  g              | "G"        | 7
  a              | "A"        | 9
  b              | "B"        | 11
}

pub table Accidental | sign: Str | code: Str | shift: Int {
  flat               | "♭"       | "b"       | -1
  natural            | ""        | ""        | 0
  sharp              | "♯"       | "#"       | 1
}

// A note's name without its octave, such as F♯.
pub data Name { letter: Letter, accidental: Accidental = :natural }

pub type Octave = Int where 3 <= it <= 6
pub data Pitch { name: Name, octave: Octave }
pub type Direction = up | down

pub fn Name.label(self) -> Text { "{@letter.label}{@accidental.sign}" }

// Semitones above C. It's -1 for C♭ and 12 for B♯.
pub fn Name.semitone(self) -> Int { @letter.semitone + @accidental.shift }

// The twelve keys of an octave, with the black ones spelled by `spelling`.
pub fn twelve_names(spelling: Accidental) -> List<Name> {
  white = Letter.all.map(letter => Name { letter })
  altered = Letter.all.map(letter => Name { letter, accidental: spelling })
  black = altered.filter(name => name.semitone() is 1 | 3 | 6 | 8 | 10)
  (white + black).sorted_by(name => name.semitone())
}

pub fn Pitch.label(self) -> Text { "{@name.label()}{@octave}" }

// The MIDI number, in which middle C is 60.
pub fn Pitch.midi(self) -> Int { 12 * (@octave + 1) + @name.semitone() }

// Counts the lines and spaces of a staff.
pub fn Pitch.degree(self) -> Int { 7 * @octave + Int(@name.letter) }

// Returns none for a leap or a repeat. A chromatic move, such as F to F♯, counts as a step, and
// so does any whole tone, since someone who means B♭ to C may well enter A♯. A wider move goes by
// its degrees if there's a key, and else by its letters.
pub fn Pitch.step_to(self, next: Pitch, key: Key?) -> Direction? {
  semitones = next.midi() - @midi()
  is_step = semitones.abs() <= 2
    or if key is some(it) {
      semitones.abs() == 3 and it.degree_of(@name).is_next_to(it.degree_of(next.name))
    } else {
      (next.degree() - @degree()).abs() <= 1
    }

  if not is_step or semitones == 0 { return none }
  if semitones > 0 { :up } else { :down }
}

// With a key, a step to or from a note is one for any other of the same sound and degree.
pub proof fn steps_ignore_spelling(key: Key, pitch: Pitch, respelled: Pitch, other: Pitch) {
  require respelled.midi() == pitch.midi()
  require key.degree_of(respelled.name) == key.degree_of(pitch.name)
  claim respelled.step_to(other, key) == pitch.step_to(other, key)
  claim other.step_to(respelled, key) == other.step_to(pitch, key)
}
