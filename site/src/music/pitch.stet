// Pitches keep their spelling, since with no key, F to G♯ is a step and F to A♭ is a leap.

pub table Letter | label: Str | semitone: Int {
  c              | "C"        | 0
  d              | "D"        | 2
  e              | "E"        | 4
  f              | "F"        | 5
  g              | "G"        | 7
  a              | "A"        | 9
  b              | "B"        | 11
}

pub table Accidental | sign: Str | code: Str | shift: Int {
  flat               | "♭"       | "b"       | -1
  natural            | ""        | ""        | 0
  sharp              | "♯"       | "#"       | 1
}

// A note's name without its octave, such as F♯.
pub data Name { letter: Letter, accidental: Accidental = :natural }

pub type Octave = Int where 3 <= it <= 6
pub data Pitch { name: Name, octave: Octave }

pub fn Name.label(self) -> Text { "{@letter.label}{@accidental.sign}" }

// Semitones above C. It's -1 for C♭ and 12 for B♯.
pub fn Name.semitone(self) -> Int { @letter.semitone + @accidental.shift }

// The twelve keys of an octave, with the black ones spelled by `spelling`.
pub fn twelve_names(spelling: Accidental) -> List<Name> {
  white = Letter.all.map(letter => Name { letter })
  altered = Letter.all.map(letter => Name { letter, accidental: spelling })
  black = altered.filter(name => name.semitone() is 1 | 3 | 6 | 8 | 10)
  (white + black).sorted_by(name => name.semitone())
}

pub fn Pitch.label(self) -> Text { "{@name.label()}{@octave}" }

// The MIDI number, in which middle C is 60.
pub fn Pitch.midi(self) -> Int { 12 * (@octave + 1) + @name.semitone() }

// Counts the lines and spaces of a staff.
pub fn Pitch.staff_height(self) -> Int { 7 * @octave + Int(@name.letter) }
