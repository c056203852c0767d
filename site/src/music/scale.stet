// A key, and where a note or a chord stands in its scale.
import ./chord { Chord, Quality }
import ./pitch { Accidental, Name, twelve_names }

// The minor scale is the natural one.
pub table Mode | suffix: Str | semitones: [Int] {
  major        | ""          | [0, 2, 4, 5, 7, 9, 11]
  minor        | "m"         | [0, 2, 3, 5, 7, 8, 10]
}

pub data Key { tonic: Name, mode: Mode = :major }

// `shift` is how many semitones it lies above the scale's own note.
pub data Degree { number: Int where 1 <= it <= 7, shift: Int = 0 }

const numerals: List<Text> = ["I", "II", "III", "IV", "V", "VI", "VII"]

pub fn Key.label(self) -> Text { "{@tonic.label()} {@mode.name}" }

// Major and then minor, on each root that a chord can be given. A link can bring another, such
// as C♭ major, which is offered for as long as it's the `present` one.
pub fn keys_to_offer(present: Key?) -> List<Key> {
  flats = twelve_names(:flat).filter(name => name.accidental == :flat)
  tonics = (twelve_names(:sharp) + flats).sorted_by(name => name.semitone())
  var keys = Mode.all.flat_map(mode => tonics.map(tonic => Key { tonic, mode }))
  if present is some(key) and not keys.has(key) { keys.push(key) }
  keys
}

// This goes by sound if it can, since someone who means B♭ may well enter A♯, and else by letter.
// A minor key's raised 6 and 7 go by sound too, since the editor has no E♯ or B♯.
pub fn Key.degree_of(self, name: Name) -> Degree {
  spec below = (@tonic.semitone() - name.semitone()).floor_mod(12)
  claim if @mode == :minor and below == 1 { result.number == 7 and result.shift == 1 }
  claim if @mode == :minor and below == 3 { result.number == 6 and result.shift == 1 }

  above = (name.semitone() - @tonic.semitone()).floor_mod(12)
  if @mode.semitones.find(above) is some(step) { return Degree { number: step + 1 } }
  if @mode == :minor and above == 9 { return Degree { number: 6, shift: 1 } }
  if @mode == :minor and above == 11 { return Degree { number: 7, shift: 1 } }
  letters = (Int(name.letter) - Int(@tonic.letter)).floor_mod(7)
  Degree { number: letters + 1, shift: (above - @mode.semitones[letters] + 6).floor_mod(12) - 6 }
}

pub fn Key.numeral_of(self, chord: Chord) -> Text {
  degree = @degree_of(chord.root)
  upper = numerals[degree.number - 1]
  numeral = if chord.quality.third == 3 { upper.lower_ascii() } else { upper }
  "{degree.signs()}{numeral}{numeral_suffix(chord.quality)}"
}

table numeral_suffix(quality: Quality) -> Str {
  :major or :minor            => ""
  :dominant or :minor_seventh => "7"
  :major_seventh              => "maj7"
  :diminished                 => "°"
}

// The scale goes round, so 7 and 1 are neighbors.
pub fn Degree.is_next_to(self, other: Degree) -> Bool { (@number - other.number).abs() is 1 | 6 }

pub fn Degree.label(self) -> Text { "{@signs()}{@number}" }

fn Degree.signs(self) -> Text {
  accidental: Accidental = if @shift < 0 { :flat } else { :sharp }
  accidental.sign.repeat(@shift.abs())
}
