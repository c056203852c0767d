// A tune as a line of text, which is how the samples are written and how tunes are saved and
// shared:
//
//     3/4 tempo=96 pickup=4 key=C G4:4 | (C) C5:4. D5:8! r:4 | (G7) (C+8) B4:2.
//
// A note is a pitch, or r for a rest, and then a length. A `!` glues it or a `?` loosens it, and a
// `;` after that marks it as a phrase's closing note. A chord begins with the next note, or a
// number of ticks after that. Bar lines are only there for the reader.
import ./chord { Chord, Quality }
import ./pitch { Accidental, Letter, Name, Octave, Pitch }
import ./rhythm { Length, Meter }
import ./scale { Key, Mode }
import ./tune { Note, Tempo, Tune, can_be_note, max_notes }

pub fn write(tune: Tune) -> Text {
  var text = "{tune.bars.meter.label} tempo={tune.tempo}", start = 0
  if tune.bars.pickup is some(pickup) { text += " pickup={pickup.code}" }
  if tune.key is some(key) { text += " key={write_name(key.tonic)}{key.mode.suffix}" }
  for note in tune.notes {
    text += write_chords(tune, start, start + note.length.ticks)
    text += " {write_note(note)}"
    start += note.length.ticks
  }

  text + write_chords(tune, start, Int.max_value())
}

fn write_chords(tune: Tune, from: Int, to: Int) -> Text {
  var text = ""
  for tick, chord in tune.chords {
    if not (from <= tick < to) { continue }
    delay = if tick == from { "" } else { "+{tick - from}" }
    text += " ({write_name(chord.root)}{chord.quality.suffix}{delay})"
  }

  text
}

fn write_note(note: Note) -> Text {
  sound = if note.pitch is some(pitch) { "{write_name(pitch.name)}{pitch.octave}" } else { "r" }
  hold = if note.is_glued { "!" } else if note.is_loosened { "?" } else { "" }
  mark = if note.is_marked { ";" } else { "" }
  "{sound}:{note.length.code}{hold}{mark}"
}

fn write_name(name: Name) -> Text { "{name.letter.label}{name.accidental.code}" }

// Returns none unless all of the text makes sense.
pub fn parse(text: Str) -> Tune? {
  words = text.split(' ').list()
  var tune = Tune {}
  tune.bars.meter = try Meter.all.first_where(meter => meter.label == words[0])
  for word in words[1..] {
    if word.strip_prefix("tempo=") is some(tempo) {
      tune.tempo = try Tempo.of(try tempo.to_int())
    } else if word.strip_prefix("pickup=") is some(pickup) {
      tune.bars.pickup = try parse_length(pickup)
    } else if word.strip_prefix("key=") is some(key) {
      tune.key = try parse_key(key)
    } else if word.strip_prefix("(")?.strip_suffix(")") is some(change) {
      (symbol, delay) = change.cut('+')
      ticks_later = try u16.of(try (delay else "0").to_int())
      start = try u16.of(tune.ticks() + ticks_later)
      tune.chords[start] = try parse_chord(symbol)
    } else if word != "|" {
      if tune.notes.size == max_notes { return none }
      tune.notes.push(try parse_note(word))
    }
  }

  tune
}

fn parse_note(word: Str) -> Note? {
  (unmarked, is_marked) = without_sign(word, ";")
  (unloosened, is_loosened) = without_sign(unmarked, "?")
  (bare, is_glued) = without_sign(unloosened, "!")
  (sound, some(code)) = bare.cut(':') else return none
  pitch = if sound == "r" { none } else { some(try parse_pitch(sound)) }
  if not can_be_note(pitch, is_glued, is_loosened, is_marked) { return none }
  Note { pitch, length: try parse_length(code), is_glued, is_loosened, is_marked }
}

// Takes `sign` off the end of a word, and says whether it was there.
fn without_sign(word: Str, sign: Str) -> (Str, Bool) {
  if word.strip_suffix(sign) is some(rest) { (rest, true) } else { (word, false) }
}

fn parse_pitch(sound: Str) -> Pitch? {
  (name, octave) = try parse_name(sound)
  Pitch { name, octave: try Octave.of(try octave.to_int()) }
}

fn parse_chord(symbol: Str) -> Chord? {
  (root, suffix) = try parse_name(symbol)
  Chord { root, quality: try Quality.all.first_where(quality => quality.suffix == suffix) }
}

fn parse_key(symbol: Str) -> Key? {
  (tonic, suffix) = try parse_name(symbol)
  Key { tonic, mode: try Mode.all.first_where(mode => mode.suffix == suffix) }
}

fn parse_length(code: Str) -> Length? { Length.all.first_where(length => length.code == code) }

// Returns the name that the text begins with, and what follows it.
fn parse_name(text: Str) -> (Name, Str)? {
  letter = try Letter.all.first_where(it => text.starts_with(it.label))
  rest = try text.strip_prefix(letter.label)
  signs = [Accidental.flat, Accidental.sharp]
  accidental = signs.first_where(it => rest.starts_with(it.code)) else Accidental.natural
  (Name { letter, accidental }, try rest.strip_prefix(accidental.code))
}

// For the tunes that are written in the source, which may run over several lines.
pub fn written(text: Str) -> Tune {
  parse(text.replace("\n", " ")) else panic("a tune in the source has a mistake")
}
