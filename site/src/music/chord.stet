import ./pitch { Name, Pitch }

pub table Quality | label: Str   | suffix: Str | third: Int | fifth: Int | seventh: Int? {
  major           | "Major"      | ""          | 4          | 7          | none
  minor           | "Minor"      | "m"         | 3          | 7          | none
  dominant        | "Seventh"    | "7"         | 4          | 7          | 10
  minor_seventh   | "Minor 7th"  | "m7"        | 3          | 7          | 10
  major_seventh   | "Major 7th"  | "maj7"      | 4          | 7          | 11
  diminished      | "Diminished" | "dim"       | 3          | 6          | none
}

pub data Chord { root: Name, quality: Quality = :major }

pub fn Chord.label(self) -> Text { "{@root.label()}{@quality.suffix}" }

pub fn Chord.sounds_like(self, other: Chord) -> Bool {
  @quality == other.quality and (@root.semitone() - other.root.semitone()) % 12 == 0
}

// Its notes, as semitones above the root.
pub fn Chord.intervals(self) -> List<Int> {
  var intervals: List<Int> = [0, @quality.third, @quality.fifth]
  if @quality.seventh is some(seventh) { intervals.push(seventh) }
  intervals
}

// This goes by sound, so a chord that has G♯ has A♭ too. It's asked whenever a note is judged,
// so it builds no list of intervals.
pub fn Chord.has(self, pitch: Pitch) -> Bool {
  above = (pitch.name.semitone() - @root.semitone()).floor_mod(12)
  above == 0 or above == @quality.third or above == @quality.fifth or @quality.seventh == above
}
