// What there is to play at each tick.
import ../music/chord { Chord }
import ../music/tune { Tune }
import ../rules/level { Level, Stamp }

pub type Voice = melody | bass | chord | echo
pub data Tone { voice: Voice, midi: Int, ticks: Int }

// What can be cut short. The accompaniment is the bass and the chord together.
pub type Part = melody | accompaniment

// Each voice of the accompaniment stays within the octave above its lowest note, E2 or E3.
const lowest_bass = 40
const lowest_chord_note = 52

// What's left of a stamp's note from `tick` on. It's none for a rest.
pub fn melody_from(stamp: Stamp, tick: Int) -> Tone? {
  Tone { voice: :melody, midi: try stamp.note.pitch?.midi(), ticks: stamp.end - tick }
}

// A floating note can still be heard faintly, where it was written.
pub fn echo_at(dry: Level, level: Level, tick: Int) -> Tone? {
  stamp = try dry.stamp_at(tick)
  if stamp.start != tick or level.has(stamp.id) { return none }
  Tone { voice: :echo, midi: try stamp.note.pitch?.midi(), ticks: stamp.ticks() }
}

// What's left of the chord from `tick` on. It lasts until the next change or bar line.
pub fn accompaniment_from(tune: Tune, tick: Int) -> List<Tone> {
  chord = tune.chord_at(tick) else return []
  var end = tick + 1
  while end < tune.ticks() and tune.region_at(end) != end { end += 1 }
  voicing(chord, end - tick)
}

pub fn voicing(chord: Chord, ticks: Int) -> List<Tone> {
  root = chord.root.semitone()
  var tones: List<Tone> = [Tone { voice: :bass, midi: fold_above(lowest_bass, root), ticks }]
  for interval in chord.intervals() {
    tones.push(Tone { voice: :chord, midi: fold_above(lowest_chord_note, root + interval), ticks })
  }

  tones
}

fn fold_above(lowest: Int, semitone: Int) -> Int { lowest + (semitone - lowest).floor_mod(12) }

pub fn Tone.hertz(self) -> F64 { 440.0 * (F64(@midi - 69) / 12.0).exp2() }
