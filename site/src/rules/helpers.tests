import random
import ../music/chord { Chord, Quality }
import ../music/pitch { Accidental, Letter, Name, Pitch }
import ../music/rhythm { Bars, Length, Meter }
import ../music/scale { Key }
import ../music/tune { Note, Tune }
import ./level { Level }

// These include the ones that only a link can bring, such as E♯ and C♭.
pub const all_names = Letter.all.flat_map(letter => {
  Accidental.all.map(accidental => Name { letter, accidental })
})

// Shows each stamp's name and its length in ticks.
pub fn sketch(level: Level) -> Text {
  names = level.stamps.map(stamp => "{stamp.note.pitch?.name.label() else "r"}{stamp.ticks()}")
  names.join(" ")
}

// Random pitches would rarely move by step, so a generated melody wanders by small moves.
pub type Distance = Int where -2 <= it <= 3
pub data Move { distance: Distance, length: Length, is_glued: Bool, chord: Chord? }

pub fn wander(moves: [Move], bars: Bars) -> Tune {
  var tune = Tune { bars }, height = 14
  for move in moves {
    height = (height + move.distance).floor_mod(28)
    pitch = Pitch { name: Name { letter: Letter.all[height % 7] }, octave: 3 + height / 7 }
    if move.chord is some(chord) { tune.chords[tune.ticks()] = chord }
    sound = if move.distance == 3 { none } else { some(pitch) }
    tune.notes.push(Note { pitch: sound, length: move.length, is_glued: move.is_glued })
  }

  tune
}

// A generated list has glue or a new chord on most notes, which leaves little to compare. This tune
// is more like a real one, with several notes to a chord and hardly any glue.
pub fn improvise(seed: Int) -> Tune {
  var dice = random.new(seed), moves = List<Move>()
  for _ in 0..16 {
    root = Name { letter: Letter.all[dice.below(7)] }
    chord = Chord { root, quality: Quality.all[dice.below(6)] }
    moves.push(Move {
      distance: dice.below(6) - 2,
      length: Length.all[min(dice.below(8), dice.below(8))],
      is_glued: dice.below(12) == 0,
      chord: if dice.below(6) == 0 { some(chord) } else { none },
    })
  }

  wander(moves, Bars { meter: Meter.all[dice.below(4)], pickup: Length.all.get(dice.below(16)) })
}

// An improvised tune's chords all begin with a note. Here they come up to a quarter later, and
// there are more of them, so that many notes are pushed and many just miss it.
pub fn syncopate(seed: Int) -> Tune {
  var dice = random.new(seed), tune = Tune { ..improvise(seed), chords: Map() }, start = 0
  for note in tune.notes {
    root = Name { letter: Letter.all[dice.below(7)] }
    chord = Chord { root, quality: Quality.all[dice.below(6)] }
    if dice.below(3) == 0 { tune.chords[start + dice.below(5)] = chord }
    start += note.length.ticks
  }

  tune
}

// A syncopated tune in C, with a few marks, and mostly with chords that can make a cadence.
pub fn punctuate(seed: Int) -> Tune {
  var dice = random.new(seed + 1), start = 0
  var tune = Tune { ..improvise(seed), chords: Map(), key: Key { tonic: Name { letter: :c } } }
  for edit note in tune.notes {
    root = Name {
      letter: [Letter.c, Letter.c, Letter.g, Letter.g, Letter.f, Letter.a][dice.below(6)],
    }

    chord = Chord { root, quality: Quality.all.get(dice.below(12)) else Quality.dominant }
    if dice.below(3) == 0 { tune.chords[start + dice.below(4)] = chord }
    note = Note { ..note, is_marked: note.pitch is not none and dice.below(6) == 0 }
    start += note.length.ticks
  }

  tune
}

// Loosens anything from a quarter of the notes that aren't glued to all of them.
pub fn loosen_some(take tune: Tune, seed: Int) -> Tune {
  var dice = random.new(seed + 2)
  for edit note in tune.notes {
    if note.pitch is none or note.is_glued or dice.below(4) > seed % 4 { continue }
    note = Note { ..note, is_loosened: true }
  }

  tune
}

// The point that a note is pushed to, worked out from the written tune alone.
pub fn pushed_to(tune: Tune, id: Int) -> Int? {
  note = tune.notes[id]
  start = tune.notes[..id].sum(earlier => earlier.length.ticks)
  var point = start + 1
  while tune.bars.number_at(point) == tune.bars.number_at(start) and not tune.chords.has(point) {
    point += 1
  }

  (early, held) = (point - start, start + note.length.ticks - point)
  pitch = try note.pitch
  fits = tune.chord_at(point)?.has(pitch) else true
  if early is 1 | 2 and held >= early and fits and id != 0 { point } else { none }
}
