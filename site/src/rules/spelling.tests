// With a key, a note is judged by its sound and its degree, and never by its name.
import random
import ../music/pitch { Pitch }
import ../music/scale { Key, Mode }
import ../music/step { Direction }
import ../music/tune { Note, Tune }
import ./cadence { Role }
import ./figure { Figure, figure_of }
import ./helpers { all_names, punctuate }
import ./level { Level }
import ./passing { step_after }
import ./soak { soak }

const pitches = all_names.flat_map(name => [3, 4, 5, 6].map(octave => Pitch { name, octave }))

// A step, from the words in README.md.
fn step_in(key: Key?, from: Pitch, to: Pitch) -> Direction? {
  semitones = (to.midi() - from.midi()).abs()
  is_step = if key is some(it) {
    numbers = [from, to].map(pitch => it.degree_of(pitch.name).number).sorted()
    are_neighbors = numbers[1] == numbers[0] + 1 or numbers == [1, 7]
    semitones is 1 | 2 or (semitones == 3 and are_neighbors)
  } else {
    semitones is 1 | 2 or (semitones > 0 and (to.staff_height() - from.staff_height()).abs() <= 1)
  }

  if not is_step { return none }
  if from.midi() < to.midi() { :up } else { :down }
}

// A punctuated tune that's moved to any key, with some notes a semitone off, and spelled anyhow.
fn chromatic(seed: Int) -> Tune {
  var dice = random.new(seed + 3), tune = punctuate(seed)
  tonic = all_names[dice.below(all_names.size)]
  tune.key = Key { tonic, mode: Mode.all[dice.below(2)] }
  for _, edit chord in tune.chords {
    roots =
      all_names.filter(it => (it.semitone() - chord.root.semitone() - tonic.semitone()) % 12 == 0)
    chord.root = roots[dice.below(roots.size)]
  }

  for edit note in tune.notes {
    pitch = note.pitch else continue
    moved = pitch.midi() + tonic.semitone() + [-1, 0, 0, 1][dice.below(4)]
    spellings = pitches.filter(it => it.midi() == 48 + moved % 48)
    note = Note { ..note, pitch: spellings[dice.below(spellings.size)] }
  }

  tune
}

// Gives each note another name that has the same sound and degree, if there is one.
fn respelled(take tune: Tune) -> Tune {
  key = tune.key else return tune
  for edit note in tune.notes {
    pitch = note.pitch else continue
    others = pitches.filter(it => it != pitch and it.midi() == pitch.midi())
    other = others.first_where(it => key.degree_of(it.name) == key.degree_of(pitch.name))
    note = Note { ..note, pitch: other else pitch }
  }

  tune
}

fn reading(level: Level) -> List<(Size, Int, Role?, Figure)> {
  List.filled_by(level.stamps.size, at => {
    stamp = level.stamps[at]
    (stamp.id, stamp.ticks(), stamp.role, figure_of(level, at))
  })
}

test "between any two notes, in any key or none, just the right moves are steps" {
  keys = Mode.all.flat_map(mode => all_names.map(tonic => some(Key { tonic, mode })))
  for key in keys + [none] {
    for from in pitches.filter(it => it.octave == 4) {
      for to in pitches.filter(it => it.octave < 6) {
        notes: List<Note> = [from, to].map(pitch => Note { pitch, length: :quarter })
        expect step_after(Level.dry(Tune { notes, key }), 0) == step_in(key, from, to)
      }
    }
  }
}

test "steps go by the key at every level" {
  for seed in 0..300 {
    tune = chromatic(seed)
    for level in soak(tune) {
      for at, stamp in level.stamps {
        from = stamp.note.pitch else continue
        to = level.stamps.get(at + 1)?.note.pitch else continue
        expect step_after(level, at) == step_in(tune.key, from, to)
      }
    }
  }
}

test "respelling a note as another of the same sound and degree changes nothing" {
  var changed = 0
  for seed in 0..600 {
    tune = chromatic(seed)
    other = respelled(tune)
    expect soak(other).map(reading) == soak(tune).map(reading)
    if other != tune { changed += 1 }
  }

  expect changed > 500
}
