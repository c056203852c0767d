import random
import ../music/notation { written }
import ./helpers { all_names, punctuate }
import ./level { Level }

// Each cadence note's number as the page counts them, and after a closing note's, its cadence.
fn endings(text: Str) -> Text {
  stamps = Level.dry(written("4/4 key=C {text}")).stamps
  found = stamps.filter_map(stamp => match try stamp.role {
    :approach(_) => some("{stamp.id + 1} to")
    :closing(cadence) => some("{stamp.id + 1} {cadence?.name else "none"}")
  })

  found.join(" ")
}

test endings {
  "(C) E4:2 (G7) D4:2 (C) C4:1"              => "2 to 3 perfect"
  "(G) D4:1 (Cm7) Eb4:1"                     => "1 to 2 imperfect"
  "(G) D4:1 (C) C#4:1"                       => "1 to 2 imperfect"
  "(Fm) F4:1 (Cmaj7) E4:1"                   => "1 to 2 plagal"
  "(G7) D4:1 (A) C#4:1"                      => "1 to 2 deceptive"
  "(C) E4:1 (G7) D4:1"                       => "2 half"
  "(G) C4:1"                                 => "1 half"
  "key=Am (E7) B4:1 (F) A4:1"                => "1 to 2 deceptive"

  // These aren't V, or aren't on 6.
  "(Gm) D4:1 (C) C4:1"                       => "2 none"
  "(Gmaj7) D4:1"                             => "1 none"
  "(G#) C4:1"                                => "1 none"
  "(G) D4:1 (Ab) C4:1"                       => "2 none"
  "(Cmaj7) G#4:4 (Dm7) Ab4:4 (Bdim) B4:4 (Bb) Bb4:4" => "4 none"

  // Chords in a row are one if their roots sound alike and their kind is the same.
  "(G) D4:1 (C) E4:1 (C) C4:1"               => "1 to 3 perfect"
  "(G) D4:1 (C) E4:1 (B#) C4:1"              => "1 to 3 perfect"
  "(G) D4:2 (G) G4:2 (C) C4:1"               => "1 to 3 perfect"
  "(C) E4:1 (G7) D4:1 (C) C4:1 (Cmaj7) C4:1" => "4 none"
  "(C) E4:1 (G7) D4:1; (C) E4:1 (C) C4:1"    => "2 half 4 none"
  "(C) E4:1 (C) C4:1"                        => "2 none"

  // Only the chord just before counts, and a note of this phrase has to fit it.
  "(G) D4:1 (C) E4:1 C4:1"                   => "1 to 3 perfect"
  "(G) D4:1 (G7) E4:2 r:2 (C) C4:1"          => "4 none"
  "(C) (G+8) G4:1 (C) C4:1"                  => "2 none"
  "(G) D4:1; (C) C4:1"                       => "1 half 2 none"

  // The latest bar, then glue, then a step, then points, and then the earliest.
  "(G7) D4:1! r:2. G4:4 (C) C4:1"            => "3 to 4 perfect"
  "(G7) D4:2. G4:4! (C) C4:1"                => "2 to 3 perfect"
  "(G7) G4:2. D4:4 (C) C4:1"                 => "2 to 3 perfect"
  "(G7) r:4 D4:4 B3:2 (C) C4:1"              => "3 to 4 perfect"
  "(G7) r:4 D4:4 r:4 B3:4 (C) C4:1"          => "2 to 5 perfect"

  // In C minor, G♯ is 6, so it's a step from ♯7 and a leap from 4.
  "key=Cm (G7) D4:2 B4:2 (Ab) G#4:1"         => "2 to 3 deceptive"
  "key=Cm (G7) D4:2 F4:2 (Ab) G#4:1"         => "1 to 3 deceptive"

  // A pushed note goes by the bar and the chord that it's judged in.
  "(G7) D4:2. r:8 G4:1 r:8 (C) C4:1"         => "3 to 5 perfect"
  "(G7) D4:2. r:8 (C+2) C4:1 r:8"            => "1 to 3 perfect"

  "C4:4; D4:4 E4:4; r:4"                     => "1 none 3 none"
  "(G) r:1"                                  => ""
}

// Writes the chord that's sounding again on some bar lines, under any name that sounds the same.
fn restate_some(tune: Tune, seed: Int) -> Tune {
  var dice = random.new(seed + 4), restated = tune
  for tick in 0..tune.ticks() {
    if tune.bars.place_at(tick) != :downbeat or dice.below(3) > seed % 3 { continue }
    chord = tune.chord_at(tick) else continue
    roots = all_names.filter(name => (name.semitone() - chord.root.semitone()) % 12 == 0)
    restated.chords[tick] = Chord { ..chord, root: roots[dice.below(roots.size)] }
  }

  restated
}

test "writing the same chord again on a bar line changes no cadence and no cadence note" {
  var approaches = 0
  for seed in 0..1500 {
    tune = punctuate(seed)
    roles = Level.dry(tune).stamps.map(stamp => stamp.role)
    expect Level.dry(restate_some(tune, seed)).stamps.map(stamp => stamp.role) == roles
    approaches += roles.count(role => role is some(:approach(_)))
  }

  expect approaches > 200
}

expect Level.dry(written("4/4 (G) D4:1; (C) C4:1")).stamps.all(stamp => stamp.role is none)

expect Level.dry(written("4/4 key=C C4:4 D4:4; r:4 E4:4 r:4")).stamps.map(it => it.phrase)
  == [0, 0, 1, 1, 2]
