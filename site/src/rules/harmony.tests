import ../music/notation { written }
import ./soak { soak }

// The chords that are left once the passing notes have gone.
fn chords_left(text: Str) -> Text {
  tune = written(text)
  without_washed_chords(tune, soak(tune)[1]).chords.map((_, chord) => chord.label()).join(" ")
}

test "a chord stays while a stuck note is held over it" {
  expect chords_left("4/4 (C) (G+4) G4:2. A4:4 | (Em) B4:1") == "C G Em"
}

test "every chord that a note was held over leaves with it" {
  expect chords_left("4/4 (C) C4:2 (G) (G7+4) D4:2 | (Am) E4:1") == "C Am"
}

test "a pushed note keeps the chord that it begins over, and takes its own when it leaves" {
  expect chords_left("4/4 (C) C4:2 (G) D4:4. (Am+2) E4:1") == "C G Am"
  expect chords_left("4/4 (C) C4:4. (G+2) D4:4. (C) E4:4") == "C C"
}
