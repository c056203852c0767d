test "every part of a tune is read" {
  tune = written("3/4 tempo=80 pickup=4 Bb4:4 | (C) F#5:4. D5:8! r:4 | (Bbm7) (C+8) B4:2.")
  expect tune.bars.meter == :three_four and tune.bars.pickup == :quarter and tune.tempo == 80
  pitches = tune.notes.map(note => note.pitch?.label() else "rest")
  expect pitches == ["B♭4", "F♯5", "D5", "rest", "B4"]
  expect tune.notes.map(note => note.length.ticks) == [4, 6, 2, 4, 12]
  expect tune.notes.map(note => note.is_glued) == [false, false, true, false, false]
  expect [4, 16, 24].map(tick => tune.chords.get(tick)?.label() else "-") == ["C", "B♭m7", "C"]
}

test "what's written reads back" (tune: Tune, changes: List<(u8, Chord)>) {
  // The page only puts chords within a tune's bars, so their ticks are small and never negative.
  original = Tune { ..tune, chords: Map.of(changes, ((tick, chord)) => (Int(tick), chord)) }
  expected = if tune.notes.size <= max_notes { some(original) } else { none }
  expect parse(write(original)) == expected
}

test "each chord is written once, before the note that it begins under" {
  text = "3/4 tempo=80 pickup=4 Bb4:4 (C) F#5:4. D5:8! r:4 (Bbm7) (C+8) B4:2. (G7+4)"
  expect write(written(text)) == text
}

test "a mistake anywhere refuses the whole tune" {
  mistake = each("H4:4", "C9:4", "C4:3", "C4", "(Cx)", "(C+-1)", "(C", "tempo=0", "pickup=", "é4:4")
  expect parse("4/4 C4:4 {mistake}") is none
}

// If the note were removed, this chord's delay would be too long to read back.
expect parse("4/4 C4:4 (C+65535)") is none

expect parse("") is none
expect parse("5/4 C4:4") is none
expect parse("4/4" + " C4:4".repeat(200)) is not none
expect parse("4/4" + " C4:4".repeat(201)) is none

expect written("4/4 key=F#m").key?.label() == "F♯ minor"
expect written("4/4 (C) C4:4").key is none
expect parse("4/4 key={each("", "H", "C7")}") is none

test "a note can be marked, with or without glue, and a rest can't" {
  notes = written("4/4 C4:4.; D4:4!; E4:4!").notes
  expect notes.map(it => (it.is_marked, it.is_glued))
    == [(true, false), (true, true), (false, true)]
  expect parse("4/4 r:4;") is none
}

test "a note can be loosened, with or without a mark" {
  text = "4/4 tempo=96 C4:4.? D4:4?; E4:4!; F4:4"
  expect written(text).notes.map(it => it.is_loosened) == [true, true, false, false]
  expect write(written(text)) == text
}

test "neither a rest nor a glued note can be loosened" {
  expect parse("4/4 {each("r:4?", "C4:4!?", "C4:4?!", "C4:4??", "C4:4;?")}") is none
}
