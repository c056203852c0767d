import ./notation { written }

fn note_of(text: Str) -> Note { written("4/4 {text}").notes[0] }

test "a note moves by semitones, keeps its glue, and stays on the keyboard" {
  expect transposed(note_of("B4:4!"), 1, :sharp) == note_of("C5:4!")
  expect transposed(note_of("B4:4"), -1, :flat) == note_of("Bb4:4")
  expect transposed(note_of("C3:4"), -1, :flat) is none
  expect transposed(note_of("B6:4"), 1, :flat) is none
  expect transposed(note_of("r:4"), 1, :flat) is none
}

test "a loosened note stays loosened when it's moved or resized" {
  expect transposed(note_of("B4:4?"), 1, :sharp) == note_of("C5:4?")
  expect resized(note_of("B4:4?"), 1) == note_of("B4:4.?")
}

test "lengths run from a sixteenth to a whole note" {
  expect resized(note_of("C4:4"), 1) == note_of("C4:4.")
  expect resized(note_of("C4:16"), -1) is none
  expect resized(note_of("C4:1"), 1) is none
}

test "a typed letter lands within a fourth of the last note, if the keyboard reaches" {
  expect nearest_pitch(Name { letter: :f }, [note_of("C5:4"), note_of("r:4")]).label() == "F5"
  expect nearest_pitch(Name { letter: :g }, [note_of("C5:4")]).label() == "G4"
  expect nearest_pitch(Name { letter: :b }, [note_of("C3:4")]).label() == "B3"
  expect nearest_pitch(Name { letter: :e }, []).label() == "E4"
}

expect with_meter(Bars { pickup: :half }, :three_four).pickup == :half
expect with_meter(Bars { pickup: :half }, :two_four).pickup is none
