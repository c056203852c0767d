import ../music/notation { written }

// For each stamp, the position of its region's main note.
fn main_notes(text: Str) -> List<Size> {
  level = Level.dry(written(text))
  level.stamps.map(stamp => main_note_of(level, stamp.id))
}

test "the firmest note of each bar and chord is its main note" {
  expect main_notes("4/4 (C) A4:4 C4:4 (G) G4:4 D4:4 | B4:4 G4:2.") == [1, 1, 2, 2, 5, 5]
}

test "the earliest note wins a tie" {
  tune = "4/4 (C) C4:4 E4:4 G4:2 | C5:1"
  expect [0, 2].map(at => grip_of(Level.dry(written(tune)), at)) == [16, 16]
  expect main_notes(tune) == [0, 0, 0, 3]
}

test "a glued note comes first, and several compete among themselves" {
  expect main_notes("4/4 (C) C4:4 E4:4! G4:2 | C5:1") == [1, 1, 1, 3]
  expect main_notes("4/4 (C) C4:4 E4:4! G4:2! | C5:1") == [2, 2, 2, 3]
  expect main_notes("4/4 (C) C4:4! E4:4 G4:2! | C5:1") == [0, 0, 0, 3]
}

test "a rest stands only for a bar of rests, even if it's glued" {
  expect main_notes("2/4 r:4! C4:4 | r:8 r:4.") == [1, 1, 2, 2]
}
