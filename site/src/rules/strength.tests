import ../music/notation { written }

test "points come from length, place, the chord and ending the tune" {
  level = Level.dry(written("4/4 (C) C4:4. D4:16 E4:16 F4:2"))
  expect strength_of(level, 0) == Strength { length: 3, place: 5, chord: 8, ending: 0 }
  expect strength_of(level, 1) == Strength { length: 1, place: 2, chord: 0, ending: 0 }
  expect strength_of(level, 2) == Strength { length: 1, place: 1, chord: 8, ending: 0 }
  expect strength_of(level, 3) == Strength { length: 4, place: 4, chord: 0, ending: 4 }
}
