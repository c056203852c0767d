import ../music/notation { written }

// A stamp that has covered a gap can have any length, and not just one that can be written.
test "a length earns another point at an eighth, a quarter and a half" {
  earned = [1, 2, 3, 4, 5, 6, 7, 8, 9, 12, 16, 3200].map(length_points)
  expect earned == [1, 2, 2, 3, 3, 3, 3, 4, 4, 4, 4, 4]
}

test "every sixteenth of every meter earns the points for its place" {
  (meter, points) = each(
    ("2/4", "51213121"),
    ("3/4", "512131213121"),
    ("4/4", "5121312141213121"),
    ("6/8", "512121312121"),
  )
  level = Level.dry(written(meter + " C4:16".repeat(2 * points.size)))
  earned = level.stamps.map(stamp => "{strength_of(level, stamp.id).place}")
  expect earned.join("") == points.repeat(2)
}

test "points come from length, place, the chord and ending the tune" {
  level = Level.dry(written("4/4 (C) C4:4. D4:16 E4:16 F4:2"))
  expect strength_of(level, 0) == Strength { length: 3, place: 5, chord: 8, ending: 0 }
  expect strength_of(level, 1) == Strength { length: 1, place: 2, chord: 0, ending: 0 }
  expect strength_of(level, 2) == Strength { length: 1, place: 1, chord: 8, ending: 0 }
  expect strength_of(level, 3) == Strength { length: 4, place: 4, chord: 0, ending: 4 }
}
