import ../music/notation { written }
import ./soak { soak }

test "a rise is summed up by the figures that it lifted" {
  levels = soak(written("4/4 (C) C4:8 D4:8 E4:4 G4:4 r:4 | F4:4 E4:2."))
  expect lifted_between(levels[0], levels[3]) == "1 passing note, 1 rest and 1 appoggiatura"
}
