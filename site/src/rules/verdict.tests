import ../music/notation { written }
import ./soak { soak }

const tune = written("4/4 (C) C4:8 D4:8 E4:4 G4:4 r:4 | F4:4 E4:2.")

fn told(depth: Int, id: Int) -> List<Text> {
  verdict = verdict_on(soak(tune), depth, id) else return []
  points = verdict.reasons.map(reason => "{reason.label} {reason.points}").join(", ")
  [verdict.story, verdict.fate, "{points} = {verdict.grip}"]
}

test "a floating note is explained as it was when it left" {
  expect told(3, 1) == [
    "It merely fills in the steps from C4 to E4.",
    "It floated off at level 1, and C4 has taken its place.",
    "Lasts an eighth note 2, Off the beat 2, Outside the C chord 0, Merely passes -4 = 0",
  ]
}

test "a stuck note is explained as it is now" {
  expect told(0, 5) == [
    "It leans against the C chord on an accent, and then settles on E4.",
    "It will float off at level 3.",
    "Lasts a quarter note 3, On the downbeat 5, Outside the C chord 0 = 8",
  ]
  expect told(3, 6) == [
    "Nothing else in its bar and chord is stuck more firmly.",
    "It's part of the skeleton.",
    "Has grown to a whole note 4, On the downbeat 5, In the C chord 8, Ends the tune 4 = 21",
  ]
}

expect told(3, 5)[1] == "It floated off at level 3, and E4 has taken its place."
expect told(1, 4)[1..] == ["It will float off at level 2.", "Is silent 1 = 1"]
expect told(0, 7) == []

test "a rise is summed up by the figures that it lifted" {
  levels = soak(tune)
  expect lifted_between(levels[0], levels[3]) == "1 passing note, 1 rest and 1 appoggiatura"
}
