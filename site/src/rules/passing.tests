import ../music/notation { written }

// Lists each passing note between the two that it connects.
fn passages(text: Str) -> List<Text> {
  level = Level.dry(written(text))
  var found = List<Text>()
  for at in 0..level.stamps.size {
    if not is_passing(level, at) { continue }
    (from, to) = connected_by(level, at)
    names = [from, at, to].map(i => level.stamps[i].note.pitch?.name.label() else "r")
    found.push(names.join(" "))
  }

  found
}

test "a weak note passes, going up or down, with or without chords" {
  expect passages("4/4 (C) C4:4 D4:4 E4:2") == ["C D E"]
  expect passages("4/4 E4:4 D4:4 C4:2") == ["E D C"]
}

test "a clashing note passes even when it's long and on the downbeat" {
  expect passages("4/4 pickup=16 (C) E4:16 | D4:2. C4:16 G4:8") == ["E D C"]
}

test "two in a row connect the same notes" {
  expect passages("4/4 (C) G4:4 A4:4 B4:4 C5:4") == ["G A C", "G B C"]
  expect passages("3/4 C4:4 D4:4 E4:4 | F4:2.") == ["C D F", "C E F"]
}

test "a chord's note doesn't pass between two that clash" {
  expect passages("4/4 (C) D4:4 E4:4 F4:4 C4:4") == []
}

test "a weak note passes even with a chord of its own" {
  expect passages("4/4 (C) C4:2. (G) D4:4 | (C) E4:1") == ["C D E"]
}

test "turning back, leaping, resting and a slow even scale aren't passing" {
  notes = each("C4:4 D4:4 C4:2", "C4:4 D4:4 G4:2", "C4:8 r:8 D4:4 E4:2", "C4:1 D4:1 E4:1")
  expect passages("4/4 {notes}") == []
}

test "a tie passes if the note shares its region on either side, and not if it's alone" {
  expect passages("2/4 r:8 C4:8 D4:16 (C) E4:8.") == ["C D E"]
  expect passages("4/4 r:2 C4:2 | D4:4 E4:2.") == ["C D E"]
  expect passages("4/4 r:2 C4:2 | D4:4 (C) E4:2.") == []
}

test "a note that's stronger than either of its neighbors doesn't pass" {
  expect passages(each("4/4 C4:2 D4:4 E4:8 C4:8", "4/4 r:4 C4:4 D4:2 | E4:1")) == []
}

test "a long note on the downbeat doesn't merely pass between two weaker clashes" {
  expect passages("4/4 pickup=16 (C) A4:16 | B4:2. C#5:16 G4:8.") == []
}
