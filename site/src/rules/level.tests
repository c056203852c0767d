import ../music/notation { written }
import ./helpers { sketch }

fn keep(text: Str, stays: [Bool]) -> Text { sketch(Level.dry(written(text)).keeping(stays)) }

test "a note holds on through the gap after it" {
  expect keep("4/4 C4:4 D4:4 E4:4 F4:4", [true, false, true, false]) == "C8 E8"
}

test "the first note left in a bar reaches back to the bar line" {
  expect keep("2/4 C4:4 D4:4 F4:4 E4:4", [true, false, false, true]) == "C8 E8"
  expect keep("2/4 C4:4 D4:4 F4:4 E4:4", [false, false, false, true]) == "E16"
}

test "the first note left under a chord reaches back to where the chord begins" {
  expect keep("4/4 (C) C4:4 (G) E4:4 D4:2", [true, false, true]) == "C4 D12"
}

test "a note that's held over a bar line isn't cut short" {
  expect keep("2/4 C4:2. D4:8 E4:8", [true, false, true]) == "C12 E4"
}

test "a bar that has emptied goes to the note before it" {
  expect keep("2/4 C4:2 D4:2 E4:2", [true, false, true]) == "C16 E8"
}

test "a note keeps its chord and its region, wherever it reaches" {
  level = Level.dry(written("2/4 (C) C4:2 | (G) A4:4 G4:4")).keeping([false, false, true])
  stamp = level.stamps[0]
  expect stamp.start == 0 and stamp.region == 8 and stamp.chord?.label() == "G"
}
