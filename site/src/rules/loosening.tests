import ../music/notation { written }
import ./helpers { sketch }
import ./soak { soak }

// Every level after the dry one.
fn rises(text: Str) -> Text { soak(written("4/4 {text}"))[1..].map(sketch).join(", ") }

test "a loosened note floats off at the first rise, even if it has its bar to itself" {
  expect rises("(C) E4:2 G4:2 (F) A4:2? F4:2 (C) C5:1") == "E8 G8 F16 C16, E16 F16 C16"
  expect rises("(C) G4:1 (F) A4:1? (C) G4:1") == "G32 G16"
  expect rises("(C) C4:4 D4:4 E4:2 (G) B4:2? G4:2 (C) C5:1") == "C8 E8 G16 C16, C16 G16 C16"
  expect rises("C4:1 E4:2? r:2 G4:1?") == "C16 r32"
}

test "a loosened cadence note stays, and is judged as if it weren't loosened" {
  expect rises("key=C (C) E4:1 (G7) G4:2 D4:2? (C) C4:1?") == "E16 D16 C16"
  expect rises("(C) E4:1 (G7) G4:2 D4:2? (C) C4:1") == "E16 G16 C16"
}

test rises {
  // The opening has most points, and is the earliest on a tie.
  "(C) F4:4? C4:2.? (F) A4:1" => "C16 A16"
  "C4:4? E4:4? G4:2? C5:1"    => "C16 C16"
  "C4:1? E4:1? G4:1?"         => "C48"
  "C4:4?"                     => ""

  // A rest is no opening, and any other note is.
  "r:4 C4:2.? E4:1"           => "C16 E16"
  "r:4! C4:2.? E4:1"          => ""
  "r:1 C4:1?"                 => "r32"
  "C4:2.? A4:4 E4:1"          => "A16 E16"
  "key=C C4:2.? A4:4?; E4:1"  => "A16 E16"

  // A pushed note isn't in the first region.
  "C4:2.? G4:8? E4:2"         => "C14 E8"
}

test "a loosened note waits for a passing note that connects it, unless that's glued" {
  expect rises("(C) G4:1 C4:4 D4:4 E4:2? G4:1") == "G16 C8 E8 G16, G16 C16 G16"
  expect rises("(C) G4:1 C4:4? D4:4? E4:2? G4:1") == "G16 C8 E8 G16, G32 G16"
  expect rises("(C) G4:1 C4:4? D4:4! E4:2? G4:1") == "G16 D16 G16"
  expect rises("(C) C4:1 G4:2? A4:4! B4:4 C5:1") == "C16 G8 A8 C16, C16 A16 C16"
}

test "a note that passes is never the opening, and one that waited for it can be" {
  expect rises("pickup=2 (C) A4:8? B4:4.? C5:1") == "A8 C16"
  expect rises("(C) G3:4? C4:2? D4:4 E4:1") == "C16 E16"
}

test "the opening isn't overtaken by a note that grows while it waits" {
  expect rises("(C) C4:16? D4:8.? E4:2.? G4:1") == "C4 E12 G16, E16 G16"
}

test "an opening that comes to pass leaves before the note that waited, which opens instead" {
  expect rises("pickup=2 C4:16? C#4:8.? D4:4? E4:1") == "C4 D4 E16, C8 E16"
}
