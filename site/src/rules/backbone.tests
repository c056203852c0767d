import ../music/notation { written }
import ./harmony { without_washed_chords }
import ./helpers { sketch }
import ./soak { skeleton_depth, soak }

fn backbone(text: Str) -> Text {
  soak(written("4/4 key=C {text}")).first_where(it => it.is_backbone).map(sketch) else "none"
}

test backbone {
  // The head is the firmest and then the earliest, glued or not.
  "r:4 G4:4 (C) E4:2 G4:1 C4:1"           => "G8 C40"
  "pickup=4 G4:4 E4:1 G4:1 C4:1"          => "E36 C16"
  "E4:1 G4:1! A4:1 C4:1"                  => "E16 G32 C16"
  "E4:1! G4:1 C4:1"                       => "E32 C16"
  "E4:1 G4:1 C4:1; A4:1 F4:1 C4:1"        => "E32 C16 A32 C16"

  // A loosened opening is never the head, even if there's no other.
  "(C) C4:1? E4:1 (G7) D4:1 (C) C4:1"     => "E32 D16 C16"
  "(C) E4:1? (G7) D4:1? (C) C4:1?"        => "D32 C16"

  // A stamp reaches back over a bar line to its chord's start, even a rest or a pushed note.
  "(C) E4:1 (G) G4:1 D4:1"                => "E16 D32"
  "(C) E4:1 (F) A4:1 r:1! C4:1"           => "E16 r32 C16"
  "(C) E4:1 (G) G4:2. r:8 D4:1"           => "E16 D30"

  // But it takes no time from a note that's held over.
  "(C) (G+8) G4:1 B4:1 D4:1"              => "G16 D32"

  // It has to lift something, and leave a note.
  "C4:1 r:1"                              => "C32"
  "r:1! r:1"                              => "none"
  "(C)"                                   => "none"
  "(C) E4:1 (G7) G4:2 F4:4 D4:4 (C) C4:1" => "none"
}

test "a chord washes out of the backbone, and glue doesn't overrule the closing note" {
  var tune = written("4/4 key=C (C) E4:1 (F) A4:1 (G7) B4:1 G4:2 F4:4 D4:4 (C) E4:2 C4:2")
  levels = soak(tune)
  expect skeleton_depth(levels) == 2
  expect levels.map(sketch)[2..] == ["E16 A16 B16 D16 C16", "E32 D32 C16"]
  expect without_washed_chords(tune, levels[3]).chords.map((_, it) => it.label())
    == ["C", "G7", "C"]
  tune.notes[6].is_glued = true
  expect soak(tune).map(sketch).last() == "E32 D32 E8 C8"
}

test "a pushed note that's left first reaches back to the tune's start" {
  levels =
    soak(written("4/4 key=C pickup=4 G4:8 (C+2) E5:1 r:8 (G7) D5:4 F5:4 B4:4. (C+2) C5:1 r:8 r:1"))
  expect levels[0].stamps.filter(it => it.push > 0).map(it => it.id) == [1, 6]
  expect levels[0].stamps[3].role is some(:approach(:perfect))
  expect levels.map(sketch)[3..] == ["G2 E18 D14 C18 r16", "E20 D14 C34"]
}
