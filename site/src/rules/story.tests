import ../music/notation { written }
import ./helpers { improvise, punctuate }
import ./soak { soak }
import ./verdict { verdict_on }

fn dry_story(text: Str, id: Int) -> Text? { verdict_on(soak(written(text)), 0, id)?.story }

test "each figure's story names the notes that it serves" {
  (notes, served, expected) = each(
    ("(C) C4:4 r:4 | E4:2", "", "It's only a breath, so it has hardly any grip."),
    ("(C) G4:4 A4:8 B4:8 | C5:2", "0 3", "It merely fills in the steps from G4 to C5."),
    ("(C) C4:4 D4:4 | C4:2", "0 2", "It steps away from C4 and comes straight back."),
    (
      "(C) C5:2 | (G) C5:4 B4:4",
      "2",
      "It hangs on from the chord before, and then gives way to B4.",
    ),
    (
      "(G) D4:4. C4:8 | (C) C4:2",
      "2",
      "It sounds the coming C4 early, while the G chord is still playing.",
    ),
    (
      "(C) C4:2 | F4:4 E4:4",
      "2",
      "It leans against the C chord on an accent, and then settles on E4.",
    ),
    ("(C) C4:4 F4:4 | E4:2", "2", "It slips into E4 from a step outside the C chord."),
    (
      "(G) D4:4 E4:4 | (C) C4:2",
      "0",
      "It steps out of the G chord from D4, and doesn't step back in.",
    ),
    (
      "(C) C4:8 A4:16 E4:16 G4:4",
      "3",
      "It isn't part of the C chord, and G4 holds on more firmly here.",
    ),
    ("(C) C4:8 C4:8 E4:4", "0", "It only says C4 again."),
    (
      "(C) C4:8 G4:16 E4:16 C5:4",
      "3",
      "It belongs to the C chord, but C5 holds on more firmly here.",
    ),
    ("C4:8 G4:16 E4:16 C5:4", "3", "It gives way to C5, which holds on more firmly here."),
    ("(C) D4:4 C4:4 | E4:2", "", "Nothing else in its bar and chord is stuck more firmly."),
    ("(C) C4:4 A4:4! | E4:2", "", "You chose it to stand for this part of the tune."),
  )
  verdict = verdict_on(soak(written("2/4 {notes}")), 0, 1) else panic("it has a second note")
  expect verdict.story == expected
  expect verdict.served.map(id => "{id}").join(" ") == served
}

test "a note that loses a tie is told that it was one" {
  expect dry_story("4/4 (C) C4:4 E4:4 G4:2 C5:1", 2)
    == "It belongs to the C chord, but C4 holds on just as firmly and comes first."
  expect dry_story("4/4 C4:4 E4:4 G4:2 C5:1", 2)
    == "It gives way to C4, which holds on just as firmly and comes first."
  expect dry_story("4/4 (C) D4:4 F4:4 A4:2 D5:1", 2)
    == "It isn't part of the C chord, and D4 holds on just as firmly and comes first."
}

test "a note that loses only to glue is told so" {
  expect dry_story("4/4 (C) C4:4 E4:4! G4:2 C5:1", 0)
    == "It belongs to the C chord, but E4 has your glue."
  expect dry_story("4/4 C4:4 E4:4 G4:2! C5:1", 0) == "It gives way to G4, which has your glue."
  expect dry_story("4/4 C4:4! E4:4 G4:2! C5:1", 2)
    == "It gives way to C4, which holds on just as firmly and comes first."
}

test "a sentence that compares two notes agrees with the grips on their two verdicts" {
  var compared = Set<Text>()
  for seed in 0..100 {
    levels = soak(improvise(seed))
    for depth, level in levels {
      for stamp in level.stamps {
        own = verdict_on(levels, depth, stamp.id) else panic("a stuck stamp has a verdict")
        if own.figure is not (:outsider | :chord_note | :lesser) { continue }
        rival = verdict_on(levels, depth, own.served[0]) else panic("its rival has one too")
        expect own.story.contains("more firmly") == (rival.grip > own.grip)
        if own.story.contains("more firmly") {
          compared.add("firmer")
        } else if own.story.contains("just as firmly and comes first") {
          expect rival.grip == own.grip and rival.stamp.id < stamp.id
          compared.add("earlier")
        } else {
          expect own.story.contains("has your glue")
          expect rival.stamp.note.is_glued and not stamp.note.is_glued
          compared.add("glued")
        }
      }
    }
  }

  expect compared.size == 3
}

test "a cadence note is told its role, and a note that gives way to one is told why" {
  (notes, id, expected) = each(
    ("(G7) G4:2. D4:4 (C) C4:1", 0, "It belongs to the G7 chord, but D4 belongs to the cadence."),
    ("(F) F4:1 (C) E4:1", 0, "It approaches its phrase's closing note, in a plagal cadence."),
    ("(G) D4:1 (C) E4:1", 1, "It closes its phrase, with an imperfect authentic cadence."),
    ("(G) G4:2! D4:2", 1, "It closes its phrase, with a half cadence."),
    ("G4:2. D4:4; C4:1", 1, "It closes its phrase, with no cadence."),
    ("G4:2. D4:4; C4:1", 0, "It gives way to D4, which closes the phrase."),
    (
      "(G) G4:1 G4:2. D4:4 (C) C4:1",
      1,
      "It only says G4 again. The main note here is D4, which belongs to the cadence.",
    ),
  )
  expect dry_story("4/4 key=C {notes}", id) == expected
}

test "with cadences too, no verdict ranks a looser note as the firmer" {
  var yielded = 0
  for seed in 0..100 {
    levels = soak(punctuate(seed))
    for depth, level in levels {
      verdicts = level.stamps.filter_map(stamp => verdict_on(levels, depth, stamp.id))
      for own in verdicts {
        rivals = verdicts.filter(it => it.stamp.region == own.stamp.region)
        if own.story.contains("Nothing else") { expect rivals.all(it => it.grip <= own.grip) }
        if own.story.contains("holds on more firmly") {
          expect rivals.any(it => it.stamp.id == own.served[0] and it.grip > own.grip)
        }

        if own.story.contains("belongs to the cadence") { yielded += 1 }
      }
    }
  }

  expect yielded > 100
}
