import ../music/notation { written }
import ./helpers { improvise, loosen_some, punctuate, pushed_to, syncopate }
import ./soak { soak }

const tune = written("4/4 (C) C4:8 D4:8 E4:4 G4:4 r:4 | F4:4 E4:2.")

fn told(depth: Int, id: Int) -> List<Text> {
  verdict = verdict_on(soak(tune), depth, id) else return []
  points = verdict.reasons.map(reason => "{reason.label} {reason.points}").join(", ")
  [verdict.story, verdict.fate, "{points} = {verdict.grip}"]
}

test "a floating note is explained as it was when it left" {
  expect told(3, 1) == [
    "It merely fills in the steps from C4 to E4.",
    "It floated off at level 1, and C4 has taken its place.",
    "Lasts an eighth note 2, Off the beat 2, Outside the C chord 0, Merely passes -4 = 0",
  ]
}

test "a stuck note is explained as it is now" {
  expect told(0, 5) == [
    "It leans against the C chord on an accent, and then settles on E4.",
    "It will float off at level 3.",
    "Lasts a quarter note 3, On the downbeat 5, Outside the C chord 0 = 8",
  ]
  expect told(3, 6) == [
    "Nothing else in its bar and chord is stuck more firmly.",
    "It's part of the skeleton.",
    "Has grown to a whole note 4, On the downbeat 5, In the C chord 8, Ends the tune 4 = 21",
  ]
}

expect told(3, 5)[1] == "It floated off at level 3, and E4 has taken its place."
expect told(1, 4)[1..] == ["It will float off at level 2.", "Is silent 1 = 1"]
expect told(0, 7) == []

// Works out a stamp's fate by counting the levels that have it. A pushed note has a `point`.
fn fate_by_counting(levels: [Level], depth: Int, id: Int, point: Int?) -> Text {
  dry = levels[0].stamps[id]
  if dry.note.is_glued {
    return "Your glue holds it down, however deep the water gets."
  }

  leaves_at = levels.count(level => level.has(id))
  if leaves_at == levels.size { return "It's part of the skeleton." }
  if levels[depth].has(id) { return "It will float off at level {leaves_at}." }
  place = point else dry.start
  cover = levels[depth].stamps.last_where(it => it.start <= place)?.note.pitch?.label()
  "It floated off at level {leaves_at}, and {cover else "a rest"} has taken its place."
}

test "at every depth, every stamp is told when it leaves and what covers for it" {
  is_syncopated = each(false, true)
  for seed in 0..100 {
    soaked = if is_syncopated { syncopate(seed) } else { improvise(seed) }
    levels = soak(soaked)
    for depth in 0..levels.size {
      for id in 0..levels[0].stamps.size {
        expect verdict_on(levels, depth, id)?.fate
          == fate_by_counting(levels, depth, id, pushed_to(soaked, id))
      }
    }
  }
}

test "a pushed note is told how early it comes, and the bar, place and chord that it's judged by" {
  (text, lead, judged) = each(
    ("2/4 (C) C4:4. (F+2) A4:2", "an eighth", "bar 2, on the downbeat, over the F chord"),
    ("2/4 pickup=8 C4:16 A4:2", "a sixteenth", "bar 1, on the downbeat, with no chord"),
    ("4/4 C4:4. (F+2) A4:4", "an eighth", "bar 1, on the bar's middle beat, over the F chord"),
    (
      "4/4 pickup=2 C4:8. (Am+1) A4:8",
      "a sixteenth",
      "the pickup, on a weak beat, over the Am chord",
    ),
  )
  levels = soak(written(text))
  expect verdict_on(levels, 0, 1)?.timing
    == "It comes {lead} early, so it's judged as if it began in {judged}."
}

test "at every depth, just the pushed notes are said to come early, and each is put in its bar" {
  for seed in 0..100 {
    soaked = syncopate(seed)
    levels = soak(soaked)
    for depth in 0..levels.size {
      for stamp in levels[0].stamps {
        verdict = verdict_on(levels, depth, stamp.id) else panic("every stamp has a verdict")
        point = pushed_to(soaked, stamp.id)
        bar = soaked.bars.number_at(point else stamp.start)
        expect (verdict.timing is none) == (point is none)
        expect verdict.whereabouts == if bar == 0 { "the pickup" } else { "bar {bar}" }
      }
    }
  }
}

test "a firmer note that floats off for the approach note keeps its points, and is told why" {
  levels = soak(written("4/4 key=C (C) E4:1 (G7) G4:2 F4:4 D4:4 (C) C4:1"))
  expect [1, 3].map(id => verdict_on(levels, 1, id)?.grip else 0) == [17, 14]
  gone = verdict_on(levels, 2, 1) else panic("every stamp has a verdict")
  expect gone.story == "It belongs to the G7 chord, but D4 belongs to the cadence."
  expect gone.fate == "It floated off at level 2, and D4 has taken its place." and gone.grip == 17
}

test "at the backbone, a stamp has the skeleton's points, and is told why it stayed or left" {
  levels = soak(written("4/4 key=C pickup=4 G4:4 E4:1 A4:1 r:1 C4:1"))
  verdicts = [0, 1, 2, 3, 4].filter_map(id => verdict_on(levels, 1, id))
  expect verdicts.map(it => (it.depth, it.grip)) == [(0, 14), (0, 17), (0, 17), (0, 1), (0, 21)]
  gone =
    "It floated off at the backbone, and E4 has taken its place. It's part of the skeleton, but"
  lost = "it's neither a cadence note nor its phrase's head, since E4 in bar 1"
  expect verdicts.map(it => it.fate) == [
    "{gone} {lost} is firmer.",
    "It stays in the backbone as its phrase's head, the firmest of the phrase's skeleton notes that aren't cadence notes.",
    "{gone} {lost} is just as firm and comes first.",
    "{gone} only glue keeps a rest any longer.",
    "It's a cadence note, so it stays, however deep the water gets.",
  ]
  expect verdict_on(levels, 0, 0)?.fate
    == "It will float off at the backbone. It's part of the skeleton, but {lost} is firmer."
}

fn dry_verdict(text: Str, id: Int) -> Text {
  verdict = verdict_on(soak(written("4/4 {text}")), 0, id) else panic("it has that stamp")
  "{verdict.figure.title}, {verdict.grip}. {verdict.story} {verdict.fate}"
}

test "a loosened note is told so, and why it stays if it does" {
  loose = "Loosened note, 0. You loosened it, so it has no grip."
  expect dry_verdict("G4:1 A4:1? G4:1", 1) == "{loose} It will float off at level 1."
  expect dry_verdict("(C) F4:4? C4:2.? (F) A4:1", 1)
    == "{loose} It stays in the skeleton, since the tune needs an opening."
  expect dry_verdict("key=C C4:1? E4:1", 0)
    == "{loose} It will float off at the backbone. It's part of the skeleton, since the tune needs an opening, but a loosened note is never its phrase's head."
  expect dry_verdict("(C) C4:4 D4:4 E4:2? G4:1", 2)
    == "{loose} It will float off at level 2. It's held until then because a passing note always leaves before the two notes it connects."
  expect dry_verdict("(C) C4:4 D4:4? E4:2", 1)
    == "Passing note, 0. You loosened it, and it merely fills in the steps from C4 to E4. It will float off at level 1."
  expect dry_verdict("key=C (C) E4:1 (G7) G4:2 D4:2? (C) C4:1", 2)
    == "Approach note, 16. It approaches its phrase's closing note, in a perfect authentic cadence. You loosened it, but it's a cadence note, so it stays, however deep the water gets."
}

test "just the loosened notes are said to be, and any that outlasts the first rise is told why" {
  has_key = each(false, true)
  for seed in 0..100 {
    levels = soak(loosen_some(if has_key { punctuate(seed) } else { improvise(seed) }, seed))
    for depth in 0..levels.size {
      for stamp in levels[0].stamps {
        verdict = verdict_on(levels, depth, stamp.id) else panic("every stamp has a verdict")
        expect (verdict.story + verdict.fate).contains("You loosened it") == stamp.note.is_loosened
        if not stamp.note.is_loosened { continue }
        causes = ["cadence note", "needs an opening", "a passing note always leaves"]
        stays = skeleton_depth(levels) == 0 or levels[1].has(stamp.id)
        expect causes.count(cause => verdict.fate.contains(cause)) == if stays { 1 } else { 0 }
      }
    }
  }
}
