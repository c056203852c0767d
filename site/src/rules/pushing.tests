import ../music/notation { written }
import ./grip { grip_of }
import ./helpers { pushed_to, sketch, syncopate }
import ./level { Level }
import ./passing { is_passing }
import ./soak { soak }
import ./strength { length_points, place_points, strength_of }

fn pushes(text: Str) -> Text {
  Level.dry(written(text)).stamps.map(stamp => "{stamp.push}").join(" ")
}

test pushes {
  // A bar line will do, with or without a chord, and after a pickup.
  "2/4 C4:4. E4:4"              => "0 2"
  "2/4 (C) C4:4. D4:16 E4:8"    => "0 0 1"
  "6/8 pickup=4 C4:8 E4:4"      => "0 2"

  // These are too early, let go too soon, or clash.
  "2/4 C4:4 D4:16 E4:2"         => "0 0 0"
  "2/4 C4:4. E4:8."             => "0 0"
  "2/4 C4:4. D4:16 E4:16 F4:2"  => "0 0 0 0"
  "2/4 (C) C4:4. (G+2) E4:2"    => "0 0"

  // Only the first bar line or chord change counts.
  "2/4 C4:4. (Am+1) (C+2) E4:2" => "0 1"
  "2/4 C4:4. (G+1) (C+2) E4:2"  => "0 0"

  // A rest and the first stamp are never pushed, though the first note may be.
  "2/4 C4:4. r:2"               => "0 0"
  "2/4 pickup=8 C4:2"           => "0"
  "2/4 r:4. C4:2"               => "0 2"
}

test "a pushed note stands for the bar that it comes before, until glue overrules it" {
  var tune = written("4/4 (C) C4:4 E4:4 G4:4. (F+2) A4:2. r:8 C5:4 (C) E4:1")
  expect grip_of(Level.dry(tune), 3) == 17
  expect soak(tune).map(sketch)[3..] == ["C14 A18 E16"]
  tune.notes[5].is_glued = true
  levels = soak(tune)
  expect levels[3].has(3) and levels.map(sketch)[4..] == ["C16 C16 E16"]
}

test "a note that's held just as long as it came early is pushed" {
  levels = soak(written("4/4 (C) E4:4. (F+2) A4:4 C5:8 F4:4 (C) C4:1"))
  expect grip_of(levels[0], 1) == 15 and levels.map(sketch)[2..] == ["E6 A10 C16"]
}

test "a pushed note can pass, or be glued" {
  levels = soak(written("4/4 (C) C4:4. (G+2) D4:4. (C) E4:4"))
  expect [0, 1, 2].map(at => strength_of(levels[0], at).total()) == [16, 15, 18]
  expect is_passing(levels[0], 1) and levels.map(sketch)[1..] == ["C12 E4"]
  expect soak(written("4/4 (C) C4:4. (G+2) D4:4.! (C) E4:4")).map(sketch) == ["C6 D6 E4"]
}

test "a note that clashes with the next chord, or is a quarter early, isn't pushed" {
  (text, skeleton) = each(
    ("4/4 (C) E5:2. G4:8 (G+2) C5:4. B4:2. (C) E5:1", "E16 B16 E16"),
    ("4/4 (C) C4:2. (F+4) A4:1 C5:4 (C) E4:1", "C16 C16 E16"),
  )
  levels = soak(written(text))
  expect levels[0].stamps.all(stamp => stamp.push == 0) and levels.map(sketch).last() == skeleton
}

test "a last note that comes an eighth before its chord is in the skeleton" {
  expect soak(written("4/4 (G7) D4:4 F4:4 B3:4. (C+2) C4:1 r:8")).map(sketch)
    == ["D4 F4 B6 C16 r2", "D4 F4 B6 C18", "D8 B6 C18", "D14 C18"]
}

test "at every level, a pushed note is judged at its point and any other where it begins" {
  var pushed = 0
  for seed in 0..300 {
    tune = syncopate(seed)
    levels = soak(tune)
    for level in levels {
      for at, stamp in level.stamps {
        (point, written_start) = (pushed_to(tune, stamp.id), levels[0].stamps[stamp.id].start)
        expect stamp.chord == tune.chord_at(point else written_start)
        expect stamp.region == tune.region_at(point else written_start)
        strength = strength_of(level, at)
        expect strength.place == place_points(tune.bars.place_at(point else stamp.start))
        expect strength.length == length_points(stamp.end - stamp.start)
        if point is none { continue }
        expect stamp.start == written_start
        pushed += 1
      }
    }
  }

  expect pushed > 1000
}
