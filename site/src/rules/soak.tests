import ../music/notation { written }
import ../music/rhythm { Bars }
import ../music/samples
import ./helpers { Move, sketch, wander }

fn sketches(text: Str) -> List<Text> { soak(written(text)).map(sketch) }

test "passing notes go first, then other clashes, then weak notes of the chord" {
  expect sketches("4/4 (C) C4:8 D4:8 E4:4 G4:8 A4:8 G4:4 | C5:1")
    == ["C2 D2 E4 G2 A2 G4 C16", "C4 E4 G2 A2 G4 C16", "C4 E4 G4 G4 C16", "C8 G8 C16", "C16 C16"]
}

test "both variations soak down to Twinkle, Twinkle" {
  tune = each(samples.disguise, samples.mozart)
  expect soak_to_skeleton(tune).map(sketch).last() == "C8 G8 A8 G8 F8 E8 D8 C8"
}

test "each sample has a key, which leaves its skeleton as it was" {
  for choice in samples.Choice.all.filter(it => it is not (:own | :received)) {
    tune = choice.original()
    keyless = soak(Tune { ..tune, key: none })
    expect tune.key is not none
    expect soak_to_skeleton(tune).map(sketch).last() == keyless.map(sketch).last()
  }
}

test "a note can turn out to be passing once its ornaments have gone" {
  expect sketches("4/4 C4:4 D4:8 A4:8 E4:2")[1..3] == ["C4 D4 E8", "C8 E8"]
}

test "a glued passing note outlasts the notes that it connects" {
  expect sketches("4/4 (C) C4:4 D4:4! E4:2").last() == "D16"
}

test "rests close up, unless they're glued or fill a bar" {
  expect sketches("2/4 r:4 C4:4").last() == "C8"
  expect sketches("2/4 C4:4 r:4!").last() == "C4 r4"
  expect sketches("2/4 C4:2 r:4 r:4").last() == "C8 r8"
}

expect sketches("4/4") == [""]
expect sketches("4/4 C4:16") == ["C1"]

test "every rise takes something and leaves something" (moves: List<Move>, bars: Bars) {
  levels = soak(wander(moves, bars))
  for depth in 1..levels.size {
    expect 0 < levels[depth].stamps.size < levels[depth - 1].stamps.size
    expect levels[depth].stamps.sum(stamp => stamp.ticks()) == moves.sum(move => move.length.ticks)
  }
}

test "without glue, a skeleton has at most one note for each region" (
  moves: List<Move>,
  bars: Bars,
) {
  levels = soak(wander(moves.map(move => Move { ..move, is_glued: false }), bars))
  regions = levels[levels.size - 1].stamps.map(stamp => stamp.region)
  expect Set.of(regions).size == regions.size
}

test "the last note outlasts its downbeat, even if a rest stays after it" {
  ending = each("C4:4 r:4", "C4:4 r:4!", "C4:2 | r:1")
  expect sketches("4/4 (C) E4:2 {ending}").last()?.starts_with("C") == true
}

test "with a key, a cadence's notes don't pass" {
  expect sketches("4/4 key=C (C) E4:2 (G7) D4:2 (C) C4:1") == ["E8 D8 C16"]
  expect sketches("4/4 (C) E4:2 (G7) D4:2; (C) C4:1") == ["E8 D8 C16", "E16 C16"]
}

test "the approach note outlasts a firmer one, unless glue makes that the approach note" {
  expect sketches("4/4 key=C (C) E4:1 (G7) G4:2 F4:4 D4:4 (C) C4:1")[1..]
    == ["E16 G12 D4 C16", "E16 D16 C16"]
  expect sketches("4/4 key=C (C) E4:1 (G7) G4:2! F4:4 D4:4 (C) C4:1").last() == "E16 G16 C16"
}

expect sketches("4/4 key=C (C) E4:2! G4:4 C4:4").last() == "E12 C4"
