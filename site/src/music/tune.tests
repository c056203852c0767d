import ./pitch { Name }

test "a chord lasts until the next, in whatever order they were entered" {
  var tune = Tune {}
  tune.chords[24] = Chord { root: Name { letter: :g } }
  tune.chords[4] = Chord { root: Name { letter: :c } }
  ticks = [3, 4, 23, 24, 40]
  expect ticks.map(tick => tune.chord_at(tick)?.label() else "-") == ["-", "C", "C", "G", "G"]
  expect ticks.map(tick => tune.region_at(tick)) == [0, 4, 16, 24, 32]
}
