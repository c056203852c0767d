import ../music/notation { written }
import ../rules/harmony { without_washed_chords }
import ../rules/soak { soak }

const cadence = written("4/4 (C) C4:2. (G7) D4:4 | (Am) E4:1 | E4:4")

fn left_of(played: Tune, tick: Int) -> Text {
  accompaniment_from(played, tick).map(tone => "{tone.midi}x{tone.ticks}").join(" ")
}

test "a chord lasts until the next change, the bar line or the end of the tune" {
  expect left_of(cadence, 0) == "48x12 60x12 52x12 55x12"
  expect left_of(cadence, 4) == "48x8 60x8 52x8 55x8"
  expect left_of(cadence, 12) == "43x4 55x4 59x4 62x4 53x4"
  expect left_of(cadence, 32) == "45x4 57x4 60x4 52x4"
}

test "a passing note's own chord leaves with it" {
  washed = without_washed_chords(cadence, soak(cadence)[1])
  expect left_of(washed, 0) == "48x16 60x16 52x16 55x16"
  expect left_of(washed, 12) == "48x4 60x4 52x4 55x4"
}

test "a chord that changes under a held note stays" {
  held = written("4/4 (C) (Am+8) C4:1")
  expect without_washed_chords(held, Level.dry(held)) == held
}

test "only a floating note echoes, and only once" {
  levels = soak(cadence)
  expect [0, 12, 13].map(tick => echo_at(levels[0], levels[1], tick)?.midi) == [none, 62, none]
}

expect Tone { voice: :melody, midi: 60, ticks: 1 }.hertz().to_fixed(2) == "261.63"
