import ../music/notation { written }
import ./soak { soak }

test "each line of the sum is labeled by what earned its points" {
  levels = soak(written("4/4 C4:8. G4:16 C4:4 (F) A4:4. C4:8"))
  sums = [0, 1, 2, 3, 4].map(id => {
    reasons(levels[0], id).map(reason => "{reason.label} {reason.points}").join(", ")
  })

  expect sums == [
    "Lasts a dotted eighth note 2, On the downbeat 5, No chord to clash with 8",
    "Lasts a sixteenth note 1, Between two eighths 1, No chord to clash with 8",
    "Lasts a quarter note 3, On a weak beat 3, No chord to clash with 8",
    "Lasts a dotted quarter note 3, On the bar's middle beat 4, In the F chord 8",
    "Lasts an eighth note 2, Off the beat 2, In the F chord 8, Ends the tune 4",
  ]
}

expect reasons(soak(written("2/4 C4:4 r:16"))[1], 0)[0].label == "Has grown to 5 sixteenths"
