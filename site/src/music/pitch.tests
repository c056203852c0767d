expect Pitch { name: Name { letter: :c }, octave: 4 }.midi() == 60
expect Pitch { name: Name { letter: :c, accidental: :flat }, octave: 5 }.midi() == 71

test "the black keys are spelled either way" {
  expect twelve_names(:sharp).map(name => name.label()).join(" ") == "C C♯ D D♯ E F F♯ G G♯ A A♯ B"
  expect twelve_names(:flat).map(name => name.label()).join(" ") == "C D♭ D E♭ E F G♭ G A♭ A B♭ B"
}
