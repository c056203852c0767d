fn at(letter: Letter, octave: Octave, accidental: Accidental = :natural) -> Pitch {
  Pitch { name: Name { letter, accidental }, octave }
}

expect at(:c, 4).midi() == 60
expect at(:c, 5, accidental: :flat).midi() == 71

test "with no key, a step goes by spelling, and crosses octaves" {
  expect at(:b, 4).step_to(at(:c, 5), none) == :up
  expect at(:e, 4).step_to(at(:d, 4), none) == :down
  expect at(:f, 4).step_to(at(:f, 4, accidental: :sharp), none) == :up
  expect at(:f, 4).step_to(at(:g, 4, accidental: :sharp), none) == :up
  expect at(:f, 4).step_to(at(:a, 4, accidental: :flat), none) is none
  expect at(:a, 4, accidental: :sharp).step_to(at(:c, 5), none) == :up
  expect at(:c, 4).step_to(at(:d, 5), none) is none
  expect at(:g, 4, accidental: :sharp).step_to(at(:a, 4, accidental: :flat), none) is none
}

test "the black keys are spelled either way" {
  expect twelve_names(:sharp).map(name => name.label()).join(" ") == "C C♯ D D♯ E F F♯ G G♯ A A♯ B"
  expect twelve_names(:flat).map(name => name.label()).join(" ") == "C D♭ D E♭ E F G♭ G A♭ A B♭ B"
}
