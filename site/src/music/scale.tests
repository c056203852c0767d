import ./notation { written }

fn degrees(text: Str) -> Text {
  tune = written("4/4 {text}")
  tune.notes.filter_map(note => tune.key?.degree_of(try note.pitch?.name).label()).join(" ")
}

test degrees {
  "key=C G#4:4 Ab4:4 B4:4 Bb4:4"  => "♯5 ♭6 7 ♭7"
  "key=F A4:4 A#4:4 Bb4:4 B4:4"   => "3 4 4 ♯4"
  "key=Am G4:4 G#4:4 F#4:4 Ab4:4" => "7 ♯7 ♯6 ♯7"
  "key=D F4:4 Gb4:4 C4:4 C#4:4"   => "♭3 3 ♭7 7"
  "key=C B#4:4 Cb4:4 E#4:4"       => "1 7 4"
  "key=D# Gb4:4 F#4:4"            => "♭♭4 ♭3"
}

fn numerals_in(text: Str) -> Text {
  tune = written("4/4 {text.replace(")", ") r:4")}")
  tune.chords.values().filter_map(chord => tune.key?.numeral_of(chord)).join(" ")
}

test numerals_in {
  "key=C (Cmaj7) (Dm7) (Bdim) (Bb)" => "Imaj7 ii7 vii° ♭VII"
  "key=F (F) (C7) (Dm) (Bb) (A#)"   => "I V7 vi IV IV"
  "key=Am (Am) (G) (Em) (G#dim)"    => "i VII v ♯vii°"
}

test "a degree always tells how its note sounds" (key: Key, name: Name) {
  degree = key.degree_of(name)
  sound = key.tonic.semitone() + key.mode.semitones[degree.number - 1] + degree.shift
  expect (sound - name.semitone()).floor_mod(12) == 0
}

expect Set.of(keys_to_offer(none)).size == 2 * 17
