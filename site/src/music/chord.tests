import ./pitch { twelve_names }

fn notes_of(chord: Chord) -> Text {
  names = twelve_names(:flat).filter(name => chord.has(Pitch { name, octave: 4 }))
  names.map(name => name.label()).join(" ")
}

test "each kind of chord on G has its own notes" {
  notes = Quality.all.map(quality => notes_of(Chord { root: Name { letter: :g }, quality }))
  expect notes == ["D G B", "D G B♭", "D F G B", "D F G B♭", "D G♭ G B", "D♭ G B♭"]
}
