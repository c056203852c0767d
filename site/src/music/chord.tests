import ./pitch { twelve_names }

fn spell(chord: Chord) -> Text {
  names = twelve_names(:flat).filter(name => chord.has(Pitch { name, octave: 4 }))
  names.map(name => name.label()).join(" ")
}

test "each kind of chord on G has its own notes" {
  spelled = Quality.all.map(quality => spell(Chord { root: Name { letter: :g }, quality }))
  expect spelled == ["D G B", "D G B♭", "D F G B", "D F G B♭", "D G♭ G B", "D♭ G B♭"]
}
