import ./notation { written }

fn step_with_no_key(from: Str, to: Str) -> Direction? {
  pitches = written("4/4 {from}:4 {to}:4").notes.filter_map(note => note.pitch)
  step_between(pitches[0], pitches[1], none)
}

// It goes by spelling, and crosses octaves.
test step_with_no_key {
  "B4", "C5"   => :up
  "E4", "D4"   => :down
  "F4", "F#4"  => :up
  "F4", "G#4"  => :up
  "F4", "Ab4"  => none
  "A#4", "C5"  => :up
  "C4", "D5"   => none
  "G#4", "Ab4" => none
}
