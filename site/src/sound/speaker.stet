import ./score { Part, Tone }

// Where sound goes. It's a port so that tests can listen.
pub port Speaker {
  // Seconds on the speaker's own clock, which the other operations go by.
  now() -> F64
  play(tone: Tone, start: F64, seconds: F64)

  // Ends the tones that this part has been given so far.
  damp(part: Part, at: F64)

  // Silences everything, including what hasn't started yet.
  hush()
}
