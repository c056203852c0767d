import ../music/tune { Span, Tune }
import ./level { Level }

// A chord washes out once every note that was written over it has left. The chord before it then
// holds on, along with the note that has covered the gap.
pub fn without_washed_chords(tune: Tune, level: Level) -> Tune {
  claim never panics
  claim identical(result, Tune { ..tune, chords: result.chords })
  claim every start, chord in result.chords { tune.chords.get(start) == chord }

  // A note that's still stuck keeps every chord that it was written over, for as long as it lasted.
  spec written = tune.spans()
  claim every note in written {
    every tick in note.start..note.end {
      if level.has(note.id) { result.chord_at(tick) == tune.chord_at(tick) }
    }
  }

  // A chord stays just as long as one of its notes does.
  claim every start, _ in tune.chords {
    result.chords.has(start)
      == any note in written { level.has(note.id) and sounds_over(tune, note, start) }
  }

  stuck = tune.spans().filter(note => level.has(note.id))

  // Each of these runs from the start of a note's first chord to the end of that note.
  reaches = stuck.map(note => (tune.latest_change(note.start) else note.start, note.end))
  var washed = tune
  washed.chords.retain((start, _) => reaches.any(((from, to)) => from <= start < to))
  washed
}

// Whether any part of this note lies over the chord that begins at `start`.
spec fn sounds_over(tune: Tune, note: Span, start: Int) -> Bool {
  tune.latest_change(note.start) == start or note.start < start < note.end
}
