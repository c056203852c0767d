import ../music/tune { Tune }
import ./level { Level, Stamp }
import ./placement { placements_in }

// A chord washes out once every note that was written over it has left. The chord before it then
// holds on, along with the note that has covered the gap.
pub fn without_washed_chords(tune: Tune, level: Level) -> Tune {
  claim never panics
  claim identical(result, Tune { ..tune, chords: result.chords })
  claim every start, chord in result.chords { tune.chords.get(start) == chord }

  // A note that's still stuck keeps every chord that it was written over, for as long as it lasted.
  spec dry = Level.dry(tune).stamps
  claim every stamp in dry {
    every tick in stamp.start..stamp.end {
      if level.has(stamp.id) { result.chord_at(tick) == tune.chord_at(tick) }
    }
  }

  // A chord stays just as long as one of its notes does.
  claim every start, _ in tune.chords {
    result.chords.has(start)
      == any stamp in dry { level.has(stamp.id) and sounds_over(tune, stamp, start) }
  }

  stuck = placements_in(tune).filter(placement => level.has(placement.id))

  // Each of these runs from the start of a note's first chord to the end of that note.
  spans = stuck.map(it => (tune.latest_change(it.start) else it.start, it.end))
  var washed = tune
  washed.chords.retain((start, _) => spans.any(((from, to)) => from <= start < to))
  washed
}

// Whether any part of this written stamp lies over the chord that begins at `start`.
spec fn sounds_over(tune: Tune, stamp: Stamp, start: Int) -> Bool {
  tune.latest_change(stamp.start) == start or stamp.start < start < stamp.end
}
