import ../music/tune { Tune }
import ./level { Level, Stamp }

// A chord washes out once every note that was written over it has left. The chord before it then
// holds on, along with the note that has covered the gap.
pub fn without_washed_chords(tune: Tune, level: Level) -> Tune {
  claim identical(result, Tune { ..tune, chords: result.chords })
  claim every start, chord in result.chords { tune.chords.get(start) == chord }

  // A note that's still stuck keeps every chord that it was written over, for as long as it lasted.
  spec dry = Level.dry(tune).stamps
  claim every stamp in dry {
    every tick in stamp.start..stamp.end {
      if level.has(stamp.id) { result.chord_at(tick) == tune.chord_at(tick) }
    }
  }

  // A chord stays just as long as one of its notes does.
  claim every start, _ in tune.chords {
    result.chords.has(start)
      == any stamp in dry { level.has(stamp.id) and sounds_over(tune, stamp, start) }
  }

  var notes_left = Map<Int, Int>()
  written = Level.dry(tune).stamps
  for at, stamp in written {
    invariant every start, count in notes_left {
      count >= 0
        and (count > 0)
          == any it in written[..at] { tune.latest_change(it.start) == start and level.has(it.id) }
    }

    invariant every start, _ in tune.chords {
      notes_left.has(start) == any it in written[..at] { tune.latest_change(it.start) == start }
    }

    chord_start = tune.latest_change(stamp.start) else continue
    notes_left.get_or_insert(chord_start, 0) += if level.has(stamp.id) { 1 } else { 0 }
  }

  var washed = tune
  washed.chords.retain((start, _) => notes_left.get(start) != 0)
  washed
}

// Whether any part of this written stamp lies over the chord that begins at `start`.
spec fn sounds_over(tune: Tune, stamp: Stamp, start: Int) -> Bool {
  tune.latest_change(stamp.start) == start or stamp.start < start < stamp.end
}
