import ../music/tune { Tune }
import ./level { Level, Stamp }

// A chord washes out once every note that was written over it has left. The chord before it then
// holds on, along with the note that has covered the gap.
pub fn without_washed_chords(tune: Tune, level: Level) -> Tune {
  claim identical(result, Tune { ..tune, chords: result.chords })
  claim every start, chord in result.chords { tune.chords.get(start) == chord }
  claim every start, _ in tune.chords {
    result.chords.has(start) == holds_chord(tune, Level.dry(tune).stamps, level, start)
  }

  // A note that's still stuck never loses the chord that it was written over.
  claim every stamp in Level.dry(tune).stamps {
    if level.has(stamp.id) { result.chord_at(stamp.start) == stamp.chord }
  }

  var notes_left = Map<Int, Int>()
  written = Level.dry(tune).stamps
  for at, stamp in written {
    invariant every start, count in notes_left {
      count >= 0
        and (count > 0)
          == any it in written[..at] { tune.latest_change(it.start) == start and level.has(it.id) }
    }

    invariant every start, _ in tune.chords {
      notes_left.has(start) == any it in written[..at] { tune.latest_change(it.start) == start }
    }

    chord_start = tune.latest_change(stamp.start) else continue
    notes_left.get_or_insert(chord_start, 0) += if level.has(stamp.id) { 1 } else { 0 }
  }

  var washed = tune
  washed.chords.retain((start, _) => notes_left.get(start) != 0)
  washed
}

// Whether the chord at `start` still has one of its notes, or never had any.
spec fn holds_chord(tune: Tune, written: [Stamp], level: Level, start: Int) -> Bool {
  (any stamp in written {
    tune.latest_change(stamp.start) == start and level.has(stamp.id)
  }) or every stamp in written { tune.latest_change(stamp.start) != start }
}
