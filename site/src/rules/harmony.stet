import ../music/tune { Tune }
import ./level { Level }

// A chord washes out once every note that was written over it has left. The chord before it then
// holds on, along with the note that has covered the gap.
pub fn without_washed_chords(tune: Tune, level: Level) -> Tune {
  var notes_left = Map<Int, Int>()
  for stamp in Level.dry(tune).stamps {
    chord_start = tune.latest_change(stamp.start) else continue
    notes_left.get_or_insert(chord_start, 0) += if level.has(stamp.id) { 1 } else { 0 }
  }

  var washed = tune
  washed.chords.retain((start, _) => notes_left.get(start) != 0)
  washed
}
