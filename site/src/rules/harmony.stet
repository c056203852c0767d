import ../music/tune { Tune }
import ./level { Level }

// A chord washes out once every note that was written over it has left. The chord before it then
// holds on, along with the note that has covered the gap.
pub fn without_washed_chords(tune: Tune, level: Level) -> Tune {
  written = Level.dry(tune).stamps
  var washed = tune
  washed.chords.retain((start, _) => {
    over_it = written.filter(stamp => tune.latest_change(stamp.start) == start)
    over_it.is_empty() or over_it.any(stamp => level.has(stamp.id))
  })

  washed
}
