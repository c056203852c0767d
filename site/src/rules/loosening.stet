// What holds a loosened note down, though it has no grip.
import ./level { Level }
import ./passing { is_passing }

// The position of the note that stays because its whole first region is loosened. It's none if
// any note there isn't, or is a cadence note.
pub fn opening_of(level: Level) -> Size? {
  var opening: Size? = none
  for at, stamp in level.stamps {
    if stamp.region != level.stamps[0].region { break }
    if stamp.note.pitch is none { continue }
    if not stamp.is_loose() { return none }

    // A passing note has to leave before the notes that it connects, whatever its points.
    if is_passing(level, at) { continue }
    if opening is some(it) and stamp.dry_points <= level.stamps[it].dry_points { continue }
    opening = at
  }

  opening
}

// Whether this is one of the two notes that a passing note connects, and that isn't glued.
pub fn waits_for_passing_note(level: Level, at: Size) -> Bool {
  require at < level.stamps.size

  if is_passing(level, at) { return false }
  for later in at + 1..level.stamps.size {
    if not is_passing(level, later) { break }
    if not level.stamps[later].note.is_glued { return true }
  }

  for earlier in reverse 0..at {
    if not is_passing(level, earlier) { break }
    if not level.stamps[earlier].note.is_glued { return true }
  }

  false
}
