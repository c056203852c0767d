// What holds a loosened note down, though it has no grip.
import ./level { Level }
import ./passing { connected_by, is_passing }

// The position of the note that stays because its whole first region is loosened. It's none if
// any note there isn't, or is a cadence note.
pub fn opening_of(level: Level) -> Size? {
  claim if result is some(at) { at < level.stamps.size }
  claim every at in 0..level.stamps.size { (result == at) == is_opening(level, at) }

  // There's always one if it's needed, since the first note never passes.
  claim if result is none and level.stamps.size > 0 and level.stamps[0].counts_as_loosened() {
    any at, stamp in level.stamps {
      is_in_first_region(level, at) and not stamp.counts_as_loosened()
    }
  }

  var opening: Size? = none
  for at, stamp in level.stamps {
    invariant if opening is some(it) { it < at and could_open(level, it) }
    invariant every seen in 0..at {
      if is_in_first_region(level, seen) { level.stamps[seen].counts_as_loosened() }
    }

    invariant every seen in 0..at {
      if could_open(level, seen) { opening is some(it) and opens_as_well(level, it, seen) }
    }

    if stamp.region != level.stamps[0].region { break }
    if stamp.is_cadence_note() { return none }
    if stamp.note.pitch is none { continue }
    if not stamp.note.is_loosened { return none }

    // A passing note has to leave before the notes that it connects, whatever its points.
    if is_passing(level, at) { continue }
    if opening is some(it) and stamp.dry_points <= level.stamps[it].dry_points { continue }
    opening = at
  }

  opening
}

pub spec fn is_opening(level: Level, at: Size) -> Bool {
  could_open(level, at) and every other, stamp in level.stamps {
    if is_in_first_region(level, other) {
      stamp.counts_as_loosened() and (is_passing(level, other) or opens_as_well(level, at, other))
    }
  }
}

// A rest doesn't count.
spec fn is_in_first_region(level: Level, at: Size) -> Bool {
  stamp = level.stamps[at]
  stamp.region == level.stamps[0].region
    and (stamp.note.pitch is not none or stamp.is_cadence_note())
}

spec fn could_open(level: Level, at: Size) -> Bool {
  is_in_first_region(level, at) and not is_passing(level, at)
}

// A tie only counts for the earlier note.
spec fn opens_as_well(level: Level, at: Size, other: Size) -> Bool {
  (own, rival) = (level.stamps[at].dry_points, level.stamps[other].dry_points)
  own > rival or (own == rival and at <= other)
}

// Whether this is one of the two notes that a passing note connects, and that isn't glued.
pub fn waits_for_passing_note(level: Level, at: Size) -> Bool {
  require at < level.stamps.size
  claim result == is_connected(level, at)

  if is_passing(level, at) { return false }
  for later in at + 1..level.stamps.size {
    if not is_passing(level, later) { break }
    if not level.stamps[later].note.is_glued { return true }
  }

  for earlier in reverse 0..at {
    if not is_passing(level, earlier) { break }
    if not level.stamps[earlier].note.is_glued { return true }
  }

  false
}

pub spec fn is_connected(level: Level, at: Size) -> Bool {
  any other, stamp in level.stamps {
    is_passing(level, other)
      and not stamp.note.is_glued
      and (connected_by(level, other).0 == at or connected_by(level, other).1 == at)
  }
}
