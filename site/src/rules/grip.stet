// How firmly each note is stuck, and which ones the next rise of the water takes.
import ./level { Level, Stamp }
import ./loosening { is_connected, is_opening, opening_of, waits_for_passing_note }
import ./passing { is_passing }
import ./strength { strength_of }

// A passing note leaves before the notes it connects, since only a loosened note is as loose, and
// that waits for it.
pub fn grip_of(level: Level, at: Size) -> Int {
  require at < level.stamps.size
  claim result >= 0
    and (result == 0) == (is_passing(level, at) or level.stamps[at].counts_as_loosened())

  if level.stamps[at].counts_as_loosened() or is_passing(level, at) { return 0 }
  if level.stamps[at].note.pitch is none { return 1 }
  strength_of(level, at).total()
}

// The note that stands for this one's region: the firmest of those with the highest priority.
// The earliest wins a tie.
pub fn main_note_of(level: Level, at: Size) -> Size {
  require at < level.stamps.size
  claim result < level.stamps.size and level.stamps[result].region == level.stamps[at].region
  claim is_main(level, result)

  var main = at, best = (0, -1)
  for other, stamp in level.stamps {
    invariant (best == (0, -1) and other <= at)
      or (main < other and best == (priority(level, main), grip_of(level, main)))
    invariant every seen in 0..other {
      if level.stamps[seen].region == level.stamps[at].region {
        best.1 >= 0 and (seen == main or outranks(level, main, seen))
      }
    }

    if stamp.region != level.stamps[at].region { continue }
    rank = (priority(level, other), grip_of(level, other))
    if rank > best { (main, best) = (other, rank) }
  }

  main
}

// A glued rest gets no priority, or it would silence its whole bar.
fn priority(level: Level, at: Size) -> Int {
  stamp = level.stamps[at]
  if stamp.note.is_glued and stamp.note.pitch is not none { return 2 }
  opens = stamp.counts_as_loosened() and opening_of(level) == at
  if stamp.is_cadence_note() or opens { 1 } else { 0 }
}

// Whether this stamp comes ahead of every other in its region.
pub spec fn is_main(level: Level, at: Size) -> Bool {
  every other, stamp in level.stamps {
    if other != at and stamp.region == level.stamps[at].region { outranks(level, at, other) }
  }
}

spec fn outranks(level: Level, at: Size, other: Size) -> Bool {
  (stamp, rival) = (level.stamps[at], level.stamps[other])
  if is_glued_note(stamp) != is_glued_note(rival) { return is_glued_note(stamp) }
  if not is_glued_note(stamp) and stamp.is_cadence_note() != rival.is_cadence_note() {
    return stamp.is_cadence_note()
  }

  if is_opening(level, at) != is_opening(level, other) { return is_opening(level, at) }
  if grip_of(level, at) == grip_of(level, other) { return at < other }
  grip_of(level, at) > grip_of(level, other)
}

spec fn is_glued_note(stamp: Stamp) -> Bool { stamp.note.is_glued and stamp.note.pitch is not none }

// Whether water could lift this note at all. When none can be lifted, what's left is the skeleton.
pub fn can_lift(level: Level, at: Size) -> Bool {
  require at < level.stamps.size
  claim result == not is_anchored(level, at)

  if level.stamps[at].note.is_glued or level.stamps[at].is_cadence_note() { return false }
  if level.stamps[at].counts_as_loosened() {
    return opening_of(level) != at and not waits_for_passing_note(level, at)
  }

  is_passing(level, at) or main_note_of(level, at) != at
}

// Whether this stamp is glued, is a cadence note, or is a main note that doesn't pass. A loosened
// note has to be the opening, or be waiting for a passing note.
pub spec fn is_anchored(level: Level, at: Size) -> Bool {
  if level.stamps[at].counts_as_loosened() {
    return is_opening(level, at) or is_connected(level, at)
  }

  level.stamps[at].note.is_glued
    or level.stamps[at].is_cadence_note()
    or (is_main(level, at) and not is_passing(level, at))
}

// The grip of the notes that will leave next, or none for a skeleton.
pub fn loosest_grip(level: Level) -> Int? {
  claim every at in 0..level.stamps.size {
    if can_lift(level, at) {
      result is some(loosest) and 0 <= loosest <= grip_of(level, at)
    }
  }

  claim if result is some(loosest) {
    any at in 0..level.stamps.size { can_lift(level, at) and grip_of(level, at) == loosest }
  }

  var loosest: Int? = none
  for at in 0..level.stamps.size {
    if not can_lift(level, at) { continue }
    grip = grip_of(level, at)
    loosest = min(loosest else grip, grip)
  }

  loosest
}
