// Which notes merely pass, and what they connect. Notes are named by their positions in a level.
import ../music/step { Direction, step_between }
import ./level { Level }
import ./strength { clashes, strength_of }

// The step from this note to the next. It's none for a leap, a repeat, a rest or the tune's end.
pub fn step_after(level: Level, at: Int) -> Direction? {
  from = try level.stamps.get(at)?.note.pitch
  step_between(from, try level.stamps.get(at + 1)?.note.pitch, level.key)
}

pub fn is_stepped_through(level: Level, at: Int) -> Bool {
  step_after(level, at) is some(direction) and step_after(level, at - 1) == direction
}

// A note passes if the tune steps through it in one direction, and it's weaker than the notes on
// both sides. If it clashes with its chord, one side will do, so that two can pass in a row. A
// cadence note never does.
pub fn is_passing(level: Level, at: Size) -> Bool {
  claim if result {
    0 < at < level.stamps.size - 1
      and is_stepped_through(level, at)
      and not level.stamps[at].is_cadence_note()
  }

  if not is_stepped_through(level, at) or level.stamps[at].is_cadence_note() { return false }
  own = strength_of(level, at).total()
  (before, after) = (strength_of(level, at - 1).total(), strength_of(level, at + 1).total())
  if clashes(level.stamps[at]) and own < max(before, after) { return true }

  // A tie counts in a run of even notes, but not in a slow scale that has a bar for each.
  beside = min(before, after)
  own < beside or (own == beside and has_company(level, at))
}

fn has_company(level: Level, at: Size) -> Bool {
  region = level.stamps[at].region
  level.stamps[at - 1].region == region or level.stamps[at + 1].region == region
}

// The two notes that a passing note connects. Several in a row connect the same two.
pub fn connected_by(level: Level, at: Size) -> (Size, Size) {
  require is_passing(level, at)
  claim connects(level, result.0, at, result.1)
  claim terminates
  claim never panics

  // Other claims need this to return, and `stet prove --fresh` can't see that without these steps.
  var from: Size = at - 1, to: Size = at + 1
  while is_passing(level, from) {
    // This ends, since the first note never passes.
    invariant from < at
    decreases from

    from -= 1
  }

  while is_passing(level, to) {
    // Nor does the last.
    invariant at < to < level.stamps.size
    decreases level.stamps.size - to

    to += 1
  }

  (from, to)
}

pub spec fn connects(level: Level, from: Size, at: Size, to: Size) -> Bool {
  from < at < to < level.stamps.size
    and not is_passing(level, from)
    and not is_passing(level, to)
    and every between in from + 1..to { is_passing(level, between) }
}

// However the points are tuned, these textbook cases have to be recognized.
pub proof fn textbook_cases_pass(level: Level, at: Size) {
  require 0 < at < level.stamps.size - 1 and is_stepped_through(level, at)
  require not level.stamps[at].is_cadence_note()

  spec stamps = level.stamps
  spec own = strength_of(level, at).total()
  claim if clashes(stamps[at]) and not clashes(stamps[at - 1]) and not clashes(stamps[at + 1]) {
    connects(level, at - 1, at, at + 1)
  }

  claim if own < strength_of(level, at - 1).total() and own < strength_of(level, at + 1).total() {
    is_passing(level, at)
  }

  // Two clashes in a row, as in G A B C over a C chord.
  claim if clashes(stamps[at]) and not (clashes(stamps[at - 1]) and clashes(stamps[at + 1])) {
    is_passing(level, at)
  }

  // In an even scale, a note passes unless it has its bar or its chord to itself.
  spec is_alone = every other, stamp in stamps { other == at or stamp.region != stamps[at].region }
  spec weaker_side = min(strength_of(level, at - 1).total(), strength_of(level, at + 1).total())
  claim if own == weaker_side and not clashes(stamps[at]) { is_passing(level, at) != is_alone }
}

// However steps are judged, a note that passes lies between its neighbors in pitch. Unless it
// clashes, it's also no stronger than either.
pub proof fn only_go_betweens_pass(level: Level, at: Size) {
  require is_passing(level, at)

  spec stamps = level.stamps
  spec own = strength_of(level, at).total()
  claim stamps[at - 1].note.pitch is some(from)
    and stamps[at].note.pitch is some(pitch)
    and stamps[at + 1].note.pitch is some(to)
    and (from.midi() < pitch.midi() < to.midi() or to.midi() < pitch.midi() < from.midi())
  claim clashes(stamps[at])
    or (own <= strength_of(level, at - 1).total() and own <= strength_of(level, at + 1).total())
}

// Clash or no clash, a note is never said to merely pass between two that are both weaker.
pub proof fn passes_by_a_note_as_strong(level: Level, from: Size, at: Size, to: Size) {
  require connects(level, from, at, to)

  spec own = strength_of(level, at).total()
  claim own <= strength_of(level, from).total() or own <= strength_of(level, to).total()

  growth_goes_on(level, from, at, to)
}

// Once the notes of a run have begun to grow stronger, they go on doing so.
proof fn growth_goes_on(level: Level, from: Size, at: Size, to: Size) {
  require from < at <= to < level.stamps.size
  require every between in from + 1..to { is_passing(level, between) }

  spec own = strength_of(level, at).total()
  spec last = strength_of(level, to).total()
  claim if own > strength_of(level, from).total() {
    own <= last and strength_of(level, to - 1).total() < last
  }

  decreases to

  if to > from + 1 { growth_goes_on(level, from, min(at, to - 1), to - 1) }
}
