// Names what a note is doing, in a theory class's terms. This explains a verdict and never changes
// one.
import ./grip { is_main, main_note_of }
import ./level { Level, Stamp }
import ./passing { connected_by, connects, is_passing, step_after }
import ./strength { clashes, strength_of }

pub table Figure      | title: Str {
  rest                | "Rest"
  passing             | "Passing note"
  loosened            | "Loosened note"
  neighbor            | "Neighbor note"
  suspension          | "Suspension"
  anticipation        | "Anticipation"
  appoggiatura        | "Appoggiatura"
  incomplete_neighbor | "Incomplete neighbor"
  escape              | "Escape note"
  outsider            | "Non-chord note"
  repeat              | "Repeated note"
  chord_note          | "Lesser chord note"
  lesser              | "Lesser note"
  main                | "Main note"
  approach            | "Approach note"
  closing             | "Closing note"
}

pub fn figure_of(level: Level, at: Size) -> Figure {
  require at < level.stamps.size

  stamp = level.stamps[at]
  if stamp.note.pitch is none { return :rest }
  if stamp.is_cadence_note() {
    return if stamp.is_closing() { :closing } else { :approach }
  }

  if is_passing(level, at) { return :passing }
  if stamp.note.is_loosened { return :loosened }
  if main_note_of(level, at) == at { return :main }
  if is_neighbor(level, at) { return :neighbor }
  if clashes(stamp) { return dissonance(level, at) }
  if sound_alike(level, at - 1, at) { return :repeat }
  if stamp.chord is none { :lesser } else { :chord_note }
}

fn is_neighbor(level: Level, at: Size) -> Bool {
  if step_after(level, at) is none or not sound_alike(level, at - 1, at + 1) { return false }
  beside = max(strength_of(level, at - 1).total(), strength_of(level, at + 1).total())
  strength_of(level, at).total() < beside
}

fn dissonance(level: Level, at: Size) -> Figure {
  is_resolved = level.stamps.get(at + 1) is some(next) and not clashes(next)
  if not is_resolved { return :outsider }
  if sound_alike(level, at, at + 1) { return :anticipation }
  if step_after(level, at) is none {
    steps_out = step_after(level, at - 1) is not none and is_in_chord(level.stamps[at - 1])
    return if steps_out { :escape } else { :outsider }
  }

  if sound_alike(level, at - 1, at) and is_in_chord(level.stamps[at - 1]) { return :suspension }
  is_accented = strength_of(level, at).place > strength_of(level, at + 1).place
  if is_accented { :appoggiatura } else { :incomplete_neighbor }
}

fn is_in_chord(stamp: Stamp) -> Bool { stamp.chord is not none and not clashes(stamp) }

fn sound_alike(level: Level, first: Int, second: Int) -> Bool {
  midi = level.stamps.get(first)?.note.pitch?.midi() else return false
  level.stamps.get(second)?.note.pitch?.midi() == midi
}

// The positions of the notes that this one decorates or gives way to.
pub fn served_by(level: Level, at: Size) -> List<Size> {
  require at < level.stamps.size
  claim every other in result { other != at and other < level.stamps.size }
  claim is_true_of(figure_of(level, at), level, at, result)

  match figure_of(level, at) {
    :rest | :loosened | :main | :approach | :closing => []
    :passing => {
      (from, to) = connected_by(level, at)
      [from, to]
    }
    :neighbor => [at - 1, at + 1]
    :suspension | :anticipation | :appoggiatura | :incomplete_neighbor => [at + 1]
    :escape | :repeat => [at - 1]
    :outsider | :chord_note | :lesser => [main_note_of(level, at)]
  }
}

// Whether all that a verdict's story says about this figure is so.
spec fn is_true_of(figure: Figure, level: Level, at: Size, served: [Size]) -> Bool {
  stamps = level.stamps
  is_outside = clashes(stamps[at])
  names_previous = served.size == 1 and served[0] == at - 1
  names_next = served.size == 1 and served[0] == at + 1
  names_main =
    served.size == 1 and is_main(level, served[0]) and stamps[served[0]].region == stamps[at].region
  resolves = is_outside and names_next and not clashes(stamps[at + 1])
  resolves_by_step = resolves and step_after(level, at) is not none
  match figure {
    :rest => served.is_empty() and stamps[at].note.pitch is none
    :loosened => served.is_empty() and stamps[at].counts_as_loosened()
    :main => served.is_empty() and is_main(level, at)
    :approach => served.is_empty() and stamps[at].role is some(:approach(_))
    :closing => served.is_empty() and stamps[at].is_closing()
    :passing => served.size == 2 and connects(level, served[0], at, served[1])
    :neighbor => served.size == 2
      and served[0] == at - 1
      and served[1] == at + 1
      and step_after(level, at) is not none
      and sound_alike(level, at - 1, at + 1)
    :suspension => resolves_by_step
      and sound_alike(level, at - 1, at)
      and stamps[at - 1].chord is not none
      and not clashes(stamps[at - 1])
    :anticipation => resolves and sound_alike(level, at, at + 1)
    :appoggiatura =>
      resolves_by_step and strength_of(level, at).place > strength_of(level, at + 1).place
    :incomplete_neighbor => resolves_by_step
    :escape => is_outside
      and names_previous
      and not clashes(stamps[at - 1])
      and step_after(level, at - 1) is not none
      and step_after(level, at) is none
    :repeat => names_previous and sound_alike(level, at - 1, at)
    :outsider => names_main and is_outside
    :chord_note => names_main and stamps[at].chord is not none and not is_outside
    :lesser => names_main and stamps[at].chord is none
  }
}
