// Names what a note is doing, in a theory class's terms. This explains a verdict and never changes
// one.
import ./grip { leader_of }
import ./level { Level }
import ./passing { connected_by, is_passing, step_after }
import ./strength { clashes, strength_of }

pub table Figure      | title: Str {
  rest                | "Rest"
  passing             | "Passing note"
  neighbor            | "Neighbor note"
  suspension          | "Suspension"
  anticipation        | "Anticipation"
  appoggiatura        | "Appoggiatura"
  incomplete_neighbor | "Incomplete neighbor"
  escape              | "Escape note"
  outsider            | "Non-chord note"
  repeat              | "Repeated note"
  chord_note          | "Lesser chord note"
  lesser              | "Lesser note"
  main                | "Main note"
}

pub fn figure_of(level: Level, at: Size) -> Figure {
  stamp = level.stamps[at]
  if stamp.note.pitch is none { return :rest }
  if is_passing(level, at) { return :passing }
  if leader_of(level, at) == at { return :main }
  if is_neighbor(level, at) { return :neighbor }
  if clashes(stamp) { return dissonance(level, at) }
  if sound_alike(level, at - 1, at) { return :repeat }
  if stamp.chord is none { :lesser } else { :chord_note }
}

fn is_neighbor(level: Level, at: Size) -> Bool {
  if step_after(level, at) is none or not sound_alike(level, at - 1, at + 1) { return false }
  beside = max(strength_of(level, at - 1).total(), strength_of(level, at + 1).total())
  strength_of(level, at).total() < beside
}

fn dissonance(level: Level, at: Size) -> Figure {
  is_resolved = level.stamps.get(at + 1) is some(next) and not clashes(next)
  if not is_resolved { return :outsider }
  if sound_alike(level, at, at + 1) { return :anticipation }
  if step_after(level, at) is none {
    return if step_after(level, at - 1) is none { :outsider } else { :escape }
  }

  if sound_alike(level, at - 1, at) and not clashes(level.stamps[at - 1]) { return :suspension }
  is_accented = strength_of(level, at).place > strength_of(level, at + 1).place
  if is_accented { :appoggiatura } else { :incomplete_neighbor }
}

fn sound_alike(level: Level, first: Int, second: Int) -> Bool {
  midi = level.stamps.get(first)?.note.pitch?.midi() else return false
  level.stamps.get(second)?.note.pitch?.midi() == midi
}

// The positions of the notes that this one decorates or gives way to.
pub fn served_by(level: Level, at: Size) -> List<Size> {
  match figure_of(level, at) {
    :rest | :main => []
    :passing => {
      (from, to) = connected_by(level, at)
      [from, to]
    }
    :neighbor => [at - 1, at + 1]
    :suspension | :anticipation | :appoggiatura | :incomplete_neighbor => [at + 1]
    :escape | :repeat => [at - 1]
    :outsider | :chord_note | :lesser => [leader_of(level, at)]
  }
}
