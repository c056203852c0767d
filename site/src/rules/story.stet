// Says what a note is doing, and which note it gives way to.
import ./figure { figure_of, served_by }
import ./grip { grip_of, main_note_of }
import ./level { Level }
import ./passing { is_passing }

pub fn story(level: Level, at: Size) -> Text {
  require at < level.stamps.size
  claim if figure_of(level, at) is :outsider | :chord_note | :lesser {
    result.ends_with(advantage_over(level, at))
  }

  // Whatever its figure, a note that gives way to a cadence note is told so.
  claim if figure_of(level, at) is not (:rest | :passing) and yields_to_cadence(level, at) {
    result.ends_with(advantage_over(level, at))
  }

  stamp = level.stamps[at]
  served = served_by(level, at).map(other => level.stamps[other].name())
  chord = "the {stamp.chord?.label() else ""} chord"
  cadence = stamp.role?.cadence()?.in_prose else "no cadence"

  // An ornament's sentence is only about the note that it decorates, so another may have to follow.
  ornament = match figure_of(level, at) {
    :rest => return "It's only a breath, so it has hardly any grip."
    :passing if stamp.note.is_loosened =>
      return "You loosened it, and it merely fills in the steps from {served[0]} to {served[1]}."
    :passing => return "It merely fills in the steps from {served[0]} to {served[1]}."
    :loosened => return "You loosened it, so it has no grip."
    :outsider => return "It isn't part of {chord}, and {served[0]} {advantage_over(level, at)}"
    :chord_note => return "It belongs to {chord}, but {served[0]} {advantage_over(level, at)}"
    :lesser => return "It gives way to {served[0]}, which {advantage_over(level, at)}"
    :main if stamp.note.is_glued => return "You chose it to stand for this part of the tune."
    :main => return "Nothing else in its bar and chord is stuck more firmly."
    :approach => return "It approaches its phrase's closing note, in {cadence}."
    :closing => return "It closes its phrase, with {cadence}."
    :neighbor => "It steps away from {served[0]} and comes straight back."
    :suspension => "It hangs on from the chord before, and then gives way to {served[0]}."
    :anticipation => "It sounds the coming {served[0]} early, while {chord} is still playing."
    :appoggiatura => "It leans against {chord} on an accent, and then settles on {served[0]}."
    :incomplete_neighbor => "It slips into {served[0]} from a step outside {chord}."
    :escape => "It steps out of {chord} from {served[0]}, and doesn't step back in."
    :repeat => "It only says {served[0]} again."
  }

  if not yields_to_cadence(level, at) { return ornament }
  main = level.stamps[main_note_of(level, at)]
  "{ornament} The main note here is {main.name()}, which {advantage_over(level, at)}"
}

// Whether a cadence note is preferred to this one, whichever of them is the firmer.
fn yields_to_cadence(level: Level, at: Size) -> Bool {
  require at < level.stamps.size

  stamp = level.stamps[at]
  if stamp.note.is_glued or stamp.note.is_loosened or stamp.is_cadence_note() { return false }
  level.stamps[main_note_of(level, at)].is_cadence_note()
}

// Ends a sentence that says why the region's main note was preferred to this one.
fn advantage_over(level: Level, at: Size) -> Text {
  require at < level.stamps.size
  proved require level.stamps[at].note.pitch is not none and main_note_of(level, at) != at
  proved require not level.stamps[at].note.is_loosened and not is_passing(level, at)

  spec winner = main_note_of(level, at)
  claim match result {
    "holds on more firmly here." => grip_of(level, winner) > grip_of(level, at)
    "holds on just as firmly and comes first." =>
      grip_of(level, winner) == grip_of(level, at) and winner < at
    "has your glue." => level.stamps[winner].note.is_glued and not level.stamps[at].note.is_glued
    "belongs to the cadence." => level.stamps[winner].role?.cadence() is not none
    "closes the phrase." => level.stamps[winner].is_closing()
    else => false
  }

  claim (result is "belongs to the cadence." | "closes the phrase.") == yields_to_cadence(level, at)

  main = main_note_of(level, at)
  if yields_to_cadence(level, at) {
    has_cadence = level.stamps[main].role?.cadence() is not none
    return if has_cadence { "belongs to the cadence." } else { "closes the phrase." }
  }

  if grip_of(level, main) > grip_of(level, at) { return "holds on more firmly here." }
  if level.stamps[main].note.is_glued != level.stamps[at].note.is_glued { return "has your glue." }

  "holds on just as firmly and comes first."
}
