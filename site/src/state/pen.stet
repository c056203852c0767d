// Writing on the envelope. A new stamp goes in front of the selected one, or else at the end.
import widgets/dialog
import widgets/toasts
import ../music/chord { Chord }
import ../music/editing { nearest_pitch, resized, transposed }
import ../music/pitch { Accidental, Letter, Name, Pitch }
import ../music/rhythm { Bars, Length }
import ../music/scale { Key }
import ../music/tune { Note, Tune, max_notes }
import ../rules/erasure { Erasure, erased, has_work, loss }
import ./desk
import ./player

pub var length = Length.quarter
pub var spelling = Accidental.sharp

pub live cursor = desk.selected else desk.tune.notes.size

// The stamp that an edit applies to, which is the selected one or else the last.
pub live target: Size? = if desk.selected is none {
  Size.of(desk.tune.notes.size - 1)
} else {
  desk.selected
}

pub table Nudge | label: Str {
  higher        | "Higher"
  lower         | "Lower"
  shorter       | "Shorter"
  longer        | "Longer"
}

pub fn set_length(wanted: Length) { @length = wanted }
pub fn set_spelling(wanted: Accidental) { @spelling = wanted }

pub fn add(pitch: Pitch?) {
  if desk.tune.notes.size >= max_notes {
    return toasts.show("An envelope holds {max_notes} stamps at most.")
  }

  var edited = desk.tune
  edited.notes.insert(@cursor, Note { pitch, length: @length })
  desk.rewrite(edited, then_select: @cursor + 1)
  player.audition(pitch)
}

pub fn add_nearest(letter: Letter) {
  add(nearest_pitch(Name { letter }, desk.tune.notes[..@cursor]))
}

pub fn remove() {
  id = @target else return
  var edited = desk.tune
  _ = edited.notes.remove(id)
  desk.rewrite(edited, then_select: id)
}

// What the target would become. It's none if the nudge isn't possible.
pub fn nudged(how: Nudge) -> Note? {
  note = desk.tune.notes[try @target]
  match how {
    :higher => transposed(note, 1, @spelling)
    :lower => transposed(note, -1, @spelling)
    :shorter => resized(note, -1)
    :longer => resized(note, 1)
  }
}

pub fn nudge(how: Nudge) {
  (some(id), some(note)) = (@target, nudged(how)) else return
  var edited = desk.tune
  edited.notes[id] = note
  desk.rewrite(edited, then_select: desk.selected)
  player.audition(note.pitch)
}

pub fn set_chord(tick: Int, chord: Chord?) {
  var edited = desk.tune
  if chord is some(chosen) {
    edited.chords[tick] = chosen
    player.audition_chord(chosen)
  } else {
    _ = edited.chords.swap_remove(tick)
  }

  desk.rewrite(edited)
}

pub fn set_bars(bars: Bars) { desk.rewrite(Tune { ..desk.tune, bars }) }

pub fn set_key(key: Key?) { desk.rewrite(Tune { ..desk.tune, key }) }

pub action erase(how: Erasure) {
  skip if running

  if has_work(desk.choice, desk.tune) {
    is_agreed = await dialog.confirm(
      how.question,
      detail: loss(how, desk.tune),
      accept: how.yes,
      decline: "Keep mine",
      is_destructive: true,
    )
    if not is_agreed { return }
  }

  desk.rewrite(erased(how, desk.choice, desk.tune))
}

// Another tab or a link can replace the tune while the question is open. A yes would then erase one
// that nobody was asked about.
task withdraw_question {
  restart on desk.choice, desk.tune.notes, desk.tune.chords, desk.tune.bars, desk.tune.key

  erase.stop()
}
