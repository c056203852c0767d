// What Clear and "Restore the original" do to a tune, and what that would cost.
import ../music/samples { Choice }
import ../music/tune { Tune }

pub table Erasure | question: Str           | yes: Str {
  clear           | "Clear this envelope?"  | "Clear it"
  restore         | "Restore the original?" | "Restore it"
}

pub fn erased(how: Erasure, choice: Choice, tune: Tune) -> Tune {
  match how {
    :clear => Tune { ..tune, notes: [], chords: Map() }
    :restore => choice.original()
  }
}

// Whether this envelope holds anything that the page didn't come with.
pub fn has_work(choice: Choice, tune: Tune) -> Bool {
  is_empty = tune.notes.is_empty() and tune.chords.is_empty()
  not is_empty and not tune.matches_but_for_tempo(choice.original())
}

// Says what would be lost from a tune that has work in it.
pub fn loss(how: Erasure, tune: Tune) -> Text {
  counts = [(tune.notes.size, "stamp"), (tune.chords.size, "chord")].filter(it => it.0 > 0)
  contents = counts.map(((count, noun)) => count.with_noun(noun, "{noun}s")).join(" and ")
  glue = if tune.notes.any(note => note.is_glued) { ", glue and all" } else { "" }
  match how {
    :clear => "Its {contents} would be lost{glue}."
    :restore => "Your changes to this tune would be lost{glue}."
  }
}
