// Puts the judgment of one stamp into words.
import ../music/rhythm { Length, Place }
import ./figure { Figure, figure_of, served_by }
import ./grip { grip_of }
import ./level { Level, Stamp }
import ./passing { is_passing }
import ./strength { clashes, strength_of }

pub data Reason { key label: Text, points: Int }

pub data Verdict {
  stamp: Stamp,
  figure: Figure,
  // The ids of the stamps that `story` says it serves.
  served: List<Size>,
  story: Text,
  fate: Text,
  reasons: List<Reason>,
  grip: Int,
}

// A stuck stamp is judged as it is at `depth`, and a floating one as it was just before it left.
pub fn verdict_on(levels: [Level], depth: Int, id: Int) -> Verdict? {
  last_stuck = try levels.find_last_where(level => level.has(id))
  level = levels[min(depth, last_stuck)]
  at = try level.stamps.find_where(stamp => stamp.id == id)
  served = served_by(level, at).map(other => level.stamps[other])
  figure = figure_of(level, at)
  Verdict {
    stamp: level.stamps[at],
    figure,
    served: served.map(stamp => stamp.id),
    story: story(figure, level.stamps[at], served.map(name_of)),
    fate: fate(levels, depth, last_stuck, levels[0].stamps[id]),
    reasons: reasons(level, at),
    grip: grip_of(level, at),
  }
}

fn name_of(stamp: Stamp) -> Text { stamp.note.pitch?.label() else "a rest" }

fn story(figure: Figure, stamp: Stamp, served: [Text]) -> Text {
  chord = "the {stamp.chord?.label() else ""} chord"
  match figure {
    :rest => "It's only a breath, so it has hardly any glue."
    :passing => "It merely fills in the steps from {served[0]} to {served[1]}."
    :neighbor => "It steps away from {served[0]} and comes straight back."
    :suspension => "It hangs on from the chord before, and then gives way to {served[0]}."
    :anticipation => "It sounds the coming {served[0]} early, while {chord} is still playing."
    :appoggiatura => "It leans against {chord} on an accent, and then settles on {served[0]}."
    :incomplete_neighbor => "It slips into {served[0]} from a step outside {chord}."
    :escape => "It steps out of {chord} from {served[0]}, and doesn't step back in."
    :outsider => "It isn't part of {chord}, and {served[0]} holds on more firmly here."
    :repeat => "It only says {served[0]} again."
    :chord_note => "It belongs to {chord}, but {served[0]} holds on more firmly here."
    :lesser => "It gives way to {served[0]}, which holds on more firmly here."
    :main if stamp.note.is_glued => "You chose it to stand for this part of the tune."
    :main => "Nothing else in its bar and chord is stuck more firmly."
  }
}

fn fate(levels: [Level], depth: Int, last_stuck: Int, written: Stamp) -> Text {
  if written.note.is_glued {
    return "Your glue holds it down, however deep the water gets."
  }

  if last_stuck == levels.size - 1 { return "It's part of the skeleton." }
  if depth <= last_stuck { return "It will float off at level {last_stuck + 1}." }
  cover = levels[depth].stamp_at(written.start) else panic("a level has no gaps")
  "It floated off at level {last_stuck + 1}, and {name_of(cover)} has taken its place."
}

fn reasons(level: Level, at: Size) -> List<Reason> {
  require at < level.stamps.size
  claim result.sum(reason => reason.points) == grip_of(level, at)

  stamp = level.stamps[at]
  if stamp.note.pitch is none { return [Reason { label: "Is silent", points: 1 }] }
  strength = strength_of(level, at)
  var found: List<Reason> = [
    Reason { label: length_label(stamp), points: strength.length },
    Reason { label: place_label(level.bars.place_at(stamp.start)), points: strength.place },
    Reason { label: chord_label(stamp), points: strength.chord },
  ]

  if strength.ending > 0 {
    found.push(Reason { label: "Ends the tune", points: strength.ending })
  }

  if is_passing(level, at) {
    found.push(Reason { label: "Merely passes", points: -strength.total() })
  }

  found
}

fn length_label(stamp: Stamp) -> Text {
  verb = if stamp.ticks() == stamp.note.length.ticks { "Lasts" } else { "Has grown to" }
  match Length.all.first_where(length => length.ticks == stamp.ticks()) {
    some(:eighth) => "{verb} an eighth note"
    some(length) => "{verb} a {length.label} note"
    none => "{verb} {stamp.ticks()} sixteenths"
  }
}

table place_label(place: Place) -> Str {
  :downbeat => "On the downbeat"
  :middle   => "On the bar's middle beat"
  :beat     => "On a weak beat"
  :offbeat  => "Off the beat"
  :between  => "Between two eighths"
}

fn chord_label(stamp: Stamp) -> Text {
  chord = stamp.chord else return "No chord to clash with"
  if clashes(stamp) { "Outside the {chord.label()} chord" } else { "In the {chord.label()} chord" }
}

// Lists what the rise from `level` to `deeper` lifted, as in "2 neighbor notes and 1 appoggiatura".
pub fn lifted_between(level: Level, deeper: Level) -> Text {
  var counts = Map<Figure, Int>()
  for at, stamp in level.stamps {
    if not deeper.has(stamp.id) { counts.get_or_insert(figure_of(level, at), 0) += 1 }
  }

  var parts = counts.map((figure, count) => {
    noun = figure.title.lower_ascii()
    count.with_noun(noun, "{noun}s")
  })

  last = parts.pop() else return "nothing"
  if parts.is_empty() { last } else { "{parts.join(", ")} and {last}" }
}
