// Puts the judgment of one stamp into words.
import ../music/rhythm { Bars }
import ./backbone { head_of }
import ./figure { Figure, figure_of, served_by }
import ./grip { grip_of, main_note_of }
import ./level { Level, Stamp }
import ./loosening { waits_for_passing_note }
import ./passing { is_passing }
import ./reasons { Reason, place_label, reasons }
import ./soak { skeleton_depth }

pub data Verdict {
  // The level that the story and the points describe.
  depth: Int,
  stamp: Stamp,
  figure: Figure,
  // The bar that it's judged in, as in "bar 2".
  whereabouts: Text,
  // For a pushed note, how early it comes and what it's judged by.
  timing: Text?,
  // The ids of the stamps that `story` says it serves.
  served: List<Size>,
  story: Text,
  fate: Text,
  reasons: List<Reason>,
  grip: Int,
}

// A stuck stamp is judged as it is at `depth`, and a floating one as it was just before it left.
// Nothing is judged again after the skeleton.
pub fn verdict_on(levels: [Level], depth: Int, id: Int) -> Verdict? {
  require 0 <= depth < levels.size and levels.all(level => level.ticks == levels[0].ticks)
  require if levels.any(level => level.has(id)) { id < levels[0].stamps.size }
  claim never panics

  spec latest = min(depth, skeleton_depth(levels))
  claim every judged, level in levels {
    every at, stamp in level.stamps {
      if stamp.id == id
          and (judged == latest or (judged < latest and is_gone_after(levels, judged, id))) {
        result is some(verdict)
          and verdict.depth == judged
          and verdict.stamp == stamp
          and verdict.figure == figure_of(level, at)
          and verdict.story == story(level, at)
          and verdict.grip == grip_of(level, at)
      }
    }
  }

  claim if result is some(verdict) {
    not verdict.served.has(verdict.stamp.id)
      and verdict.reasons.sum(reason => reason.points) == verdict.grip
  }

  last_stuck = try levels.find_last_where(level => level.has(id))
  judged_depth = min(min(depth, skeleton_depth(levels)), last_stuck)
  level = levels[judged_depth]
  at = try level.position_of(id)
  written = levels[0].stamps[id]
  Verdict {
    depth: judged_depth,
    stamp: level.stamps[at],
    figure: figure_of(level, at),
    whereabouts: whereabouts(level.bars, written),
    timing: timing(level.bars, written),
    served: served_by(level, at).map(other => level.stamps[other].id),
    story: story(level, at),
    fate: fate(levels, depth, last_stuck, written),
    reasons: reasons(level, at),
    grip: grip_of(level, at),
  }
}

spec fn is_gone_after(levels: [Level], depth: Size, id: Int) -> Bool {
  every deeper in depth + 1..levels.size { not levels[deeper].has(id) }
}

fn whereabouts(bars: Bars, written: Stamp) -> Text {
  bar = bars.number_at(written.judged_start())
  if bar == 0 { "the pickup" } else { "bar {bar}" }
}

fn timing(bars: Bars, written: Stamp) -> Text? {
  if written.push == 0 { return none }
  lead = if written.push == 1 { "a sixteenth" } else { "an eighth" }
  bar = whereabouts(bars, written)
  place = place_label(bars.place_at(written.judged_start())).lower_ascii()
  harmony = if written.chord is some(chord) {
    "over the {chord.label()} chord"
  } else {
    "with no chord"
  }

  "It comes {lead} early, so it's judged as if it began in {bar}, {place}, {harmony}."
}

fn story(level: Level, at: Size) -> Text {
  require at < level.stamps.size
  claim if figure_of(level, at) is :outsider | :chord_note | :lesser {
    result.ends_with(advantage_over(level, at))
  }

  // Whatever its figure, a note that gives way to a cadence note is told so.
  claim if figure_of(level, at) is not (:rest | :passing) and yields_to_cadence(level, at) {
    result.ends_with(advantage_over(level, at))
  }

  told = figure_story(level, at)
  if figure_of(level, at) is :rest | :passing | :outsider | :chord_note | :lesser { return told }
  if not yields_to_cadence(level, at) { return told }
  main = level.stamps[main_note_of(level, at)]
  "{told} The main note here is {main.name()}, which {advantage_over(level, at)}"
}

// Whether a cadence note is preferred to this one, whichever of them is the firmer.
fn yields_to_cadence(level: Level, at: Size) -> Bool {
  require at < level.stamps.size

  stamp = level.stamps[at]
  if stamp.note.is_glued or stamp.note.is_loosened or stamp.is_cadence_note() { return false }
  level.stamps[main_note_of(level, at)].is_cadence_note()
}

fn figure_story(level: Level, at: Size) -> Text {
  require at < level.stamps.size
  claim if figure_of(level, at) is :outsider | :chord_note | :lesser {
    result.ends_with(advantage_over(level, at))
  }

  stamp = level.stamps[at]
  served = served_by(level, at).map(other => level.stamps[other].name())
  chord = "the {stamp.chord?.label() else ""} chord"
  cadence = stamp.role?.cadence()?.in_prose else "no cadence"
  match figure_of(level, at) {
    :rest => "It's only a breath, so it has hardly any grip."
    :passing if stamp.note.is_loosened =>
      "You loosened it, and it merely fills in the steps from {served[0]} to {served[1]}."
    :passing => "It merely fills in the steps from {served[0]} to {served[1]}."
    :loosened => "You loosened it, so it has no grip."
    :neighbor => "It steps away from {served[0]} and comes straight back."
    :suspension => "It hangs on from the chord before, and then gives way to {served[0]}."
    :anticipation => "It sounds the coming {served[0]} early, while {chord} is still playing."
    :appoggiatura => "It leans against {chord} on an accent, and then settles on {served[0]}."
    :incomplete_neighbor => "It slips into {served[0]} from a step outside {chord}."
    :escape => "It steps out of {chord} from {served[0]}, and doesn't step back in."
    :outsider => "It isn't part of {chord}, and {served[0]} {advantage_over(level, at)}"
    :repeat => "It only says {served[0]} again."
    :chord_note => "It belongs to {chord}, but {served[0]} {advantage_over(level, at)}"
    :lesser => "It gives way to {served[0]}, which {advantage_over(level, at)}"
    :main if stamp.note.is_glued => "You chose it to stand for this part of the tune."
    :main => "Nothing else in its bar and chord is stuck more firmly."
    :approach => "It approaches its phrase's closing note, in {cadence}."
    :closing => "It closes its phrase, with {cadence}."
  }
}

// Ends a sentence that says why the region's main note was preferred to this one.
fn advantage_over(level: Level, at: Size) -> Text {
  require at < level.stamps.size
  proved require level.stamps[at].note.pitch is not none and main_note_of(level, at) != at
  proved require not level.stamps[at].note.is_loosened and not is_passing(level, at)

  spec winner = main_note_of(level, at)
  claim match result {
    "holds on more firmly here." => grip_of(level, winner) > grip_of(level, at)
    "holds on just as firmly and comes first." =>
      grip_of(level, winner) == grip_of(level, at) and winner < at
    "has your glue." => level.stamps[winner].note.is_glued and not level.stamps[at].note.is_glued
    "belongs to the cadence." => level.stamps[winner].role?.cadence() is not none
    "closes the phrase." => level.stamps[winner].is_closing()
    else => false
  }

  claim (result is "belongs to the cadence." | "closes the phrase.") == yields_to_cadence(level, at)

  main = main_note_of(level, at)
  if yields_to_cadence(level, at) {
    has_cadence = level.stamps[main].role?.cadence() is not none
    return if has_cadence { "belongs to the cadence." } else { "closes the phrase." }
  }

  if grip_of(level, main) > grip_of(level, at) { return "holds on more firmly here." }
  if level.stamps[main].note.is_glued != level.stamps[at].note.is_glued { return "has your glue." }

  "holds on just as firmly and comes first."
}

fn fate(levels: [Level], depth: Int, last_stuck: Size, written: Stamp) -> Text {
  proved require 0 <= depth < levels.size and 0 <= written.judged_start() < levels[depth].ticks
  proved require last_stuck < levels.size

  if written.note.is_glued {
    return "Your glue holds it down, however deep the water gets."
  }

  if written.is_cadence_note() {
    lead = if written.note.is_loosened { "You loosened it, but it's" } else { "It's" }
    return "{lead} a cadence note, so it stays, however deep the water gets."
  }

  if levels[last_stuck].is_backbone {
    return "It stays in the backbone as its phrase's head, the firmest of the phrase's skeleton notes that aren't cadence notes."
  }

  if last_stuck == levels.size - 1 {
    if written.note.is_loosened {
      return "It stays in the skeleton, since the tune needs an opening."
    }

    return "It's part of the skeleton."
  }

  (rise, cause) = if levels[last_stuck + 1].is_backbone {
    ("at the backbone", " {why_not_in_backbone(levels[last_stuck], written)}")
  } else {
    ("at level {last_stuck + 1}", why_no_sooner(levels[..last_stuck], written))
  }

  if depth <= last_stuck { return "It will float off {rise}.{cause}" }
  cover = levels[depth].stamp_at(written.judged_start()) else panic("a level has no gaps")
  "It floated off {rise}, and {cover.name()} has taken its place.{cause}"
}

// Explains why a loosened note outlasted the rises from the `earlier` levels.
fn why_no_sooner(earlier: [Level], written: Stamp) -> Text {
  has_waited = written.note.is_loosened and earlier.any(level => {
    level.position_of(written.id) is some(at) and waits_for_passing_note(level, at)
  })

  if not has_waited { return "" }
  " It's held until then because a passing note always leaves before the two notes it connects."
}

fn why_not_in_backbone(skeleton: Level, written: Stamp) -> Text {
  if written.note.is_loosened {
    return "It's part of the skeleton, since the tune needs an opening, but a loosened note is never its phrase's head."
  }

  if written.note.pitch is not none
      and head_of(skeleton, written.phrase) is some(head)
      and skeleton.position_of(written.id) is some(at) {
    rival = "{skeleton.stamps[head].name()} in {whereabouts(skeleton.bars, skeleton.stamps[head])}"
    is_tie = grip_of(skeleton, head) == grip_of(skeleton, at)
    edge = if is_tie { "is just as firm and comes first" } else { "is firmer" }
    return "It's part of the skeleton, but it's neither a cadence note nor its phrase's head, since {rival} {edge}."
  }

  "It's part of the skeleton, but only glue keeps a rest any longer."
}
