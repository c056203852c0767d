// Puts the judgment of one stamp into words.
import ../music/rhythm { Bars }
import ./backbone { head_of }
import ./figure { Figure, figure_of, served_by }
import ./grip { grip_of }
import ./level { Level, Stamp }
import ./loosening { waits_for_passing_note }
import ./reasons { Reason, place_label, reasons }
import ./soak { skeleton_depth }
import ./story { story }

pub data Verdict {
  // The level that the story and the points describe.
  depth: Int,
  stamp: Stamp,
  figure: Figure,
  // The bar that it's judged in, as in "bar 2".
  whereabouts: Text,
  // For a pushed note, how early it comes and what it's judged by.
  timing: Text?,
  // The ids of the stamps that `story` says it serves.
  served: List<Size>,
  story: Text,
  fate: Text,
  reasons: List<Reason>,
  grip: Int,
}

// A stuck stamp is judged as it is at `depth`, and a floating one as it was just before it left.
// Nothing is judged again after the skeleton.
pub fn verdict_on(levels: [Level], depth: Int, id: Int) -> Verdict? {
  require 0 <= depth < levels.size and levels.all(level => level.ticks == levels[0].ticks)
  require if levels.any(level => level.has(id)) { id < levels[0].stamps.size }
  claim never panics

  spec latest = min(depth, skeleton_depth(levels))
  claim every judged, level in levels {
    every at, stamp in level.stamps {
      if stamp.id == id
          and (judged == latest or (judged < latest and is_gone_after(levels, judged, id))) {
        result is some(verdict)
          and verdict.depth == judged
          and verdict.stamp == stamp
          and verdict.figure == figure_of(level, at)
          and verdict.story == story(level, at)
          and verdict.grip == grip_of(level, at)
      }
    }
  }

  claim if result is some(verdict) {
    not verdict.served.has(verdict.stamp.id)
      and verdict.reasons.sum(reason => reason.points) == verdict.grip
  }

  last_stuck = try levels.find_last_where(level => level.has(id))
  judged_depth = min(min(depth, skeleton_depth(levels)), last_stuck)
  level = levels[judged_depth]
  at = try level.position_of(id)
  written = levels[0].stamps[id]
  Verdict {
    depth: judged_depth,
    stamp: level.stamps[at],
    figure: figure_of(level, at),
    whereabouts: whereabouts(level.bars, written),
    timing: timing(level.bars, written),
    served: served_by(level, at).map(other => level.stamps[other].id),
    story: story(level, at),
    fate: fate(levels, depth, last_stuck, written),
    reasons: reasons(level, at),
    grip: grip_of(level, at),
  }
}

spec fn is_gone_after(levels: [Level], depth: Size, id: Int) -> Bool {
  every deeper in depth + 1..levels.size { not levels[deeper].has(id) }
}

fn whereabouts(bars: Bars, written: Stamp) -> Text {
  bar = bars.number_at(written.judged_start())
  if bar == 0 { "the pickup" } else { "bar {bar}" }
}

fn timing(bars: Bars, written: Stamp) -> Text? {
  if written.push == 0 { return none }
  lead = if written.push == 1 { "a sixteenth" } else { "an eighth" }
  bar = whereabouts(bars, written)
  place = place_label(bars.place_at(written.judged_start())).lower_ascii()
  harmony = if written.chord is some(chord) {
    "over the {chord.label()} chord"
  } else {
    "with no chord"
  }

  "It comes {lead} early, so it's judged as if it began in {bar}, {place}, {harmony}."
}

fn fate(levels: [Level], depth: Int, last_stuck: Size, written: Stamp) -> Text {
  proved require 0 <= depth < levels.size and 0 <= written.judged_start() < levels[depth].ticks
  proved require last_stuck < levels.size

  if written.note.is_glued {
    return "Your glue holds it down, however deep the water gets."
  }

  if written.is_cadence_note() {
    lead = if written.note.is_loosened { "You loosened it, but it's" } else { "It's" }
    return "{lead} a cadence note, so it stays, however deep the water gets."
  }

  if levels[last_stuck].is_backbone {
    return "It stays in the backbone as its phrase's head, the firmest of the phrase's skeleton notes that aren't cadence notes."
  }

  if last_stuck == levels.size - 1 {
    if written.note.is_loosened {
      return "It stays in the skeleton, since the tune needs an opening."
    }

    return "It's part of the skeleton."
  }

  (rise, cause) = if levels[last_stuck + 1].is_backbone {
    ("at the backbone", " {why_not_in_backbone(levels[last_stuck], written)}")
  } else {
    ("at level {last_stuck + 1}", why_no_sooner(levels[..last_stuck], written))
  }

  if depth <= last_stuck { return "It will float off {rise}.{cause}" }
  cover = levels[depth].stamp_at(written.judged_start()) else panic("a level has no gaps")
  "It floated off {rise}, and {cover.name()} has taken its place.{cause}"
}

// Explains why a loosened note outlasted the rises from the `earlier` levels.
fn why_no_sooner(earlier: [Level], written: Stamp) -> Text {
  has_waited = written.note.is_loosened and earlier.any(level => {
    level.position_of(written.id) is some(at) and waits_for_passing_note(level, at)
  })

  if not has_waited { return "" }
  " It's held until then because a passing note always leaves before the two notes it connects."
}

fn why_not_in_backbone(skeleton: Level, written: Stamp) -> Text {
  if written.note.is_loosened {
    return "It's part of the skeleton, since the tune needs an opening, but a loosened note is never its phrase's head."
  }

  if written.note.pitch is not none
      and head_of(skeleton, written.phrase) is some(head)
      and skeleton.position_of(written.id) is some(at) {
    rival = "{skeleton.stamps[head].name()} in {whereabouts(skeleton.bars, skeleton.stamps[head])}"
    is_tie = grip_of(skeleton, head) == grip_of(skeleton, at)
    edge = if is_tie { "is just as firm and comes first" } else { "is firmer" }
    return "It's part of the skeleton, but it's neither a cadence note nor its phrase's head, since {rival} {edge}."
  }

  "It's part of the skeleton, but only glue keeps a rest any longer."
}
