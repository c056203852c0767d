// Puts the judgment of one stamp into words.
import ../music/rhythm { Bars }
import ./fate { Cause, Fate, Hold, fate_of }
import ./figure { Figure, figure_of, served_by }
import ./grip { grip_of }
import ./level { Level, Stamp }
import ./reasons { Reason, place_label, reasons }
import ./soak { skeleton_depth }
import ./story { story }

pub data Verdict {
  // The level that the story and the points describe.
  depth: Int,
  stamp: Stamp,
  figure: Figure,
  // The bar that it's judged in, as in "bar 2".
  whereabouts: Text,
  // For a pushed note, how early it comes and what it's judged by.
  timing: Text?,
  // The ids of the stamps that `story` says it serves.
  served: List<Size>,
  story: Text,
  fate: Text,
  reasons: List<Reason>,
  grip: Int,
}

// A stuck stamp is judged as it is at `depth`, and a floating one as it was just before it left.
// Nothing is judged again after the skeleton.
pub fn verdict_on(levels: [Level], depth: Int, id: Int) -> Verdict? {
  require 0 <= depth < levels.size and levels.all(level => level.ticks == levels[0].ticks)
  require if levels.any(level => level.has(id)) { id < levels[0].stamps.size }
  claim never panics

  spec latest = min(depth, skeleton_depth(levels))
  claim every judged, level in levels {
    every at, stamp in level.stamps {
      if stamp.id == id
          and (judged == latest or (judged < latest and is_gone_after(levels, judged, id))) {
        result is some(verdict)
          and verdict.depth == judged
          and verdict.stamp == stamp
          and verdict.figure == figure_of(level, at)
          and verdict.story == story(level, at)
          and verdict.grip == grip_of(level, at)
      }
    }
  }

  claim if result is some(verdict) {
    not verdict.served.has(verdict.stamp.id)
      and verdict.reasons.sum(reason => reason.points) == verdict.grip
  }

  last_stuck = try levels.find_last_where(level => level.has(id))
  judged_depth = min(min(depth, skeleton_depth(levels)), last_stuck)
  level = levels[judged_depth]
  at = try level.position_of(id)
  written = levels[0].stamps[id]
  Verdict {
    depth: judged_depth,
    stamp: level.stamps[at],
    figure: figure_of(level, at),
    whereabouts: whereabouts(level.bars, written),
    timing: timing(level.bars, written),
    served: served_by(level, at).map(other => level.stamps[other].id),
    story: story(level, at),
    fate: fate_in_words(fate_of(levels, depth, last_stuck, written), levels),
    reasons: reasons(level, at),
    grip: grip_of(level, at),
  }
}

spec fn is_gone_after(levels: [Level], depth: Size, id: Int) -> Bool {
  every deeper in depth + 1..levels.size { not levels[deeper].has(id) }
}

fn whereabouts(bars: Bars, written: Stamp) -> Text {
  bar = bars.number_at(written.judged_start())
  if bar == 0 { "the pickup" } else { "bar {bar}" }
}

fn timing(bars: Bars, written: Stamp) -> Text? {
  if written.push == 0 { return none }
  lead = if written.push == 1 { "a sixteenth" } else { "an eighth" }
  bar = whereabouts(bars, written)
  place = place_label(bars.place_at(written.judged_start())).lower_ascii()
  harmony = if written.chord is some(chord) {
    "over the {chord.label()} chord"
  } else {
    "with no chord"
  }

  "It comes {lead} early, so it's judged as if it began in {bar}, {place}, {harmony}."
}

fn fate_in_words(fate: Fate, levels: [Level]) -> Text {
  match fate {
    :stays(hold) => hold_in_words(hold)
    :leaves(depth, cause, cover) => {
      rise = if depth > skeleton_depth(levels) { "at the backbone" } else { "at level {depth}" }
      leaving = match cover {
        some(stamp) => "It floated off {rise}, and {stamp.name()} has taken its place."
        none => "It will float off {rise}."
      }

      if cause_in_words(cause, levels[0].bars) is some(why) { "{leaving} {why}" } else { leaving }
    }
  }
}

table hold_in_words(hold: Hold) -> Str {
  :glue                    => "Your glue holds it down, however deep the water gets."
  :cadence                 => "It's a cadence note, so it stays, however deep the water gets."
  :cadence_though_loosened => "You loosened it, but it's a cadence note, so it stays, however deep the water gets."
  :head                    => "It stays in the backbone as its phrase's head, the firmest of the phrase's skeleton notes that aren't cadence notes."
  :opening                 => "It stays in the skeleton, since the tune needs an opening."
  :skeleton                => "It's part of the skeleton."
}

// It's none if the story has already said it all.
fn cause_in_words(cause: Cause, bars: Bars) -> Text? {
  match cause {
    :loosest => none
    :waited =>
      "It's held until then because a passing note always leaves before the two notes it connects."
    :loosened_opening => "It's part of the skeleton, since the tune needs an opening, but a loosened note is never its phrase's head."
    :rest => "It's part of the skeleton, but only glue keeps a rest any longer."
    :lost_to(head, is_tie) => {
      rival = "{head.name()} in {whereabouts(bars, head)}"
      edge = if is_tie { "is just as firm and comes first" } else { "is firmer" }
      "It's part of the skeleton, but it's neither a cadence note nor its phrase's head, since {rival} {edge}."
    }
  }
}
