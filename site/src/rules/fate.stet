// Decides what becomes of a stamp as the water rises, and why. verdict.stet puts that into words.
import ./backbone { head_of }
import ./grip { grip_of }
import ./level { Level, Stamp }
import ./loosening { waits_for_passing_note }

// `cover` is the stamp that has taken its place. It's none until the water reaches `depth`.
pub type Fate = stays(Hold) | leaves(depth: Size, cause: Cause, cover: Stamp?)

// What keeps a stamp in the deepest level.
pub type Hold = glue | cadence | cadence_though_loosened | head | opening | skeleton

// Why a stamp leaves just when it does. The last three are why the backbone has no place for it.
pub type Cause = loosest | waited | loosened_opening | rest | lost_to(head: Stamp, is_tie: Bool)

// The water is at `depth`, and `last_stuck` is the deepest level that has the stamp.
pub fn fate_of(levels: [Level], depth: Int, last_stuck: Size, written: Stamp) -> Fate {
  proved require 0 <= depth < levels.size and 0 <= written.judged_start() < levels[depth].ticks
  proved require last_stuck < levels.size

  if last_stuck == levels.size - 1 { return :stays(hold_on(written, levels[last_stuck])) }
  cause = if levels[last_stuck + 1].is_backbone {
    why_not_in_backbone(levels[last_stuck], written)
  } else {
    why_no_sooner(levels[..last_stuck], written)
  }

  if depth <= last_stuck { return :leaves(last_stuck + 1, cause, none) }
  cover = levels[depth].stamp_at(written.judged_start()) else panic("a level has no gaps")
  :leaves(last_stuck + 1, cause, cover)
}

fn hold_on(stamp: Stamp, deepest: Level) -> Hold {
  hold(stamp.note.is_glued, stamp.is_cadence_note(), deepest.is_backbone, stamp.note.is_loosened)
}

table hold(is_glued: Bool, is_cadence_note: Bool, is_in_backbone: Bool, is_loosened: Bool) -> Hold {
  true | _    | _    | _    => :glue
  _    | true | _    | true => :cadence_though_loosened
  _    | true | _    | _    => :cadence
  _    | _    | true | _    => :head
  _    | _    | _    | true => :opening
  _    | _    | _    | _    => :skeleton
}

// A loosened note may have outlasted the rises from the `earlier` levels for a passing note's sake.
fn why_no_sooner(earlier: [Level], stamp: Stamp) -> Cause {
  has_waited = stamp.note.is_loosened and earlier.any(level => {
    level.position_of(stamp.id) is some(at) and waits_for_passing_note(level, at)
  })

  if has_waited { :waited } else { :loosest }
}

fn why_not_in_backbone(skeleton: Level, stamp: Stamp) -> Cause {
  if stamp.note.is_loosened { return :loosened_opening }
  if stamp.note.pitch is not none
      and head_of(skeleton, stamp.phrase) is some(head)
      and skeleton.position_of(stamp.id) is some(at) {
    return :lost_to(skeleton.stamps[head], grip_of(skeleton, head) == grip_of(skeleton, at))
  }

  :rest
}
