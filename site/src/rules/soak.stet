// Soaks a tune as far as it goes. The rules that the page promises are claimed here.
import ../music/tune { Tune }
import ./backbone { backbone_of, has_backbone, is_backbone_of, nothing_loosened_belongs }
import ./grip { can_lift, grip_of, is_anchored, is_main, loosest_grip, main_note_of }
import ./level { Level, fills, is_subset, no_note_overreaches, shares_out_gaps }
import ./loosening { is_connected, is_opening, opening_of }
import ./passing { connected_by, is_passing }

// Returns every level, from the tune as written to its skeleton, and then any backbone.
pub fn soak(tune: Tune) -> List<Level> {
  spec upper = soak_to_skeleton(tune)
  spec skeleton = upper[upper.size - 1]
  claim result.size == upper.size + if has_backbone(skeleton) { 1 } else { 0 }
  claim every depth, level in result {
    if depth < upper.size { level == upper[depth] } else { is_backbone_of(level, skeleton) }
  }

  claim skeleton_depth(result) == upper.size - 1

  // These hold all the way down.
  claim every level in result { fills(level.stamps, tune.ticks()) }
  claim every level in result { level.key == tune.key }
  claim every level in result { has_every_cadence_note(level, result[0]) }
  claim every depth in 1..result.size {
    is_subset(result[depth], result[depth - 1])
      and passing_notes_leave_first(result[depth], result[depth - 1])
      and glue_holds(result[depth], result[depth - 1])
  }

  // Only a cadence keeps a loosened note in the backbone.
  claim every level in result {
    if level.is_backbone {
      every stamp in level.stamps { not stamp.counts_as_loosened() }
    }
  }

  claim terminates
  claim never panics

  var levels = soak_to_skeleton(tune)
  if backbone_of(levels[levels.size - 1]) is some(backbone) {
    proof cadence_notes_go_on(backbone, levels[levels.size - 1], levels[0])
    proof nothing_loosened_belongs(backbone, levels[levels.size - 1])
    levels.push(backbone)
  }

  levels
}

pub fn skeleton_depth(levels: [Level]) -> Size {
  require levels.size > 0

  deepest = levels.size - 1
  if deepest > 0 and levels[deepest].is_backbone { deepest - 1 } else { deepest }
}

fn soak_to_skeleton(tune: Tune) -> List<Level> {
  claim result.size > 0 and result[0] == Level.dry(tune)
  claim every level in result { fills(level.stamps, tune.ticks()) }
  claim every level in result { level.key == tune.key }
  claim every level in result { no_note_overreaches(level) }
  claim every level in result { level.ticks == tune.ticks() and not level.is_backbone }
  claim every level in result { has_every_cadence_note(level, result[0]) }
  claim every depth in 1..result.size { follows(result[depth], result[depth - 1]) }
  claim has_only_glued_passing_notes(result[result.size - 1])
  claim is_skeleton(result[result.size - 1])
  claim terminates
  claim never panics

  var levels: List<Level> = [Level.dry(tune)]
  loop {
    decreases levels[levels.size - 1].stamps.size

    // Each rise keeps the cadence notes of the level before, and so those of the first.
    invariant every level in levels { has_every_cadence_note(level, levels[0]) }

    deeper = wash(levels[levels.size - 1]) else return levels
    proof cadence_notes_go_on(deeper, levels[levels.size - 1], levels[0])
    levels.push(deeper)
  }
}

// Raises the water once, which lifts the loosest notes. Returns none if nothing can be lifted.
fn wash(level: Level) -> Level? {
  claim if result is some(deeper) { deeper.ticks == level.ticks and follows(deeper, level) }
  claim if result is some(deeper) and no_note_overreaches(level) { no_note_overreaches(deeper) }
  claim if result is none { has_only_glued_passing_notes(level) and is_skeleton(level) }

  loosest = try loosest_grip(level)
  stays = List.filled_by(level.stamps.size, at => {
    grip_of(level, at) > loosest or not can_lift(level, at)
  })

  // The notes that a passing note connects either have more grip, or are loosened and wait for it.
  prove every at, stamp in level.stamps {
    if is_passing(level, at) and not stamp.note.is_glued {
      (from, to) = connected_by(level, at)
      loosest == 0 and not stays[at] and stays[from] and stays[to]
    }
  }

  proof first_region_is_held(level)
  level.keeping(stays)
}

// However much is loosened, the tune keeps something to begin with.
proof fn first_region_is_held(level: Level) {
  require level.stamps.size > 0
  claim any at, stamp in level.stamps {
    stamp.region == level.stamps[0].region and is_anchored(level, at)
  }

  // If the main note can be lifted, a loosened one is the opening, or waits for a passing note.
  spec first = level.stamps[0].region
  prove is_main(level, main_note_of(level, 0))
  prove if opening_of(level) is some(at) {
    level.stamps[at].region == first and is_anchored(level, at)
  }

  prove every at, stamp in level.stamps {
    if stamp.region == first and is_passing(level, at) and not stamp.note.is_glued {
      from = connected_by(level, at).0
      level.stamps[from].region == first
        and not is_passing(level, from)
        and is_connected(level, from)
    }
  }
}

spec fn follows(deeper: Level, level: Level) -> Bool {
  is_subset(deeper, level)
    and 0 < deeper.stamps.size < level.stamps.size
    and deeper.bars == level.bars
    and deeper.key == level.key
    and not deeper.is_backbone
    and shares_out_gaps(deeper.stamps, level.stamps)
    and passing_notes_leave_first(deeper, level)
    and loosest_notes_leave_first(deeper, level)
    and only_the_loosest_leave(deeper, level)
    and glue_holds(deeper, level)
    and cadences_hold(deeper, level)
    and main_notes_stay(deeper, level)
    and loosened_notes_leave(deeper, level)
}

// Each passing note that isn't glued has gone, and the two that it connects haven't.
spec fn passing_notes_leave_first(deeper: Level, level: Level) -> Bool {
  stamps = level.stamps
  every at, stamp in stamps {
    if is_passing(level, at) and not stamp.note.is_glued {
      (from, to) = connected_by(level, at)
      not deeper.has(stamp.id) and deeper.has(stamps[from].id) and deeper.has(stamps[to].id)
    }
  }
}

// Whatever stayed, and wasn't anchored, had more grip than everything that left.
spec fn loosest_notes_leave_first(deeper: Level, level: Level) -> Bool {
  every i, left in level.stamps {
    every j, stayed in level.stamps {
      if not deeper.has(left.id) and deeper.has(stayed.id) and not is_anchored(level, j) {
        grip_of(level, i) < grip_of(level, j)
      }
    }
  }
}

// Everything that left had the same grip, so one rise never does the work of two.
spec fn only_the_loosest_leave(deeper: Level, level: Level) -> Bool {
  every i, one in level.stamps {
    every j, other in level.stamps {
      if not deeper.has(one.id) and not deeper.has(other.id) {
        grip_of(level, i) == grip_of(level, j)
      }
    }
  }
}

spec fn glue_holds(deeper: Level, level: Level) -> Bool {
  every stamp in level.stamps {
    if stamp.note.is_glued { deeper.has(stamp.id) }
  }
}

spec fn cadences_hold(deeper: Level, level: Level) -> Bool {
  every stamp in level.stamps {
    if stamp.is_cadence_note() { deeper.has(stamp.id) }
  }
}

// Each of them still has its role, its chord and all the time that it was written with.
spec fn has_every_cadence_note(level: Level, dry: Level) -> Bool {
  every stamp in dry.stamps {
    if stamp.is_cadence_note() {
      any kept in level.stamps { kept.extends(stamp) }
    }
  }
}

proof fn cadence_notes_go_on(deeper: Level, level: Level, dry: Level) {
  require has_every_cadence_note(level, dry)
  require is_subset(deeper, level) and cadences_hold(deeper, level)
  claim has_every_cadence_note(deeper, dry)
}

spec fn main_notes_stay(deeper: Level, level: Level) -> Bool {
  every at, stamp in level.stamps {
    if is_main(level, at) and not is_passing(level, at) and not stamp.counts_as_loosened() {
      deeper.has(stamp.id)
    }
  }
}

spec fn loosened_notes_leave(deeper: Level, level: Level) -> Bool {
  every at, stamp in level.stamps {
    if stamp.counts_as_loosened() {
      deeper.has(stamp.id) == (is_opening(level, at) or is_connected(level, at))
    }
  }
}

spec fn is_skeleton(level: Level) -> Bool {
  every at, stamp in level.stamps {
    (stamp.note.is_glued or stamp.is_cadence_note() or is_main(level, at))
      and (not stamp.counts_as_loosened() or is_opening(level, at))
  }
}

spec fn has_only_glued_passing_notes(level: Level) -> Bool {
  every at, stamp in level.stamps {
    if is_passing(level, at) { stamp.note.is_glued }
  }
}
