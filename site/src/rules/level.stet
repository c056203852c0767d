// What's left of a tune at one depth of water.
import ../music/chord { Chord }
import ../music/rhythm { Bars }
import ../music/scale { Key }
import ../music/tune { Note, Tune, regions_are_in_order }
import ./cadence { Role, roles_in, suits }
import ./placement { Placement, placements_in }
import ./pushing { Push, is_pushed_to }
import ./strength { strength_of }

// A note on the envelope. Its id is its position in the written tune. Its chord and its region are
// those where it was written, or else where it's pushed to. Only its start and end change from
// level to level.
pub data Stamp {
  key id: Size,
  note: Note,
  chord: Chord?,
  chord_start: Int?,
  region: Int,
  push: Push,
  // How many phrases have closed before it.
  phrase: Int,
  role: Role?,
  // Its points in the dry level, before it can grow.
  dry_points: Int,
  start: Int,
  end: Int,
}

pub fn Stamp.ticks(self) -> Int { @end - @start }

// What a sentence calls it.
pub fn Stamp.name(self) -> Text { @note.pitch?.label() else "a rest" }

pub fn Stamp.is_cadence_note(self) -> Bool { @role is not none }

// Loosening does nothing to a cadence note.
pub fn Stamp.counts_as_loosened(self) -> Bool { @note.is_loosened and not @is_cadence_note() }

pub fn Stamp.is_closing(self) -> Bool { @role is some(:closing(_)) }

// Where it's judged to begin. It's drawn and heard from `start`.
pub fn Stamp.judged_start(self) -> Int { @start + @push }

// Whether this differs from `earlier` only in its time, and has at least all that it had.
pub spec fn Stamp.extends(self, earlier: Stamp) -> Bool {
  self == Stamp { ..earlier, start: @start, end: @end }
    and @start <= earlier.start
    and earlier.end <= @end
}

pub type Level {
  pub readonly stamps: List<Stamp>,
  pub readonly ticks: Int,
  pub readonly bars: Bars,
  pub readonly key: Key?,
  // Nothing is judged in a backbone, whose stamps may have reached back over bar lines.
  pub readonly is_backbone: Bool = false,
}
  claim fills(@stamps, @ticks)

// Whether the stamps run from 0 to `ticks` in their written order, with no gap and no overlap.
pub spec fn fills(stamps: [Stamp], ticks: Int) -> Bool {
  if stamps.is_empty() { return ticks == 0 }
  stamps[0].start == 0
    and stamps[stamps.size - 1].end == ticks
    and are_in_order(stamps)
    and every i in 1..stamps.size { stamps[i - 1].end == stamps[i].start }
}

pub spec fn are_in_order(stamps: [Stamp]) -> Bool {
  every j, later in stamps {
    0 <= later.start < later.end - later.push
      and every i in 0..j { stamps[i].id < later.id and stamps[i].end <= later.start }
      and every i in 0..j { stamps[i].region <= later.region }
  }
}

// Whether no note has reached back past the bar line or the chord change that begins its region.
// A pushed note, which is never the first, starts ahead of that by just as much as it was written
// to.
pub spec fn no_note_overreaches(level: Level) -> Bool {
  every stamp in level.stamps {
    if stamp.push == 0 {
      stamp.region <= stamp.start
    } else {
      stamp.start > 0 and stamp.start == stamp.region - stamp.push
    }
  }
}

// The tune as it was written, before any water has reached it.
pub fn Level.dry(tune: Tune) -> Level {
  claim result.ticks == tune.ticks() and result.stamps.size == tune.notes.size
  claim every i, stamp in result.stamps {
    stamp.id == i and stamp.note == tune.notes[i] and stamp.ticks() == tune.notes[i].length.ticks
  }

  claim result.bars == tune.bars and result.key == tune.key and no_note_overreaches(result)
  claim not result.is_backbone
  claim every stamp in result.stamps {
    stamp.chord == tune.chord_at(stamp.judged_start())
      and stamp.chord_start == tune.latest_change(stamp.judged_start())
      and stamp.region == tune.region_at(stamp.judged_start())
  }

  claim every stamp in result.stamps {
    every point in stamp.start + 1..stamp.end {
      (stamp.judged_start() == point) == is_pushed_to(tune, stamp.id, stamp.start, point)
    }
  }

  claim every at, stamp in result.stamps { stamp.dry_points == strength_of(result, at).total() }
  claim every at, stamp in result.stamps { suits(stamp.role, tune, at, stamp.note, stamp.chord) }
  claim never panics

  placements = placements_in(tune)
  roles = roles_in(tune, placements)
  stamps = List.filled_by(placements.size, id => {
    Placement { note, chord, chord_start, region, push, points, start, end, .. } = placements[id]
    (role, phrase) = (roles[id], roles[..id].count(it => it is some(:closing(_))))
    Stamp {
      id,
      note,
      chord,
      chord_start,
      region,
      push,
      phrase,
      role,
      dry_points: points,
      start,
      end,
    }
  })

  prove every j, later in stamps {
    every i in 0..j { stamps[i].region <= later.region }
  } by {
    regions_are_in_order(tune, stamps[i].judged_start(), later.judged_start())
  }

  prove stamps.find_last_where(stamp => stamp.note.pitch is not none) == tune.last_note()

  Level { stamps, ticks: tune.ticks(), bars: tune.bars, key: tune.key }
}

pub fn Level.has(self, id: Int) -> Bool { @stamps.any(stamp => stamp.id == id) }

// Where the stamp with this id is in `stamps`. It's none once that has floated off.
pub fn Level.position_of(self, id: Int) -> Size? { @stamps.find_where(stamp => stamp.id == id) }

pub fn Level.stamp_at(self, tick: Int) -> Stamp? {
  claim (result is not none) == (0 <= tick < @ticks)
  claim every stamp in @stamps { (result == stamp) == (stamp.start <= tick < stamp.end) }

  @stamps.first_where(stamp => stamp.start <= tick < stamp.end)
}

// Keeps the stamps whose positions are marked in `stays`, and lengthens them to cover the gaps. A
// stamp reaches back to its region's start, or in a backbone to its chord's.
pub fn Level.keeping(self, stays: [Bool], is_backbone: Bool = false) -> Level {
  require stays.size == @stamps.size and stays.has(true)
  claim result.ticks == @ticks and result.bars == @bars and result.key == @key
  claim result.is_backbone == is_backbone
  claim result.stamps.size == stays.count(it => it)
  claim every i, stamp in @stamps { result.has(stamp.id) == stays[i] }
  claim is_subset(result, self)
  claim is_backbone or shares_out_gaps(result.stamps, @stamps)

  spec keeps_first_region = any i, stamp in @stamps { stays[i] and stamp.region <= 0 }
  claim if not is_backbone and no_note_overreaches(self) and keeps_first_region {
    no_note_overreaches(result)
  }

  kept = pick(@stamps, stays)
  homes = kept.map(stamp => if is_backbone { stamp.chord_start else 0 } else { stamp.region })
  Level { ..self, stamps: lengthen(kept, homes, @ticks), is_backbone }
}

pub spec fn is_subset(deeper: Level, level: Level) -> Bool {
  every stamp in deeper.stamps {
    any earlier in level.stamps { stamp.extends(earlier) }
  }
}

// Whether each two neighbors in `kept` have rightly divided what lay between them in `earlier`.
pub spec fn shares_out_gaps(kept: [Stamp], earlier: [Stamp]) -> Bool {
  every at in 1..kept.size {
    every before in earlier {
      every after in earlier {
        if before.id == kept[at - 1].id and after.id == kept[at].id {
          divides_gap(before, kept[at].start, after)
        }
      }
    }
  }
}

// A tick goes to the note after the gap just if that's the first note left in the tick's region.
spec fn divides_gap(before: Stamp, border: Int, after: Stamp) -> Bool {
  every tick in before.end..after.start {
    (tick >= border) == (after.region != before.region and tick >= after.region)
  }
}

fn pick(stamps: [Stamp], stays: [Bool]) -> List<Stamp> {
  proved require stays.size == stamps.size and are_in_order(stamps)
  claim are_in_order(result) and result.size == stays.count(it => it)
  claim every i, stamp in stamps {
    if stays[i] { result.has(stamp) }
  }

  claim every kept in result {
    any i, stamp in stamps { stays[i] and stamp == kept }
  }

  var picked = List<Stamp>()
  for at, stamp in stamps {
    if stays[at] { picked.push(stamp) }
  }

  picked
}

// Each stamp has a *home,* where its region or its chord begins.
fn lengthen(kept: [Stamp], homes: [Int], ticks: Int) -> List<Stamp> {
  proved require homes.size == kept.size
  proved require kept.size > 0 and are_in_order(kept) and kept[kept.size - 1].end <= ticks
  claim result.size == kept.size and fills(result, ticks)
  claim every i, stamp in result { stamp.extends(kept[i]) }
  claim every i in 1..kept.size { result[i].start == handover(kept, homes, i) }

  List.filled_by(kept.size, i => {
    start = if i == 0 { 0 } else { handover(kept, homes, i) }
    end = if i == kept.size - 1 { ticks } else { handover(kept, homes, i + 1) }
    Stamp { ..kept[i], start, end }
  })
}

// A gap goes to the note before it, but only up to the next note's home. So when an ornament leaves
// a downbeat, the note that it delayed moves up to meet its chord.
fn handover(kept: [Stamp], homes: [Int], to: Int) -> Int {
  if homes[to - 1] == homes[to] { return kept[to].start }
  min(max(homes[to], kept[to - 1].end), kept[to].start)
}
