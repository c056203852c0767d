// A note that comes just ahead of a bar line or a chord change, and is held over it, is *pushed*.
// It's judged as if it began at that point.
import ../music/tune { Tune }
import ./level { Stamp }
import ./strength { clashes }

// How early a note comes, in ticks. It's 0 unless the note is pushed by a sixteenth or an eighth.
pub type Push = Int where 0 <= it <= 2

// Gives a written stamp the chord and the region that it's pushed to. It's none if it isn't pushed.
pub fn pushed(tune: Tune, written: Stamp) -> Stamp? {
  claim if result is some(stamp) {
    stamp == Stamp { ..written, chord: stamp.chord, region: stamp.judged_start(), push: stamp.push }
      and written.start < stamp.region < written.end
      and (written.start < 0 or stamp.region == tune.region_at(stamp.region))
  }

  if written.id == 0 or written.note.pitch is none { return none }
  push: Push = if begins_region(tune, written.start + 1) { 1 } else { 2 }
  point = written.start + push
  if not begins_region(tune, point) or written.end - point < push { return none }
  stamp = Stamp { ..written, chord: tune.chord_at(point), region: point, push }
  if clashes(stamp) { none } else { stamp }
}

fn begins_region(tune: Tune, tick: Int) -> Bool {
  tune.bars.ticks_into_bar(tick) == 0 or tune.chords.has(tick)
}

// Whether this written stamp has to be judged at `point`, and not where it begins.
pub spec fn is_pushed_to(tune: Tune, stamp: Stamp, point: Int) -> Bool {
  tune.is_cut_at(point)
    and every tick in stamp.start + 1..point { not tune.is_cut_at(tick) }
    and 1 <= point - stamp.start <= 2
    and stamp.end - point >= point - stamp.start
    and stamp.id > 0
    and stamp.note.pitch is some(pitch)
    and (tune.chord_at(point)?.has(pitch) else true)
}
