// A note that comes just ahead of a bar line or a chord change, and is held over it, is *pushed*.
// It's judged as if it began at that point.
import ../music/tune { Tune }

// How early a note comes, in ticks. It's 0 unless the note is pushed by a sixteenth or an eighth.
pub type Push = Int where 0 <= it <= 2

// The push of the note that has this id, and is written at `start`.
pub fn push_of(tune: Tune, id: Size, start: Int) -> Push {
  proved require id < tune.notes.size and start + tune.notes[id].length.ticks <= Int.max_value()

  spec end = start + tune.notes[id].length.ticks
  claim start + result < end and (result == 0 or (id > 0 and tune.is_cut_at(start + result)))
  claim every point in start + 1..end {
    (start + result == point) == is_pushed_to(tune, id, start, point)
  }

  note = tune.notes[id]
  if id == 0 or note.pitch is none { return 0 }
  push: Push = if begins_region(tune, start + 1) { 1 } else { 2 }
  point = start + push
  if not begins_region(tune, point) or note.length.ticks - push < push { return 0 }
  if note.clashes_with(tune.chord_at(point)) { 0 } else { push }
}

fn begins_region(tune: Tune, tick: Int) -> Bool {
  tune.bars.ticks_into_bar(tick) == 0 or tune.chords.has(tick)
}

// Whether the note that's written at `start` has to be judged at `point`, and not where it begins.
pub spec fn is_pushed_to(tune: Tune, id: Size, start: Int, point: Int) -> Bool {
  note = tune.notes[id]
  tune.is_cut_at(point)
    and every tick in start + 1..point { not tune.is_cut_at(tick) }
    and 1 <= point - start <= 2
    and start + note.length.ticks - point >= point - start
    and id > 0
    and note.pitch is some(pitch)
    and (tune.chord_at(point)?.has(pitch) else true)
}
