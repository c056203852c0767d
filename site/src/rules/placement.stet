// Where each note lies in the written tune, and what it's judged by there. Cadences are found from
// this, and the dry level is made from both.
import ../music/chord { Chord }
import ../music/tune { Note, Span, Tune }
import ./pushing { Push, is_pushed_to, push_of }
import ./strength { Strength }

// The fields after `push` describe the point where the note is judged to begin.
pub data Placement {
  note: Note,
  start: Int,
  end: Int,
  push: Push,
  bar: Int,
  region: Int,
  chord: Chord?,
  chord_start: Int?,
  points: Int,
}

pub fn placements_in(tune: Tune) -> List<Placement> {
  spec written = tune.spans()
  claim result.size == written.size
  claim every id, placement in result {
    placement.start == written[id].start and is_placed(tune, id, placement)
  }

  (spans, last) = (tune.spans(), tune.last_note())
  List.filled_by(spans.size, id => place(tune, spans[id], last == id))
}

// Whether this is the note with that id, and all that it's judged by follows from its start.
spec fn is_placed(tune: Tune, id: Size, placement: Placement) -> Bool {
  Placement { note, start, end, push, chord, .. } = placement
  judged = start + push
  place = tune.bars.place_at(judged)
  strength = Strength(note.length.ticks, place, note.clashes_with(chord), tune.last_note() == id)
  note == tune.notes[id]
    and end == start + note.length.ticks
    and judged < end
    and (push == 0 or (id > 0 and placement.region == judged))
    and every point in start + 1..end { (judged == point) == is_pushed_to(tune, id, start, point) }
    and chord == tune.chord_at(judged)
    and placement.chord_start == tune.latest_change(judged)
    and placement.region == tune.region_at(judged)
    and placement.points == strength.total()
}

fn place(tune: Tune, span: Span, is_last: Bool) -> Placement {
  proved require span.id < tune.notes.size and is_last == (tune.last_note() == span.id)
  proved require 0 <= span.start and span.end == span.start + tune.notes[span.id].length.ticks
  claim result.start == span.start and is_placed(tune, span.id, result)

  Span { id, start, end } = span
  (note, push) = (tune.notes[id], push_of(tune, id, start))
  judged = start + push
  (bar, region) = (tune.bars.number_at(judged), tune.region_at(judged))
  chord_start = tune.latest_change(judged)
  chord = if chord_start is some(tick) { tune.chords.get(tick) } else { none }
  strength = Strength(end - start, tune.bars.place_at(judged), note.clashes_with(chord), is_last)
  Placement { note, start, end, push, bar, region, chord, chord_start, points: strength.total() }
}
