// Where each note lies in the written tune, and what it's judged by there. Cadences are found from
// this, and the dry level is made from both.
import ../music/chord { Chord }
import ../music/tune { Note, Tune }
import ./pushing { Push, is_pushed_to, push_of }
import ./strength { Strength }

// The fields after `push` describe the point where the note is judged to begin.
pub data Placement {
  id: Size,
  note: Note,
  start: Int,
  end: Int,
  push: Push,
  bar: Int,
  region: Int,
  chord: Chord?,
  chord_start: Int?,
  points: Int,
}

pub fn placements_in(tune: Tune) -> List<Placement> {
  claim result.size == tune.notes.size
  claim every id, placement in result { is_placed(tune, id, placement) }
  claim run_to(result, tune.ticks())
  claim never panics

  var placements = List<Placement>(), start = 0
  for id, note in tune.notes {
    invariant placements.size == id and run_to(placements, start)
    invariant start == tune.notes[..id].sum(it => it.length.ticks) and start <= 16 * id
    invariant every seen, earlier in placements { is_placed(tune, seen, earlier) }

    placements.push(place(tune, id, start))
    start += note.length.ticks
  }

  placements
}

// Whether this is the note with that id, and all that it's judged by follows from its start.
spec fn is_placed(tune: Tune, id: Size, placement: Placement) -> Bool {
  Placement { note, start, end, push, chord, .. } = placement
  judged = start + push
  place = tune.bars.place_at(judged)
  strength = Strength(note.length.ticks, place, note.clashes_with(chord), tune.last_note() == id)
  placement.id == id
    and note == tune.notes[id]
    and end == start + note.length.ticks
    and judged < end
    and (push == 0 or (id > 0 and placement.region == judged))
    and every point in start + 1..end { (judged == point) == is_pushed_to(tune, id, start, point) }
    and chord == tune.chord_at(judged)
    and placement.chord_start == tune.latest_change(judged)
    and placement.region == tune.region_at(judged)
    and placement.points == strength.total()
}

// Whether they run from 0 to `ticks`, each beginning where the one before it ends.
spec fn run_to(placements: [Placement], ticks: Int) -> Bool {
  (placements.last()?.end else 0) == ticks and every j, later in placements {
    later.start == (if j == 0 { 0 } else { placements[j - 1].end })
      and 0 <= later.start
      and later.end <= ticks
      and every i in 0..j { placements[i].end <= later.start }
  }
}

fn place(tune: Tune, id: Size, start: Int) -> Placement {
  proved require id < tune.notes.size
    and 0 <= start <= Int.max_value() - tune.notes[id].length.ticks
  claim result.start == start and is_placed(tune, id, result)

  note = tune.notes[id]
  push = push_of(tune, id, start)
  judged = start + push
  chord_start = tune.latest_change(judged)
  chord = if chord_start is some(tick) { tune.chords.get(tick) } else { none }
  ticks = note.length.ticks
  strength =
    Strength(ticks, tune.bars.place_at(judged), note.clashes_with(chord), tune.last_note() == id)
  Placement {
    id,
    note,
    start,
    end: start + ticks,
    push,
    bar: tune.bars.number_at(judged),
    region: tune.region_at(judged),
    chord,
    chord_start,
    points: strength.total(),
  }
}
