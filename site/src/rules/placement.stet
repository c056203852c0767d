// Where each note lies in the written tune, and what it's judged by there. Cadences are found from
// this, and the dry level is made from both.
import ../music/chord { Chord }
import ../music/tune { Note, Tune }
import ./pushing { Push, push_of }
import ./strength { Strength }

// The fields after `push` describe the point where the note is judged to begin.
pub data Placement {
  id: Size,
  note: Note,
  start: Int,
  end: Int,
  push: Push,
  bar: Int,
  region: Int,
  chord: Chord?,
  chord_start: Int?,
  points: Int,
}

pub fn placements_in(tune: Tune) -> List<Placement> {
  claim result.size == tune.notes.size
  claim every id, placement in result { placement == place(tune, id, placement.start) }
  claim every id, placement in result {
    placement.start == tune.notes[..id].sum(note => note.length.ticks)
  }

  var placements = List<Placement>(), start = 0
  for id, note in tune.notes {
    placements.push(place(tune, id, start))
    start += note.length.ticks
  }

  placements
}

fn place(tune: Tune, id: Size, start: Int) -> Placement {
  note = tune.notes[id]
  push = push_of(tune, id, start)
  judged = start + push
  chord_start = tune.latest_change(judged)
  chord = if chord_start is some(tick) { tune.chords.get(tick) } else { none }
  ticks = note.length.ticks
  strength =
    Strength(ticks, tune.bars.place_at(judged), note.clashes_with(chord), tune.last_note() == id)
  Placement {
    id,
    note,
    start,
    end: start + ticks,
    push,
    bar: tune.bars.number_at(judged),
    region: tune.region_at(judged),
    chord,
    chord_start,
    points: strength.total(),
  }
}
