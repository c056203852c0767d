// The lines of the sum that gives a stamp's grip.
import ../music/rhythm { Length, Place }
import ./grip { grip_of }
import ./level { Level, Stamp }
import ./passing { is_passing }
import ./strength { clashes, strength_of }

pub data Reason { key label: Text, points: Int }

pub fn reasons(level: Level, at: Size) -> List<Reason> {
  require at < level.stamps.size
  claim result.sum(reason => reason.points) == grip_of(level, at)

  stamp = level.stamps[at]
  if stamp.note.pitch is none { return [Reason { label: "Is silent", points: 1 }] }
  strength = strength_of(level, at)
  var found: List<Reason> = [
    Reason { label: length_label(stamp), points: strength.length },
    Reason {
      label: place_label(level.bars.place_at(stamp.judged_start())),
      points: strength.place,
    },
    Reason { label: chord_label(stamp), points: strength.chord },
  ]

  if strength.ending > 0 {
    found.push(Reason { label: "Ends the tune", points: strength.ending })
  }

  if stamp.counts_as_loosened() {
    found.push(Reason { label: "You loosened it", points: -strength.total() })
  } else if is_passing(level, at) {
    found.push(Reason { label: "Merely passes", points: -strength.total() })
  }

  found
}

fn length_label(stamp: Stamp) -> Text {
  verb = if stamp.ticks() == stamp.note.length.ticks { "Lasts" } else { "Has grown to" }
  match Length.all.first_where(length => length.ticks == stamp.ticks()) {
    some(:eighth) => "{verb} an eighth note"
    some(length) => "{verb} a {length.label} note"
    none => "{verb} {stamp.ticks()} sixteenths"
  }
}

pub table place_label(place: Place) -> Str {
  :downbeat => "On the downbeat"
  :middle   => "On the bar's middle beat"
  :beat     => "On a weak beat"
  :offbeat  => "Off the beat"
  :between  => "Between two eighths"
}

fn chord_label(stamp: Stamp) -> Text {
  chord = stamp.chord else return "No chord to clash with"
  if clashes(stamp) { "Outside the {chord.label()} chord" } else { "In the {chord.label()} chord" }
}
