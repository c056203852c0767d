// The points that a note earns for itself, before anyone asks whether it merely passes.
import ../music/rhythm { Place }
import ./level { Level, Stamp }

// This is more than length and place can make up between them, so a note that's in its chord is
// stronger than one that leans on it, however long and accented that is.
pub const chord_points = 8

// This lets the tune's last note outlast the downbeat of its bar, even from a weak beat.
pub const ending_points = 4

pub data Strength { length: Int, place: Int, chord: Int, ending: Int }

pub fn Strength.new(ticks: Int, place: Place, is_clashing: Bool, is_last: Bool) -> Strength {
  Strength {
    length: length_points(ticks),
    place: place_points(place),
    chord: if is_clashing { 0 } else { chord_points },
    ending: if is_last { ending_points } else { 0 },
  }
}

pub fn Strength.total(self) -> Int { @length + @place + @chord + @ending }

pub table length_points(ticks: Int) -> Int {
  1     => 1
  2..=3 => 2
  4..=7 => 3
  else  => 4
}

pub table place_points(place: Place) -> Int {
  :downbeat => 5
  :middle   => 4
  :beat     => 3
  :offbeat  => 2
  :between  => 1
}

pub fn clashes(stamp: Stamp) -> Bool { stamp.note.clashes_with(stamp.chord) }

// Whether this is the last note that's heard, whatever rests come after it.
fn ends_tune(level: Level, at: Size) -> Bool {
  level.stamps.find_last_where(stamp => stamp.note.pitch is not none) == at
}

// A note is judged as it stands in this level, so one that has covered a gap has grown stronger.
pub fn strength_of(level: Level, at: Size) -> Strength {
  require at < level.stamps.size

  stamp = level.stamps[at]
  place = level.bars.place_at(stamp.judged_start())
  Strength(stamp.ticks(), place, clashes(stamp), ends_tune(level, at))
}

// However the points are tuned, a note never loses any by growing.
pub proof fn longer_is_no_weaker(shorter: Int, longer: Int) {
  require 0 < shorter <= longer
  claim length_points(shorter) <= length_points(longer)
}

// Only ending the tune can make a note that clashes as strong as one that doesn't.
pub proof fn a_clash_is_weaker(level: Level, outside: Size, inside: Size) {
  require outside < level.stamps.size and inside < level.stamps.size
  require any later in outside + 1..level.stamps.size { level.stamps[later].note.pitch is not none }
  claim if clashes(level.stamps[outside]) and not clashes(level.stamps[inside]) {
    strength_of(level, outside).total() < strength_of(level, inside).total()
  }
}

// However the points are tuned, rests after the last note make no note stronger or weaker.
pub proof fn final_rests_change_nothing(level: Level, with_rests: Level, at: Size) {
  require at < level.stamps.size <= with_rests.stamps.size and with_rests.bars == level.bars
  require every i, stamp in with_rests.stamps {
    if i < level.stamps.size { stamp == level.stamps[i] } else { stamp.note.pitch is none }
  }

  claim strength_of(with_rests, at) == strength_of(level, at)
}
