import ./chord { Chord }
import ./pitch { Pitch }
import ./rhythm { Bars, Length }

// Every edit soaks the whole tune again, and a link can come from anyone, so there's a limit.
pub const max_notes = 200

// A note with no pitch is a rest.
pub data Note { pitch: Pitch?, length: Length, is_glued: Bool = false }

// Quarter notes a minute.
pub type Tempo = Int where 40 <= it <= 180

pub data Tune {
  notes: List<Note> = [],
  // Each chord is kept under the tick where it begins, and lasts until the next one.
  chords: Map<Int, Chord> = Map(),
  bars: Bars = Bars {},
  tempo: Tempo = 96,
}

pub fn Tune.ticks(self) -> Int { @notes.sum(note => note.length.ticks) }

// Where the chord that sounds at `tick` began.
pub fn Tune.latest_change(self, tick: Int) -> Int? {
  @chords.keys().filter(start => start <= tick).max()
}

pub fn Tune.chord_at(self, tick: Int) -> Chord? { @chords.get(try @latest_change(tick)) }

// Bar lines and chord changes cut a tune into regions. Returns where the one with `tick` begins.
pub fn Tune.region_at(self, tick: Int) -> Int {
  max(tick - @bars.ticks_into_bar(tick), @latest_change(tick) else 0)
}
