import ./chord { Chord }
import ./pitch { Pitch }
import ./rhythm { Bars, Length }
import ./scale { Key }

// Every edit soaks the whole tune again, and a link can come from anyone, so there's a limit.
pub const max_notes = 200

// A note with no pitch is a rest. A mark says that a note closes its phrase.
pub data Note {
  pitch: Pitch?,
  length: Length,
  is_glued: Bool = false,
  is_loosened: Bool = false,
  is_marked: Bool = false,
} where can_be_note(pitch, is_glued, is_loosened, is_marked)

// A rest can't be loosened or marked, and nothing is both glued and loosened.
pub fn can_be_note(pitch: Pitch?, is_glued: Bool, is_loosened: Bool, is_marked: Bool) -> Bool {
  (pitch is not none or not (is_marked or is_loosened)) and not (is_glued and is_loosened)
}

// Where no chord has been entered, there's nothing to clash with.
pub fn Note.clashes_with(self, chord: Chord?) -> Bool {
  chord is some(it) and @pitch is some(pitch) and not it.has(pitch)
}

// Quarter notes a minute.
pub type Tempo = Int where 40 <= it <= 180

pub data Tune {
  notes: List<Note> = [],
  // Each chord is kept under the tick where it begins, and lasts until the next one.
  chords: Map<Int, Chord> = Map(),
  bars: Bars = Bars {},
  tempo: Tempo = 96,
  key: Key? = none,
}

pub fn Tune.ticks(self) -> Int { @notes.sum(note => note.length.ticks) }

// The ticks that a note is written over. Its id is its position in the tune.
pub data Span { id: Size, start: Int, end: Int }

pub fn Tune.spans(self) -> List<Span> {
  claim result.size == @notes.size and run_to(result, @ticks())
  claim every id, span in result {
    span.id == id and span.end == span.start + @notes[id].length.ticks
  }

  claim never panics

  var spans = List<Span>(), start = 0
  for id, note in @notes {
    invariant spans.size == id and run_to(spans, start)
    invariant start == @notes[..id].sum(it => it.length.ticks) and start <= 16 * id

    end = start + note.length.ticks
    spans.push(Span { id, start, end })
    start = end
  }

  spans
}

// Whether they run from 0 to `ticks`, each beginning where the one before it ends.
spec fn run_to(spans: [Span], ticks: Int) -> Bool {
  (spans.last()?.end else 0) == ticks and every j, later in spans {
    later.start == (if j == 0 { 0 } else { spans[j - 1].end })
      and 0 <= later.start
      and later.end <= ticks
      and every i in 0..j { spans[i].end <= later.start }
  }
}

// The position of the last note that's heard.
pub fn Tune.last_note(self) -> Size? { @notes.find_last_where(note => note.pitch is not none) }

pub fn Tune.matches_but_for_tempo(self, other: Tune) -> Bool {
  self == Tune { ..other, tempo: @tempo }
}

// Where the chord that sounds at `tick` began.
pub fn Tune.latest_change(self, tick: Int) -> Int? {
  claim if result is some(latest) { latest <= tick and @chords.has(latest) }
  claim every start, _ in @chords {
    if start <= tick { result is some(latest) and start <= latest }
  }

  @chords.keys().filter(start => start <= tick).max()
}

pub fn Tune.chord_at(self, tick: Int) -> Chord? {
  claim if @latest_change(tick) is some(start) {
    result == @chords.get(start)
  } else {
    result is none
  }

  @chords.get(try @latest_change(tick))
}

// Chords in a row that sound alike are one harmony, which begins with the first of them.
pub data Harmony { start: Int, chord: Chord }

// They're in order, and each lasts until the next.
pub fn Tune.harmonies(self) -> List<Harmony> {
  claim every harmony in result { @chords.get(harmony.start) == harmony.chord }

  var harmonies = List<Harmony>()
  for next in @chords.map((start, chord) => Harmony { start, chord }).sorted_by(it => it.start) {
    if harmonies.last()?.chord.sounds_like(next.chord) != true { harmonies.push(next) }
  }

  harmonies
}

// Bar lines and chord changes cut a tune into regions. Returns where the one with `tick` begins.
pub fn Tune.region_at(self, tick: Int) -> Int {
  claim if tick >= 0 {
    result <= tick
      and (result == 0 or @is_cut_at(result))
      and every later in result + 1..=tick { not @is_cut_at(later) }
  }

  max(tick - @bars.ticks_into_bar(tick), @latest_change(tick) else 0)
}

pub spec fn Tune.is_cut_at(self, tick: Int) -> Bool {
  @bars.place_at(tick) == :downbeat or @chords.has(tick)
}

pub proof fn regions_are_in_order(tune: Tune, earlier: Int, later: Int) {
  require 0 <= earlier <= later <= Int.max_value()
  claim tune.region_at(earlier) <= tune.region_at(later)
}
