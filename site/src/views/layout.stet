// Where things go on an envelope.
import ../music/pitch { Pitch }
import ../music/tune { Tune }

// In pixels. An envelope that can't give each stamp and each slot this much scrolls sideways.
const narrowest_stamp = 30

// In lines and spaces. A tune with a smaller range is centered, so that steps don't look like
// leaps.
const least_range = 7

// A place to write a chord. It has the room from its `start` to the next slot, and no more.
pub data Slot { key start: Int, ticks: Int }

pub data Layout { ticks: Int, tick_width: Int, slots: List<Slot>, middle: F64, range: F64 }

pub fn Layout.new(tune: Tune, is_writing: Bool = false) -> Layout {
  ticks = if is_writing { room_to_write(tune) } else { max(tune.ticks(), 1) }
  slots: List<Slot> = if is_writing { slots_within(tune, ticks) } else { [] }
  shortest =
    (tune.notes.map(note => note.length.ticks) + slots.map(slot => slot.ticks)).min() else 2
  heights = tune.notes.filter_map(note => note.pitch?.staff_height())
  (lowest, highest) = (heights.min() else 0, heights.max() else 0)
  Layout {
    ticks,
    tick_width: narrowest_stamp / min(shortest, 2),
    slots,
    middle: F64(lowest + highest) / 2.0,
    range: F64(max(highest - lowest, least_range)),
  }
}

// There's always an empty bar after the tune, and there are four bars to begin with.
fn room_to_write(tune: Tune) -> Int {
  bar = tune.bars.meter.bar
  beyond = max(tune.ticks() - 1, 2 * bar) + 2 * bar
  beyond - tune.bars.ticks_into_bar(beyond)
}

// There's a slot on each beat. A chord that a new meter has left between beats keeps its slot too.
fn slots_within(tune: Tune, ticks: Int) -> List<Slot> {
  starts = List.filled_by(ticks, tick => tick).filter(tick => {
    tick == 0 or tune.chords.has(tick) or tune.bars.place_at(tick) is not (:offbeat | :between)
  })

  List.filled_by(starts.size, at => {
    Slot { start: starts[at], ticks: (starts.get(at + 1) else ticks) - starts[at] }
  })
}

// A time, as a percentage of the envelope's width.
pub fn Layout.across(self, ticks: Int) -> F64 { F64(ticks) * 100.0 / F64(@ticks) }

// From 0 for the highest place to 1 for the lowest. A rest goes halfway.
pub fn Layout.down(self, pitch: Pitch?) -> F64 {
  height = pitch?.staff_height() else return 0.5
  0.5 + (@middle - F64(height)) / @range
}

// A stamp's face value is its length in quarter notes.
pub fn postage(ticks: Int) -> Text {
  fraction = ["", "¼", "½", "¾"][ticks % 4]
  if 0 < ticks < 4 { fraction } else { "{ticks / 4}{fraction}" }
}

expect [0, 1, 4, 6, 11].map(postage) == ["0", "¼", "1", "1½", "2¾"]
