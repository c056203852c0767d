// The chords, which are postmarked along the bottom of the envelope.
import widgets/menus
import ../music/chord { Chord, Quality }
import ../music/pitch { twelve_names }
import ../state/desk
import ../state/pen
import ./layout { Layout }

pub view Postmarks(layout: Layout) {
  for tick in 0..layout.ticks {
    chord = desk.tune.chords.get(tick) else continue
    <span
      class="postmark"
      class.washed={not desk.washed_tune.chords.has(tick)}
      style.left="{layout.across(tick)}%"
    >
      <ChordName chord={chord}/>
    </span>
  }
}

view ChordName(chord: Chord) {
  <b>{chord.label()}</b>
  if desk.tune.key is some(key) { <span class="numeral">{key.numeral_of(chord)}</span> }
}

pub view ChordSlots(layout: Layout) {
  for slot in layout.slots {
    <span
      class="slot"
      style.left="{layout.across(slot.start)}%"
      style.width="{layout.across(slot.ticks)}%"
    >
      <ChordSlot tick={slot.start} chord={desk.tune.chords.get(slot.start)}/>
    </span>
  }
}

view ChordSlot(tick: Int, chord: Chord?) {
  bars = desk.tune.bars
  beat = bars.ticks_into_bar(tick) / bars.meter.beat + 1
  place = "bar {bars.number_at(tick)}, beat {beat}"

  <menus.Popover
    class={if chord is none { "plain vacant" } else { "plain postmark" }}
    aria-label="{chord?.label() else "Add a"} chord at {place}"
    aria-description={if chord is some(it) { desk.tune.key?.numeral_of(it) } else { none }}
    popup_label="Chord at {place}"
  >
    view label() {
      if chord is some(it) { <ChordName chord={it}/> } else { "+" }
    }
    <ChordPicker chord={chord} on.pick={pen.set_chord(tick, value)}/>
  </menus.Popover>
}

view ChordPicker(chord: Chord?, on.pick: Chord?) {
  <div class="picker">
    <div class="roots" role="group" aria-label="Root">
      for root in twelve_names(pen.spelling) key root.semitone() {
        <button
          aria-label="Root {root.label()}"
          aria-pressed={chord?.root.semitone() == root.semitone()}
          on.click={on.pick(Chord { root, quality: chord?.quality else :major })}
        >
          {root.label()}
        </button>
      }
    </div>
    <div class="qualities" role="group" aria-label="Kind of chord">
      for quality in Quality.all {
        <button
          disabled={chord is none}
          aria-pressed={chord?.quality == quality}
          on.click={on.pick(chord.map(it => Chord { ..it, quality }))}
        >
          {quality.label}
        </button>
      }
    </div>
    <div class="row">
      <button
        class="ghost"
        disabled={chord is none}
        on.click={
          on.pick(none)
          menus.close_popover()
        }
      >
        "Remove the chord"
      </button>
      <button class="end" on.click={menus.close_popover()}>"Done"</button>
    </div>
  </div>
}
