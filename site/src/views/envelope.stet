import ../state/desk
import ../state/player
import ./layout { Layout }
import ./phrases { PhraseBrackets }
import ./postmarks { ChordSlots, Postmarks }
import ./stamp { StampButton }

// Up to this many pixels, a wide window squeezes the stamps a little so that the whole tune shows.
const widest_to_squeeze = 1440

pub view Envelope(layout: Layout) {
  width = layout.ticks * layout.tick_width

  <div
    class="envelope"
    class.squeezable={width <= widest_to_squeeze}
    style.--lane-width="{width}px"
  >
    <div class="lane">
      <BarLines layout={layout}/>
      <PhraseBrackets layout={layout}/>
      if desk.is_writing { <ChordSlots layout={layout}/> } else { <Postmarks layout={layout}/> }
      <Playhead layout={layout}/>
      for written in desk.dry.stamps {
        stuck = desk.level.stamps.first_where(stamp => stamp.id == written.id)
        <StampButton written={written} stuck={stuck} layout={layout}/>
      }
      if desk.is_writing { <NextStamp layout={layout}/> }
    </div>
  </div>
}

view NextStamp(layout: Layout) {
  <button
    class="plain next-stamp"
    aria-label="Go to the end"
    style.left="{layout.across(desk.dry.ticks)}%"
    on.click={desk.deselect()}
  >
    "+"
  </button>
}

view BarLines(layout: Layout) {
  for tick in 0..layout.ticks {
    if desk.tune.bars.place_at(tick) != :downbeat { continue }
    <span class="bar-line" aria-hidden="true" style.left="{layout.across(tick)}%">
      "{desk.tune.bars.number_at(tick)}"
    </span>
  }
}

view Playhead(layout: Layout) {
  tick = player.playhead else return

  <i
    class="playhead"
    key={tick}
    style.left="{layout.across(tick)}%"
    style.width="{layout.across(1)}%"
    style.animation-duration="{player.tick_seconds}s"
  ></i>
}
