// Scrolls a long envelope sideways, to keep up with the music or with the writing.
import page
import ../state/desk
import ../state/pen
import ../state/player
import ./envelope { Envelope }
import ./layout { Layout }

// In pixels, as the styles have them: what comes before the first tick, and what the "+" takes up.
const lane_inset = 52
const plus_width = 44

pub view Scroller() {
  live layout = Layout(desk.tune, is_writing: desk.is_writing)

  // It's none until the envelope has been turned to the playhead's page.
  var page_start: Int? = none

  task rewind {
    restart on desk.choice, desk.is_writing

    @page_start = none
    Window.scroll("scroller", 0, 0)
  }

  // While it wasn't following the playhead, the envelope may have been scrolled by hand.
  task forget_page {
    restart on player.is_playing, desk.selected

    @page_start = none
  }

  // This turns a page at a time, since stamps that kept moving would be hard to tap.
  task follow_playhead {
    run while not desk.is_writing and desk.selected is none
    restart on player.playhead

    tick = player.playhead else return
    page_width = max(visible_width() * 2 / 3, 1)
    start = tick * @layout.tick_width / page_width * page_width
    if start != @page_start { Window.scroll("scroller", start, 0) }
    @page_start = start
  }

  task follow_cursor {
    run while desk.is_writing
    restart on desk.tune.notes.size

    await next_draw()
    Window.scroll("scroller", scroll_for_cursor(@layout.tick_width), 0)
  }

  <div id="scroller"><Envelope layout={@layout}/></div>
}

// The basin can be far narrower than the window.
fn visible_width() -> Int {
  box = page.rect("#scroller") else panic("the scroller is drawn")
  box.width.to_int() else panic("a width is a number")
}

// Centers all from the stamp before the cursor to the "+", or to just past the cursor if the "+" is
// too far off. Of a stamp that's too wide to fit, this shows the end.
fn scroll_for_cursor(tick_width: Int) -> Int {
  (width, stamp) = (visible_width(), desk.dry.stamps.get(pen.cursor - 1))
  left = (stamp?.start else 0) * tick_width
  plus_end = desk.dry.ticks * tick_width + plus_width
  right = if plus_end - left <= width {
    plus_end
  } else {
    (stamp?.end else 0) * tick_width + plus_width
  }

  max(lane_inset + max((left + right - width) / 2, right - width), 0)
}
