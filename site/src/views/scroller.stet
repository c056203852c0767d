// Scrolls a long envelope sideways, to keep up with the music or with the writing.
import ../state/desk
import ../state/pen
import ../state/player
import ./envelope { Envelope }
import ./layout { Layout }

pub view Scroller() {
  live layout = Layout(desk.tune, is_writing: desk.is_writing)
  var page_start = 0

  task rewind {
    restart on desk.choice, desk.is_writing

    @page_start = 0
    Window.scroll("scroller", 0, 0)
  }

  // This turns a page at a time, since stamps that kept moving would be hard to tap.
  task follow_playhead {
    run while not desk.is_writing and desk.selected is none
    restart on player.playhead

    tick = player.playhead else return
    page_width = max(Window.size().0 * 2 / 3, 1)
    start = tick * @layout.tick_width / page_width * page_width
    if start != @page_start { Window.scroll("scroller", start, 0) }
    @page_start = start
  }

  task follow_cursor {
    run while desk.is_writing
    restart on desk.tune.notes.size

    await next_draw()
    tick = desk.dry.stamps.get(pen.cursor)?.start else desk.dry.ticks
    Window.scroll("scroller", max(tick * @layout.tick_width - Window.size().0 / 2, 0), 0)
  }

  <div id="scroller"><Envelope layout={@layout}/></div>
}
