// Scrolls a long envelope sideways, to keep up with the music or with the writing.
import page
import ../music/samples { Choice }
import ../state/desk
import ../state/pen
import ../state/player
import ./envelope { Envelope }
import ./layout { Layout }

// In pixels. Scrolling goes by these lengths, so the style sheets get them from here.
const envelope_margin = 22
const envelope_border = 8
const envelope_padding = 22
const plus_gap = 4
const plus_width = 40

// What comes before the first tick, and what the "+" takes up after the last.
const lane_inset = envelope_margin + envelope_border + envelope_padding
const plus_room = plus_gap + plus_width

pub view Scroller() {
  live layout = Layout(desk.tune, is_writing: desk.is_writing)

  task rewind {
    restart on desk.choice, desk.is_writing

    Window.scroll("scroller", 0, 0)
  }

  // This turns a page at a time, since stamps that kept moving would be hard to tap. It starts with
  // no page, since the envelope may have been scrolled by hand while it wasn't following.
  task follow_playhead {
    run while player.is_playing and not desk.is_writing and desk.selected is none

    var turned_to: (Choice, Int)? = none
    loop {
      playhead = copy player.playhead
      if playhead is some(tick) {
        start = page_start(tick * @layout.tick_width)
        if turned_to != (desk.choice, start) { Window.scroll("scroller", start, 0) }
        turned_to = (desk.choice, start)
      }

      await until player.playhead != playhead
    }
  }

  task follow_cursor {
    run while desk.is_writing
    restart on desk.tune.notes.size

    await next_draw()
    Window.scroll("scroller", scroll_for_cursor(@layout.tick_width), 0)
  }

  <div
    id="scroller"
    style.--envelope-margin="{envelope_margin}px"
    style.--envelope-border="{envelope_border}px"
    style.--envelope-padding="{envelope_padding}px"
    style.--plus-gap="{plus_gap}px"
    style.--plus-width="{plus_width}px"
  >
    <Envelope layout={@layout}/>
  </div>
}

// The basin can be far narrower than the window.
fn visible_width() -> Int {
  box = page.rect("#scroller") else panic("the scroller is drawn")
  box.width.to_int() else panic("a width is a number")
}

// Where the page that has this pixel begins. A page is two thirds of the basin, so that what comes
// next can be seen too.
fn page_start(pixel: Int) -> Int {
  page_width = max(visible_width() * 2 / 3, 1)
  pixel / page_width * page_width
}

// Centers all from the stamp before the cursor to the "+", or to just past the cursor if the "+" is
// too far off. Of a stamp that's too wide to fit, this shows the end.
fn scroll_for_cursor(tick_width: Int) -> Int {
  (width, stamp) = (visible_width(), desk.dry.stamps.get(pen.cursor - 1))
  left = (stamp?.start else 0) * tick_width
  plus_end = desk.dry.ticks * tick_width + plus_room
  right = if plus_end - left <= width {
    plus_end
  } else {
    (stamp?.end else 0) * tick_width + plus_room
  }

  max(lane_inset + max((left + right - width) / 2, right - width), 0)
}
