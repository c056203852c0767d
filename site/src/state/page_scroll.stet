// Where the page stands when the editor opens: at the top, and then down only as far as the keys
// need. views/scroller.stet moves the envelope sideways.
import browser
import ./desk

// The router holds the page where it is when a link is dropped, which may be far below the editor.
// So this can't wait for the task, or for the next draw as `Window.scroll` does.
pub fn go_to_top() { window.scroll_to(0.0, 0.0) }

// The keys take the focus as they appear, which can scroll them to the middle of the screen, and
// the envelope off it.
task show_envelope_and_keys {
  run while desk.is_writing
  restart on desk.choice

  // This waits for that focus, and for the router to put the page back after a link.
  _ = await Window.next_frame()
  Window.scroll("html", 0, 0)
  Window.scroll_into_view("piano")
}
