// Where each phrase ends, and the button that says so.
import icons { Icon }
import ../state/desk
import ./layout { Layout }

// In pixels, before any squeezing.
const room_for_full_name = 240

// A bracket ends with its closing stamp, so it follows that as it grows.
pub view PhraseBrackets(layout: Layout) {
  live closings = desk.level.stamps.filter(stamp => stamp.is_closing())

  for number, closing in @closings {
    start = @closings.get(number - 1)?.end else 0
    <div
      class="phrase"
      role="note"
      aria-label="Phrase {number + 1}, to stamp {closing.id + 1}"
      style.left="{layout.across(start)}%"
      style.width="{layout.across(closing.end - start)}%"
    >
      if closing.role?.cadence() is some(cadence) {
        if (closing.end - start) * layout.tick_width < room_for_full_name {
          <span class="cadence narrow">{cadence.title}</span>
        } else {
          <span class="cadence">"{cadence.title} cadence"</span>
        }
      }
    </div>
  }
}

pub view MarkButton(id: Size) {
  note = desk.tune.notes.get(id) else return

  <button disabled={not desk.can_mark(id)} on.click={desk.toggle_mark(id)}>
    <Icon name={icons.flag}/>
    if note.is_marked { "Unmark as closing note" } else { "Mark as closing note" }
  </button>
  if desk.tune.key is none {
    <small>"Phrases need a key."</small>
  } else if desk.tune.last_note() == id {
    <small>"The last note is always one."</small>
  }
}
