import ../rules/level { Stamp }
import ../state/desk
import ../state/player
import ./layout { Layout, postage }

// A stamp that's stuck covers its time in the present level, and one that floats has its written
// size.
pub view StampButton(written: Stamp, stuck: Stamp?, layout: Layout) {
  shown = stuck else written
  pitch = written.note.pitch
  state = if stuck is none { ", floating" } else if written.note.is_glued { ", glued" } else { "" }
  loosened = if written.note.is_loosened { ", loosened" } else { "" }
  degree = if pitch is some(it) { desk.tune.key?.degree_of(it.name).label() } else { none }
  is_tapped = desk.selected == written.id
  is_served = desk.verdict?.served.has(written.id) else false

  <button
    class="plain stamp"
    class.floating={stuck is none}
    class.sounding={
      stuck is some(it) and player.playhead is some(tick) and it.start <= tick < it.end
    }
    class.glued={written.note.is_glued}
    class.loosened={written.note.is_loosened}
    class.served={is_served}
    aria-pressed={is_tapped}
    id="stamp-{written.id}"
    aria-label="Stamp {written.id + 1}, {pitch?.label() else "rest"}{state}{loosened}"
    aria-description={degree.map(it => "Degree {it}")}
    data-letter={pitch?.name.letter.name else "rest"}
    style.left="{layout.across(shown.start)}%"
    style.width="{layout.across(shown.ticks())}%"
    style.--down={layout.down(pitch)}
    style.--sway={sway(written.id)}
    on.click={tap(written)}
  >
    <span class="bobber">
      if is_tapped or is_served { <span class="ring"></span> }
      <span class="paper">
        <span class="face">
          if degree is some(label) { <span class="degree">{label}</span> }
          <b>{pitch?.name.label() else "–"}</b>
          <small>{postage(shown.ticks())}</small>
        </span>
      </span>
    </span>
  </button>
}

fn tap(stamp: Stamp) {
  desk.tap(stamp.id)
  player.audition(stamp.note.pitch)
  if desk.selected is not none { Window.scroll_into_view("verdict") }
}

// A number from -1 to 1 that differs between neighbors, so that they don't bob in step.
fn sway(id: Int) -> F64 { F64((id * 7 + 3) % 11 - 5) / 5.0 }
