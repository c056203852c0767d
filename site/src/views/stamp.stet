import ../rules/level { Stamp }
import ./layout { Layout, postage }

// A stamp that's stuck covers its time in the present level, and one that floats has its written
// size.
pub view StampButton(written: Stamp, stuck: Stamp?, layout: Layout) {
  shown = stuck else written
  pitch = written.note.pitch
  state = if stuck is none { ", floating" } else { "" }

  <button
    class="plain stamp"
    class.floating={stuck is none}
    id="stamp-{written.id}"
    aria-label="Stamp {written.id + 1}, {pitch?.label() else "rest"}{state}"
    data-letter={pitch?.name.letter.name else "rest"}
    style.left="{layout.across(shown.start)}%"
    style.width="{layout.across(shown.ticks())}%"
    style.--down={layout.down(pitch)}
    style.--sway={sway(written.id)}
  >
    <span class="paper">
      <span class="face">
        <b>{pitch?.name.label() else "–"}</b>
        <small>{postage(shown.ticks())}</small>
      </span>
    </span>
  </button>
}

// A number from -1 to 1 that differs between neighbors, so that they don't bob in step.
fn sway(id: Int) -> F64 { F64((id * 7 + 3) % 11 - 5) / 5.0 }
