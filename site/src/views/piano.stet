import ../music/pitch { Pitch, twelve_names }
import ../state/pen

// In pixels. It's the least that a white key gets, and piano.css has it from here.
const key_width = 38

pub view Piano() {
  // On a narrow screen, this scrolls past the seven white keys of the lowest octave.
  task show_middle_c {
    await next_draw()
    Window.scroll("piano", 7 * key_width, 0)
  }

  // It takes the focus so that typed letters add notes, and don't pick another envelope.
  <div
    tabindex="-1"
    autofocus
    id="piano"
    class="piano"
    role="group"
    aria-label="Keyboard"
    style.--key-width="{key_width}px"
  >
    for octave in 3..=6 {
      for name in twelve_names(pen.spelling) key name.semitone() {
        pitch = Pitch { name, octave }
        <button
          class="plain"
          class.black={name.accidental != :natural}
          data-letter={name.letter.name}
          aria-label={pitch.label()}
          on.click={pen.add(pitch)}
        >
          if name.semitone() == 0 { {pitch.label()} } else { {name.label()} }
        </button>
      }
    }
  </div>
}
