import ../music/pitch { Pitch, twelve_names }
import ../state/pen

// On a narrow screen, this many pixels are scrolled past to begin at middle C.
const lowest_octave_width = 7 * 38

pub view Piano() {
  task show_middle_c {
    await next_draw()
    Window.scroll("piano", lowest_octave_width, 0)
  }

  // It takes the focus so that typed letters add notes, and don't pick another envelope.
  <div tabindex="-1" autofocus id="piano" class="piano" role="group" aria-label="Keyboard">
    for octave in 3..=6 {
      for name in twelve_names(pen.spelling) key name.semitone() {
        pitch = Pitch { name, octave }
        <button
          class="plain"
          class.black={name.accidental != :natural}
          data-letter={name.letter.name}
          aria-label={pitch.label()}
          on.click={pen.add(pitch)}
        >
          if name.semitone() == 0 { {pitch.label()} } else { {name.label()} }
        </button>
      }
    }
  </div>
}
