import ../state/desk
import ./scroller { Scroller }

const bubble_count = 14

pub view Basin() {
  live fullness = F64(desk.depth) / F64(max(desk.deepest, 1))

  caption = if desk.is_writing {
    "The keys add stamps, and the circles add chords."
  } else {
    desk.choice.teaser
  }

  <section
    class="basin"
    class.shallow={desk.is_writing}
    class.keyed={desk.tune.key is not none}
    class.wet={desk.depth > 0}
    aria-label="Basin"
    style.--fullness={@fullness}
  >
    <p class="title"><b>"{desk.choice.title}."</b>" {caption}"</p>
    <div class="water behind"></div>
    <Scroller/>
    <div class="water in-front">
      for bubble in 0..bubble_count {
        <i class="bubble" style.left="{(bubble * 37 + 5) % 97}%" style.--turn={bubble % 5}></i>
      }
    </div>
  </section>
}
