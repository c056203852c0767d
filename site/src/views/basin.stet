import ../state/desk
import ./envelope { Envelope }

const bubble_count = 14

pub view Basin() {
  live fullness = F64(desk.depth) / F64(max(desk.deepest, 1))

  <section
    class="basin"
    class.shallow={desk.is_writing}
    class.wet={desk.depth > 0}
    aria-label="Basin"
    style.--fullness={@fullness}
  >
    <p class="title"><b>"{desk.choice.title}."</b>" {desk.choice.teaser}"</p>
    <div class="water behind"></div>
    <div class="scroller"><Envelope/></div>
    <div class="water in-front">
      for bubble in 0..bubble_count {
        <i class="bubble" style.left="{(bubble * 37 + 5) % 97}%" style.--turn={bubble % 5}></i>
      }
    </div>
  </section>
}
