import ../music/rhythm { Length }

// These are drawn, since few fonts have the signs for half and whole notes.
pub view LengthSign(length: Length) {
  is_hollow = length.ticks >= Length.half.ticks

  <svg
    viewBox="0 0 18 24"
    width="18"
    height="24"
    stroke="currentColor"
    stroke-width="1.4"
    aria-hidden="true"
  >
    <ellipse
      cx="6"
      cy="19"
      rx="4"
      ry="2.7"
      transform="rotate(-20 6 19)"
      fill={if is_hollow { "none" } else { "currentColor" }}
    />
    if length != :whole { <path d="M9.9 18.5V2"/> }
    if length.ticks < Length.quarter.ticks { <path d="M10 2c0 4 6 4 4.5 9" fill="none"/> }
    if length == :sixteenth { <path d="M10 7c0 4 6 4 4.5 9" fill="none"/> }
    if length.ticks % 3 == 0 { <circle cx="14.5" cy="19" r="0.8" fill="currentColor"/> }
  </svg>
}
