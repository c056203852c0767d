.postmark, .vacant {
  display: grid;
  place-content: center;
  gap: 0;
  min-width: 44px;
  height: 44px;
  padding: 0 5px;
  border: 4px double;
  border-radius: 22px;
  color: #3a3550;
  font: 700 15px var(--font-heading);
  text-align: center;
  rotate: -9deg;
}

.postmark b { font-weight: inherit; line-height: 1 }
.numeral { color: #8f2730; font-size: 13px; line-height: 1 }

span.postmark, .slot { position: absolute; bottom: calc(5px + var(--phrase-room)) }
.washed { opacity: 0.3; filter: blur(1px) }
.vacant { border: 1px dashed; color: #8f7a52; font-weight: 400; rotate: none }
button.postmark:hover, .vacant:hover { background: #fffaf0 }

/* A button keeps within its slot. A long label may spill over, but takes no clicks there. */
.slot { container-type: inline-size }
.slot > button { min-width: min(44px, 100%); max-width: 100%; white-space: nowrap }
.postmark > * { pointer-events: none }

@container (width < 40px) {
  .slot .postmark > * { font-size: 11px }
}

.picker { display: grid; gap: 0.8rem }
.roots, .qualities { display: grid; grid-template-columns: repeat(6, 1fr); gap: 4px }
.qualities { grid-template-columns: repeat(3, 1fr) }
.roots button, .qualities button { min-width: 0; padding-inline: 0 }
.picker [aria-pressed="true"] { background: #3a3550; color: white }
