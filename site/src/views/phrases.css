.phrase {
  position: absolute;
  inset-block: 4px calc(var(--phrase-room) - 2px);
  border: solid #8f2730;
  border-width: 0 2px 2px 0;
  border-bottom-right-radius: 10px;
  pointer-events: none;
  container-type: inline-size;
  transition: left var(--drift), width var(--drift);
}

.cadence {
  position: absolute;
  inset: calc(100% + 3px) 0 auto;
  color: #8f2730;
  font: italic 700 14px / 1.4 var(--font-heading);
  text-align: right;
}

/* A phrase can be as narrow as its cadence notes' stamps. */
.narrow { font-size: clamp(11px, 21cqw, 13px); line-height: 1 }
