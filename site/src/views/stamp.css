.stamp {
  position: absolute;
  top: calc(18px + var(--down) * var(--pitch-room));
  height: var(--stamp-height);
  min-width: 0;
  padding: 0 1px;
  background: none;
  cursor: pointer;
  filter: drop-shadow(0 1px 1px #3d2a1266);
  transition: top var(--drift), left var(--drift), width var(--drift), translate 0.12s;
}

.stamp:hover { translate: 0 -2px }

.stamp.floating {
  top: calc(var(--surface) - var(--envelope-top) - 42px + var(--down) * 18px);
}

/* The mask punches holes all over, and then fills in all but those along the edges. */
.paper {
  display: block;
  width: 100%;
  height: 100%;
  padding: 4px;
  background: #fffefa;
  mask:
    radial-gradient(circle, transparent 1.7px, black 2.2px) -3.5px -3.5px / 7px 7px round,
    linear-gradient(black 0 0) content-box;
}

/* This tilts the paper and its ring as one. The paper's mask would hide a ring of its own. */
.bobber { position: relative; display: block; width: 100%; height: 100%; transition: rotate var(--drift) }

.floating .bobber {
  rotate: calc(var(--sway) * 13deg);
  animation: bob calc(2.2s + var(--sway) * 0.5s) ease-in-out infinite alternate;
}

.face {
  display: grid;
  grid-template-columns: minmax(0, 1fr);
  align-content: center;
  justify-items: center;
  gap: 2px;
  height: 100%;
  color: #fffaf0;
  font-family: var(--font-heading);
  line-height: 1;
  text-align: center;
  white-space: nowrap;
  background:
    repeating-radial-gradient(circle at 0 50%, #ffffff1c 0 1px, transparent 1px 4px),
    repeating-radial-gradient(circle at 100% 50%, #ffffff1c 0 1px, transparent 1px 4px),
    var(--ink);
  outline: 1px solid #ffffff66;
  outline-offset: -3px;
  container-type: inline-size;
}

/* A stamp in the backbone can be far wider than a phone. */
.face > * { position: sticky; inset-inline: 0 }
.face b { font-size: clamp(11px, 66cqw, 23px); font-weight: 700 }
.face small { color: inherit; font-size: clamp(11px, 60cqw, 13px) }

/* It's printed in reverse, so that it isn't taken for the stamp's value. */
.degree {
  min-width: min(17px, 100cqw);
  padding: 1px min(3px, 4cqw);
  border-radius: 9px;
  background: #fffaf0;
  color: var(--ink);
  font: 700 clamp(11px, 55cqw, 13px) / 15px var(--font-sans);
}

@keyframes bob {
  to { transform: translateY(6px) rotate(-5deg) }
}

.stamp.served { z-index: 1 }
.stamp[aria-pressed="true"] { z-index: 2 }

.ring {
  position: absolute;
  inset: -4px -3px;
  border: 2.5px solid #1d2b3f;
  border-radius: 6px;
}

.served .ring { border: 2px dashed #1d2b3f }

.stamp.glued::after {
  content: "";
  position: absolute;
  top: -7px;
  right: -3px;
  width: 19px;
  height: 18px;
  border-radius: 55% 45% 60% 40%;
  background: radial-gradient(circle at 35% 30%, #fff8dc 0 10%, #f6c445 35%, #c88a0a);
}

/* A loosened stamp has a corner folded back, which tilts with the paper when it floats. */
.loosened .paper { clip-path: polygon(0 0, calc(100% - 16px) 0, 100% 16px, 100% 100%, 0 100%) }

.loosened .bobber::after {
  content: "";
  position: absolute;
  top: 0;
  right: 0;
  width: 16px;
  height: 16px;
  border-bottom-left-radius: 4px;
  background: linear-gradient(to top right, #fffefa 15%, #cdbb8e 50%, transparent 50%);
  filter: drop-shadow(-1px 1px 1px #1d1408aa);
}

/* It's creased too, since on a phone a long stamp's corner may be out of view. */
.loosened .face {
  background: repeating-linear-gradient(45deg, #00000047 0 5px, transparent 5px 12px), var(--ink);
}

.stamp.sounding {
  translate: 0 -4px;
  filter: brightness(1.2) drop-shadow(0 0 7px #fff3a8) drop-shadow(0 2px 2px #3d2a1288);
}
