/* Heights are measured down from the rim. The envelope rests on the water until that rises. */
.basin {
  --degree-room: 0px;
  --phrase-room: 0px;
  --height: calc(var(--envelope-height) + 184px);
  --envelope-height: calc(256px + var(--degree-room) + var(--phrase-room));
  --envelope-top: 62px;
  --surface: calc(var(--envelope-top) + var(--envelope-height) - 8px);
  --drift: 1.1s cubic-bezier(0.4, 0, 0.2, 1);
  position: relative;
  width: 100%;
  height: var(--height);
  overflow: clip;
  border-radius: 10px 10px 34px 34px;
  background:
    linear-gradient(#ffffffb0 2px, transparent 0) 0 -2px / 55px 55px,
    linear-gradient(90deg, #ffffffb0 2px, transparent 0) center / 55px 55px,
    linear-gradient(#e9efe9, #d8e6e1);
  box-shadow: 0 0 0 5px #fff, 0 0 0 8px #23476f, 0 16px 28px -6px #23476f66;
  transition: height 0.4s;
}

/* This height comes at once, since the page is scrolled to where the keys will be. */
.basin.shallow { --height: calc(var(--envelope-height) + 94px); transition: none }
.basin.keyed { --degree-room: 18px; --phrase-room: 30px }

.basin.wet {
  --envelope-top: 172px;
  --surface: calc(146px - var(--fullness) * 90px);
}

/* The water is one wave wider than the basin, so that it can slide along by a wave and repeat. */
.water {
  position: absolute;
  inset: var(--surface) -160px 0 0;
  pointer-events: none;
  mask: url(/wave.svg) 0 0 / 160px 14px repeat-x, linear-gradient(black 0 0) 0 13px no-repeat;
  transition: top var(--drift);
  animation: ripple 7s linear infinite;
}

.water.behind {
  margin-top: -7px;
  background: linear-gradient(#9bdad8, #3d9fb2 55%, #246d92);
  animation-direction: reverse;
  animation-duration: 11s;
}

.water.in-front { background: linear-gradient(#3fb4c848, #3fb4c81c 46px, #2a8fb514) }

.bubble {
  position: absolute;
  bottom: -12px;
  width: calc(5px + var(--turn) * 1.5px);
  aspect-ratio: 1;
  border: 1px solid #ffffffcc;
  border-radius: 50%;
  background: #ffffff30;
  animation: rise calc(7s + var(--turn) * 1.3s) calc(var(--turn) * -2.9s) ease-in infinite;
}

@keyframes ripple {
  to { translate: -160px }
}

@keyframes rise {
  to { translate: 30px -420px }
}

.title {
  position: absolute;
  inset: 0 1.5rem auto;
  align-content: center;
  height: 62px;
  max-width: none;
  margin: 0;
  color: #23476f;
  font: italic clamp(1rem, 3vw, 1.25rem) / 1.2 var(--font-heading);
  text-align: center;
  transition: opacity 0.5s;
}

.wet .title { opacity: 0 }
