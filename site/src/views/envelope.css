.envelope {
  --stamp-height: calc(56px + var(--degree-room));
  --pitch-room: 112px;
  position: relative;
  top: var(--envelope-top);
  flex: 1;
  min-width: calc(var(--lane-width) + 2 * (var(--envelope-border) + var(--envelope-padding)));
  height: var(--envelope-height);
  padding: 0 var(--envelope-padding);
  border: var(--envelope-border) solid transparent;
  border-radius: 4px;
  background:
    linear-gradient(170deg, #f9efd6, #f0e1bd) padding-box,
    repeating-linear-gradient(-45deg, #c4443a 0 16px, #fbf3df 0 28px, #2b5797 0 44px, #fbf3df 0 56px)
      border-box;
  box-shadow: 0 6px 16px #16343c40;
  transition: top var(--drift);
}

@media (min-width: 76rem) {
  .squeezable { min-width: 0 }
}

.lane { position: relative; height: 100% }

/* These are the lines for the address. */
.lane::before {
  content: "";
  position: absolute;
  inset: 38px 0 auto;
  height: 129px;
  background: repeating-linear-gradient(#8a6d3b33 0 1px, transparent 0 32px);
}

.bar-line {
  position: absolute;
  top: 4px;
  height: calc(182px + var(--degree-room));
  padding-left: 4px;
  border-left: 1px solid #8a6d3b55;
  color: #76603a;
  font-size: 11px;
  line-height: 1.1;
}

/* It's drawn afresh at each tick, and sweeps across that tick's width. */
.playhead {
  position: absolute;
  inset-block: 0;
  border-left: 2px solid #b3303a;
  pointer-events: none;
  animation: sweep linear forwards;
}

@keyframes sweep {
  to { translate: 100% }
}

.next-stamp {
  position: absolute;
  top: calc(18px + var(--pitch-room) / 2);
  width: var(--plus-width);
  height: var(--stamp-height);
  margin-left: var(--plus-gap);
  border: 2px dashed;
  color: #76603a;
  font-size: 1.3rem;
  text-align: center;
}
