.play {
  width: 6.5rem;
  height: 2.9rem;
  border-radius: 2rem;
  background: #b3303a;
  color: white;
  font-size: 1.05rem;
}

.play:hover { background: #962630 }
.sound { display: flex; align-items: center; gap: 1.5rem }
.tempo { gap: 0; width: 7rem }
.switches { display: grid; gap: 0.3rem; white-space: nowrap }

/* On a phone, the verdict needs to be close to the stamp that was tapped. */
@media (max-width: 40rem) {
  .sound { order: 1 }
}
