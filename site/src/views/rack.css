h2 { margin-bottom: 0.4rem }

button {
  display: grid;
  grid-template-columns: 4.6rem minmax(0, 1fr) 1.6rem;
  align-items: center;
  gap: 0.4rem;
  width: 100%;
  padding: 3px 0.5rem;
  border-radius: 6px;
}

button:hover { background: #f3e9cf }
button[aria-pressed="true"] { background: #cfe9ea; font-weight: 700 }
small { text-align: right }
svg { width: 100%; height: 26px }
rect { fill: var(--ink); stroke: #fdf8ea; vector-effect: non-scaling-stroke }

.degree-row { display: flex; flex-wrap: wrap; align-items: baseline; gap: 0 0.8rem; margin: 0.6rem 0.5rem 0 }
.degree-row b { color: #8f2730; font-size: 1.15rem; word-spacing: 0.15em }
