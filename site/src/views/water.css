.water-controls { display: flex; flex: 1 1 26rem; align-items: center; gap: 0.9rem }
.gauge { display: grid; flex: 1; min-width: 0 }
.gauge p { display: flex; flex-wrap: wrap; justify-content: space-between; gap: 0 0.5rem; margin: 0 }
.gauge span { color: var(--muted-foreground) }
.gauge input { width: 100% }

@media (max-width: 40rem) {
  .water-controls { flex-basis: 12rem; flex-wrap: wrap; gap: 0.5rem }
  .primary { flex: 1 }
  .gauge { flex-basis: 100%; order: 1 }
}
