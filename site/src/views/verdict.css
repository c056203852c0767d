section { display: flex; flex-wrap: wrap; align-items: start; gap: 1rem 2rem }
.words { display: grid; flex: 3 1 15rem; justify-items: start; gap: 0.6rem }
h2, p { margin: 0 }
h2 small { font: 400 0.9rem var(--font-sans); letter-spacing: 0; white-space: nowrap }
.dateline { color: var(--muted-foreground) }
.glue { background: #f6d47c; color: #4a3200 }
.glue:hover { background: #f2c552 }

dl { display: block; flex: 2 1 14rem; margin: 0 }
dl div { display: flex; justify-content: space-between; gap: 1rem; padding: 0.15rem 0 }
dt { color: inherit; font: inherit }
dd { margin: 0; font-variant-numeric: tabular-nums }
.total { margin-top: 0.2rem; border-top: 3px double #8a6d3b88; font-weight: 700 }
