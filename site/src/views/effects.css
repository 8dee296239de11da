.effect { display: grid; gap: 0.6rem }
.effect p { margin: 0 }
.gained { --tone: var(--good) }
.lost { --tone: var(--bad) }
.total, b { color: var(--tone); font-weight: 700 }
.no-loss { display: flex; align-items: center; gap: 0.4rem; color: var(--muted-foreground) }

ul { margin: 0.2rem 0 0; padding: 0 }
li { display: flex; align-items: baseline; gap: 0.5rem; margin: 0; padding: 0.28rem 0; border-top: 1px solid var(--border) }
li:has(em) { flex-wrap: wrap; row-gap: 0 }
em { flex-basis: 100%; color: var(--unsure); font-size: 0.82rem; font-style: normal; font-weight: 600 }
li small { flex: 1; color: var(--muted-foreground) }
b { font-variant-numeric: tabular-nums; white-space: nowrap }
