.identity { --gap: 0.9rem; flex-wrap: nowrap; margin-inline-end: auto }
.identity > :global(.app-icon) { font-size: 2rem }

.figures { display: flex; flex-wrap: wrap; gap: 0.5rem 1.6rem; margin: 0 }
dt { color: var(--muted-foreground); font-size: 0.78rem }
dd { margin: 0; font-family: var(--font-heading); font-size: 1.6rem; font-weight: 700; line-height: 1.2 }
dd small { display: inline; color: var(--muted-foreground); font-size: 0.95rem; font-weight: 400 }
