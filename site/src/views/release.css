.release { outline: none }

.totals { display: grid; grid-template-columns: 1fr 1fr; gap: 1rem; margin: 0; padding: 0.7rem 0.9rem; border-radius: 0.6rem; background: var(--paper) }
dt { color: var(--muted-foreground); font-size: 0.78rem }
dd { margin: 0; font-family: var(--font-heading); font-size: 1.6rem; font-weight: 700; line-height: 1.2 }

.refusal { display: block; overflow-wrap: anywhere }
.refusal ul { margin: 0.3rem 0 0; padding-inline-start: 1.1rem }
