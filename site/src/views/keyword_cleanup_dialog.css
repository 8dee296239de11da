.kinds { display: grid; grid-template-columns: repeat(auto-fit, minmax(15rem, 1fr)); gap: 0.6rem 1rem; align-items: start }
.kinds small { display: block; color: var(--muted-foreground) }

.swept { display: grid; grid-template-columns: fit-content(30%) 1fr; gap: 0.7rem 1rem; margin: 0; padding: 0.9rem; border-radius: 0.6rem; background: var(--paper) }
dd { display: flex; flex-wrap: wrap; gap: 0.2rem 0.5rem; margin: 0; font-family: var(--font-letters); font-size: 0.82rem }
.spared { grid-column: 2; margin-top: -0.4rem; font-family: inherit }
dd span { display: inline-flex; align-items: center }
del { padding: 0 0.2rem; border-radius: 3px; background: var(--bad-tint); color: var(--bad) }
