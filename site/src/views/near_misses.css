.misses { display: grid; grid-template-columns: repeat(auto-fill, minmax(min(18rem, 100%), 1fr)); gap: 0.75rem }

.miss { display: grid; grid-template-columns: 1fr auto; gap: 0.7rem; color: inherit; text-decoration: none; transition: border-color 0.15s }
.miss:hover { border-color: var(--primary) }
.miss b { color: var(--good); font-family: var(--font-heading); font-size: 1.3rem }
.miss small { display: flex; grid-column: span 2; align-items: center; gap: 0.45rem; color: var(--muted-foreground) }

/* They're a line of text, so that words which read from the right keep their order among the others. */
.tiles { font-family: var(--font-letters); line-height: 2.1rem; word-spacing: -0.2em }
.tiles > * { padding: 0.3rem 0.5rem; border-radius: 4px; overflow-wrap: anywhere }
mark { border: 1.5px dashed var(--muted-foreground); background: none; color: inherit }
