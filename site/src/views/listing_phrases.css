h3 { font-family: var(--font-sans); font-size: 0.9rem }
small { color: var(--muted-foreground); font-size: 0.78rem; font-weight: 400 }
ul { display: flex; flex-wrap: wrap; gap: 0.35rem; margin: 0.45rem 0 0; padding: 0; list-style: none }
li { margin: 0; padding: 0.2rem 0.65rem; border: 1px solid var(--border); border-radius: 1rem }
mark { padding: 0; background: none; color: inherit; text-decoration: underline dashed; text-underline-offset: 3px }

.shelf-covered li { border-color: transparent; background: var(--good-tint); color: var(--good) }
.shelf-covered li small { color: inherit }
.shelf-open mark { color: var(--bad); font-weight: 600 }
.shelf-blocked mark { color: var(--bad); text-decoration: line-through }
.shelf-blocked li, .shelf-elsewhere li { color: var(--muted-foreground) }
