h3, h4, .pinned { overflow-wrap: anywhere }

.cleaned-app { display: grid; grid-template-columns: minmax(0, 1fr); gap: 0.8rem; padding-top: 0.9rem; border-top: 1px solid var(--border) }
h3 { margin: 0; font-size: 1.15rem }
h4 { margin: 0 0 0.35rem; font-family: var(--font-sans); font-size: 0.9rem }
dl { display: grid; grid-template-columns: 2.8rem minmax(0, 1fr); align-items: baseline; gap: 0.35rem 0.6rem; margin: 0 }

.pinned { margin: 0; padding: 0.9rem 0 0; border-top: 1px solid var(--border) }
.pinned li { display: grid; grid-template-columns: auto 1fr; align-items: center; gap: 0.4rem }
